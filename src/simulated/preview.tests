// Previews of a crank.
import server/scenarios { close, wait }
import ../fixtures { view_of }
import ../picture
import ./clients {
  crank_turns, hill_rain_house_house_tree, receive, receive_at, send, send_at_once, start_game,
  wait_until, with_deal, with_server,
}

with scenarios

// Seeds, found by search, and the top of the deck that each deals.
const neighbors_home_hermitage_postcard: u64 = 22904
const avenue_ridge_rainbow: u64 = 32781

const usual_deal = [
  neighbors_home_hermitage_postcard,
  avenue_ridge_rainbow,
  hill_rain_house_house_tree,
]

const no_points = "Scores: ann 0, bo 0\n"
const fresh_turn = "Your turn: paint or swap (2 left), then crank 1, 2 or 3.\n"

// A preview's first line and its window. In `view`, capitals are near.
fn opening(notches: Str, view: Str, position: Size) -> Text {
  "If the crank turned {notches} now:\n{picture.draw(view_of(view), position)}"
}

test "a preview has the window, the scores and my prompt, and only I read it" {
  with_deal(usual_deal, () => {
    _ = start_game()
    before = send("ann", "look\n")
    ending = "{no_points}Round 1 of 10. {fresh_turn}"
    expect send("ann", "preview 1\n") == opening("1 notch", ". . hill TREE . .", 1) + ending
    expect send("ann", "preview 3\n") == opening("3 notches", "hill sun . . house .", 3) + ending
    expect receive("bo") == ""
    expect send("ann", "look\n") == before
  })
}

test "with no actions left, a preview has the picture and the points that my crank then brings" {
  with_deal(usual_deal, () => {
    _ = start_game()
    _ = send("ann", "paint hill near 1\npaint rain near 3\n")
    before = send("ann", "look\n")
    prompt = "Round 1 of 10. Your turn: crank 1, 2 or 3.\n"
    scene = picture.draw(view_of(". TREE HILL . RAIN house"), 2)
      + "* ann +2 Long Way Home: near rain | far house in a row\n"
      + "* ann +3 Hermitage: far house, near hill, tree anywhere\n"
      + "Scores: ann 5, bo 0\n"
    expect send("ann", "preview 2\n") == "If the crank turned 2 notches now:\n{scene}{prompt}"
    expect send("ann", "preview 3\n")
      == opening("3 notches", "HILL sun RAIN . house .", 3) + no_points + prompt
    expect send("ann", "look\n") == before
    expect send("ann", "crank 2\n").starts_with("\nann cranks 2 notches.\n{scene}\n")
  })
}

test "a preview doesn't give away a rival's wishes, even those that the crank would grant" {
  deck = neighbors_home_hermitage_postcard
  with_deal([avenue_ridge_rainbow, deck, hill_rain_house_house_tree], () => {
    rival = each("bo", "rex")
    _ = if rival == "bo" { start_game() } else { start_game(["ann"], ["rex easy"]) }
    _ = send("ann", "paint hill near 1\npaint rain near 3\n")
    expect send("ann", "preview 2\n")
      == opening("2 notches", ". TREE HILL . RAIN house", 2)
        + "Scores: ann 0, {rival} 0\nRound 1 of 10. Your turn: crank 1, 2 or 3.\n"

    points = "* {rival} +2 Long Way Home: near rain | far house in a row\n"
      + "* {rival} +3 Hermitage: far house, near hill, tree anywhere\n"
      + "Scores: ann 0, {rival} 5\n"
    if rival == "bo" {
      expect send("bo", "preview 2\n").ends_with("{points}Round 1 of 10. It's ann's turn.\n")
    }

    expect send("ann", "crank 2\n").contains(points)
  })
}

test "a preview on a rival's turn shows a tile that's hidden now, and ends as look does" {
  with_deal(usual_deal, () => {
    _ = start_game()
    expect send("ann", "crank 1\n").contains("\nfar  .     .     hill  ?     .     .     <")
    preview =
      opening("1 notch", ". TREE sun . . house", 2) + "{no_points}Round 1 of 10. It's bo's turn.\n"
    expect send("ann", "preview 1\n") == preview

    close("bo")
    _ = receive("ann")
    expect send("ann", "preview 1\n")
      == "{preview}bo is away. When it's their turn, you can wait or type skip.\n"
  })
}

test "a preview counts the points from the last crank, but doesn't repeat its wishes" {
  with_deal(usual_deal, () => {
    _ = start_game()
    table = send("ann", "paint house near 1\npaint house near 2\ncrank 1\n")
    expect table.contains("* ann +2 Good Neighbors") and table.contains("1. Postcard")
    _ = receive("bo")
    scene = opening("1 notch", ". TREE HOUSE HOUSE . house", 2) + "Scores: ann 2, bo 0\n"
    expect send("bo", "preview 1\n") == "{scene}Round 1 of 10. {fresh_turn}"
    expect send("ann", "preview 1\n") == "{scene}Round 1 of 10. It's bo's turn.\n"
  })
}

test "a preview needs 1, 2 or 3 notches, and a game" {
  with_deal(usual_deal, () => {
    _ = start_game()
    for details in ["", " 0", " 4", " -1", " two", " 1 2"] {
      expect send("ann", "preview{details}\n")
        == "! Give the notches to preview, as in: preview 2\n"
    }

    _ = receive("cy")
    expect send("cy", "preview 1\n") == "! First sit down, with: join ROOM NAME\n"
    _ = send("cy", "join barn cy\n")
    expect send("cy", "preview 1\n") == "! No game is being played. Type start to begin one.\n"
  })
}

test "a preview of the last crank names no winner, and starts no show" {
  with_deal(usual_deal, () => {
    _ = start_game()
    crank_turns(19)
    _ = receive("bo")
    expect send("bo", "preview 3\n")
      == opening("3 notches", ". . . . . .", 22) + "{no_points}Round 10 of 10. {fresh_turn}"
    wait(10s)
    expect receive("ann") == "" and receive("bo") == ""

    expect send("bo", "crank 1\n").contains("{no_points}ann and bo share the win!\nThe lamp is lit")
    wait(1m)
    show = receive("bo")
    expect show.count("Scene ") == 21 and show.contains("~ The End ~")
  })
}

test "a preview doesn't restart the turn's five minutes" {
  with_deal(usual_deal, () => {
    wait_until(start_game().began + 240s)
    expect send("ann", "preview 1\n").starts_with("If the crank")
    expect send("bo", "skip\n")
      == "! It's ann's turn, and they're still here. You can skip them in 60 seconds.\n"
  })
}

test "a bot plays the same turn at the same time, whether or not I preview" {
  with_deal(usual_deal, () => {
    _ = start_game(["ann"], ["rex easy"])
    cranked = Clock.monotonic()
    _ = send("ann", "crank 1\n")
    wait_until(cranked + 1s)
    if each(true, false) {
      expect send("ann", "preview 1\n")
        == opening("1 notch", ". TREE sun . . house", 2)
          + "Scores: ann 0, rex 0\nRound 1 of 10. It's rex's turn.\n"
    }

    expect receive_at("ann", cranked + 2s)
      .starts_with("rex paints hill on far 2.\n\nrex cranks 1 notch.\n")
  })
}

test "when I preview just as a rival cranks, it's wholly from before that crank or after it" {
  with_deal(usual_deal, () => {
    _ = start_game()
    replies = send_at_once([("ann", "crank 1\n"), ("bo", "preview 1\n")])
    (ann, bo) = (replies[0] + receive("ann"), replies[1] + receive("bo"))

    news = "\nann cranks 1 notch.\n"
    expect ann == news + send("ann", "look\n")
    table = news + send("bo", "look\n")
    early =
      opening("1 notch", ". . hill TREE . .", 1) + "{no_points}Round 1 of 10. It's ann's turn.\n"
    late = opening("1 notch", ". TREE sun . . house", 2) + "{no_points}Round 1 of 10. {fresh_turn}"
    expect bo == early + table or bo == table + late
  })
}

test "help and rules explain previews" {
  with_server(() => {
    expect send("ann", "help\n").contains("\npreview NOTCHES ")
    expect send("ann", "rules\n").contains("preview 1, 2 or 3")
  })
}
