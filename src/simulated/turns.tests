// Starting a game, taking turns, and skipping them.
import server/scenarios { close, wait }
import ../fixtures { word_after }
import ./clients {
  hill_rain_house_house_tree, receive, send, send_at_once, start_game, too_soon, wait_until,
  with_deal, with_server,
}

with scenarios

test "a game needs two players, and takes no more once it has begun" {
  with_server(() => {
    expect send("cy", "join barn cy\nstart\n")
      .ends_with("! A game needs at least 2 players. Add one with: bot rex easy\n")
    expect send("cy", "crank 1\n") == "! No game is being played. Type start to begin one.\n"
    _ = start_game()
    expect send("bo", "start\n") == "! A game is already being played.\n"
    expect send("cy", "leave\njoin attic cy\n").ends_with("! That room has no free seat.\n")
  })
}

test "both players follow a turn, and only one can play it" {
  with_server(() => {
    screens = start_game().screens
    (ann, bo) = (screens["ann"], screens["bo"])
    expect ann.ends_with("Your turn: paint or swap (2 left), then crank 1, 2 or 3.\n")
    expect bo.ends_with("It's ann's turn.\n")
    expect send("bo", "crank 1\n") == "! It isn't your turn.\n"

    tile = word_after(ann, "Tray: ").trim_suffix(",")
    expect send("ann", "paint {tile} near 0\n") == "! That panel has already entered the window.\n"
    expect send("ann", "paint {tile} near 1\n").contains("< {tile}")
    expect receive("bo") == "ann paints {tile} on near 1.\n"
    expect send("ann", "swap 1\n").contains("Your wishes:")
    expect receive("bo") == "ann swaps a wish.\n"

    _ = send("ann", "crank 3\n")
    next = receive("bo")
    expect next.starts_with("\nann cranks 3 notches.\n") and next.contains("\n'= near {tile} ")
    expect next.ends_with(send("bo", "look\n"))
  })
}

test "a refused action is explained, costs me nothing, and isn't heard by my rival" {
  with_deal([1, 2, hill_rain_house_house_tree], () => {
    _ = start_game()
    before = send("ann", "look\n")
    expect before.contains("Tray: hill, rain, house, house, tree\n")
    expect send("ann", "paint sun far 1\n") == "! That tile isn't in the tray.\n"
    expect send("ann", "paint hill far 7\n")
      == "! You can only reach the six panels ahead of the window.\n"
    expect send("ann", "paint hill far 2\n") == "! That panel is already painted.\n"
    expect send("ann", "look\n") == before

    for _ in 0..2 {
      expect send("ann", "swap 1\n").starts_with("ann swaps a wish.\n")
    }

    expect send("ann", "swap 1\n") == "! You've taken both of your actions. Now crank 1, 2 or 3.\n"
    expect receive("bo") == "ann swaps a wish.\n".repeat(2)
  })
}

fn wishes_in(text: Str) -> List<Text> {
  text.lines().filter(line => line.contains(" points: ")).map(line => "{line}")
}

test "each player is shown their own wishes, whoever's turn it is" {
  with_server(() => {
    screens = start_game().screens
    (ann, bo) = (screens["ann"], screens["bo"])
    (anns, bos) = (wishes_in(ann), wishes_in(bo))
    expect anns.size == 3 and bos.size == 3 and anns[1..] != bos[1..]
    expect wishes_in(send("bo", "look\n")) == bos
    expect wishes_in(send("ann", "crank 1\n")) == anns
    expect wishes_in(receive("bo")) == bos

    swapped = wishes_in(send("bo", "swap 1\n"))
    expect swapped[0] != bos[0] and swapped[1..] == bos[1..]
    expect wishes_in(send("ann", "look\n")) == anns
    expect wishes_in(send("bo", "look\n")) == swapped
  })
}

// ## Skipping

test "a turn can be skipped at once only while its player is away" {
  with_server(() => {
    _ = start_game()
    expect send("bo", "skip\n") == too_soon("ann", "300 seconds")
    if each(true, false) { close("ann") } else { _ = send("ann", "leave\n") }
    expect receive("bo") == "ann is away. When it's their turn, you can wait or type skip.\n"
    skipped = send("bo", "skip\n")
    expect skipped.starts_with("\nbo cranks 1 notch for ann.\n") and skipped.contains("Your turn")
  })
}

test "one player can finish a game that the other has left, and then start another" {
  with_server(() => {
    _ = start_game()
    close("bo")
    _ = receive("ann")
    expect send("ann", "crank 1\nskip\n".repeat(10)).ends_with("Press Enter to stop it.\n")
    wait(1m)
    expect send("cy", "join attic cy\nstart\n").contains("Scores: ann 0, cy 0\n")
  })
}

test "a turn can be skipped after five minutes, whatever its player has done in them" {
  with_server(() => {
    rejoin = start_game().rejoins["ann"]
    began = Clock.monotonic()
    tile = word_after(send("ann", "look\n"), "Tray: ").trim_suffix(",")
    wait_until(began + 100s)
    _ = send("ann", "paint {tile} far 6\n")
    wait_until(began + 200s)
    _ = send("phone", rejoin)
    _ = receive("bo")
    wait_until(began + 240s)
    expect send("bo", "skip\n") == too_soon("ann", "60 seconds")
    wait_until(began + 299s)
    expect send("bo", "skip\n") == too_soon("ann", "1 second")

    wait_until(began + 300s)
    (bo, ann) = (send("bo", "skip\n"), receive("phone"))
    for screen in [bo, ann] {
      expect screen.starts_with("\nbo cranks 1 notch for ann.\n")
      expect screen.contains(" {tile.pad_end(6)}.\nnear ")
    }

    expect bo.contains("Your turn") and ann.ends_with("It's bo's turn.\n")
    expect send("phone", "skip\n") == too_soon("bo", "300 seconds")
  })
}

test "a slow turn is still its player's until someone else skips it" {
  with_server(() => {
    _ = start_game()
    wait(10m)
    expect send("ann", "skip\n") == "! It's ann's turn, and they're still here.\n"
    expect send("bo", "crank 1\n") == "! It isn't your turn.\n"
    expect send("ann", "crank 2\n").starts_with("\nann cranks 2 notches.\n")
  })
}

test "a player who sits silent through their turn can be skipped, and isn't cut off" {
  with_server(() => {
    _ = start_game()
    _ = send("bo", each("", "cra"))
    wait(20m)
    _ = send("ann", "crank 1\n")
    wait(11m)
    expect receive("ann") == ""
    expect send("ann", "skip\n").contains("ann cranks 1 notch for bo.")
    expect receive("bo").ends_with("It's ann's turn.\n")
  })
}

test "when a slow player cranks just as two others skip, one turn is played" {
  with_server(() => {
    _ = start_game(["ann", "bo", "cy"])
    wait(5m)
    replies = send_at_once([("ann", "crank 3\n"), ("bo", "skip\n"), ("cy", "skip\n")])

    expect replies.count(reply => reply.contains("! It")) == 2
    expect replies.all(reply => reply.count(" cranks ") == 1)
    expect send("ann", "look\n").ends_with("Round 1 of 8. It's bo's turn.\n")
  })
}

test "help and rules say when a turn can be skipped" {
  with_server(() => {
    expect send("ann", each("help\n", "rules\n")).contains("turn has lasted five minutes")
  })
}
