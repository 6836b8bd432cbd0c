// Games with bots, and hints.
import server/scenarios { checkpoint, close, send_sigterm, wait, write_bytes }
import ../fixtures { ending_in, rejoin_line, word_after }
import ../outbox { max_outbox_size }
import ./clients {
  read_until, receive, receive_at, send, send_at_once, sit_down, start_game, wait_until, with_deal,
  with_server,
}

with scenarios

// ## Seats

test "a bot is seated and dismissed as a person joins and leaves" {
  with_server(() => {
    _ = sit_down("ann")
    expect send("ann", "start\n")
      == "! A game needs at least 2 players. Add one with: bot rex easy\n"
    expect send("ann", "bot rex hard\n")
      == "rex joins. In attic: ann, rex (hard bot).\nType start when everyone is here.\n"
    for line in ["rooms\n", "look\n"] {
      expect send("ann", line) == "In attic: ann, rex (hard bot).\n"
    }

    _ = receive("cy")
    expect send("ann", "bot ann easy\n") == "! Someone in that room has that name.\n"
    expect send("cy", "join attic rex\n") == "! Someone in that room has that name.\n"
    for line in ["bot\n", "bot max\n", "bot max wise\n", "bot max easy now\n"] {
      expect send("ann", line) == "! Give a name and a level, as in: bot rex easy\n"
    }

    for line in ["dismiss ann\n", "dismiss max\n"] {
      expect send("ann", line) == "! No bot here has that name.\n"
    }

    expect send("ann", "dismiss\n") == "! Give a bot's name, as in: dismiss rex\n"
    expect send("ann", "dismiss rex\n") == "rex leaves. In attic: ann.\n"
    for line in ["bot rex easy\n", "dismiss rex\n", "hint\n"] {
      expect send("cy", line) == "! First sit down, with: join ROOM NAME\n"
    }
  })
}

test "bots can fill a room, but don't keep it once the last person has gone" {
  with_server(() => {
    _ = sit_down("ann")
    _ = send("ann", "bot b1 easy\nbot b2 easy\nbot b3 hard\nbot b4 hard\n")
    expect send("ann", "bot b5 easy\n") == "! That room has no free seat.\n"
    expect send("ann", "rooms\n").starts_with("No room has a free seat.")
    _ = send("ann", "dismiss b2\n")
    expect send("ann", "rooms\n") == "In attic: ann, b1 (easy bot), b3 (hard bot), b4 (hard bot).\n"

    if each(true, false) { close("ann") } else { _ = send("ann", "leave\n") }
    expect send("cy", "join attic cy\n").ends_with("\ncy joins. In attic: cy.\n")
  })
}

test "when two bots and a person want the last seat at once, one gets it" {
  with_server(() => {
    _ = sit_down("ann")
    _ = send("bo", "join attic bo\nbot b1 easy\nbot b2 easy\n")
    replies =
      send_at_once([("ann", "bot rex easy\n"), ("bo", "bot max hard\n"), ("cy", "join attic cy\n")])
    expect replies.count(reply => reply.contains("! That room has no free seat.\n")) == 2
  })
}

test "bots are paced as joins are, so a flood of them in every seat can't fill my outbox" {
  with_server(() => {
    _ = send(
      "ann",
      "join longestroom1 longestname1\nbot longestbot01 hard\nbot longestbot02 hard\n",
    )

    // The flood uses up the last seat's allowance, and then frees the seat before it.
    churn = "bot longestbot03 hard\ndismiss longestbot03\n".repeat(48)
    for kept in reverse 0..3 {
      for i in 0..5 {
        free = if i == 4 { "dismiss longestbot0{kept}\n" } else { "" }
        join = "join longestroom1 longername{kept}{i}\n"
        _ = write_bytes("p{kept}{i}", "{join}{churn}{free}leave\n", 0s)
      }
    }

    news = write_bytes("ann", "", 1s)
    expect news.bytes().size < max_outbox_size and not news.is_closed()
    expect receive("p04").contains("! That seat is changing hands too fast.")
  })
}

// ## A bot's turn

// Seeds, found by search, and the hand or the tray that each deals.
const pine_shelter_home: u64 = 2814
const neighbors_ridge_woods: u64 = 9094
const woods_ridge_neighbors: u64 = 15745
const neighbors_moors_rainbow: u64 = 25156
const house_house_tree_hill_tree: u64 = 292
const tree_house_sun_tree_rain: u64 = 865
const sun_house_rain_hill_sun: u64 = 494

// Starts a game against rex, and ends ann's turn. Returns when rex's began.
fn pass_to_rex(level: Str) -> MonotonicTime {
  _ = send("ann", "bot rex {level}\nstart\n")
  began = Clock.monotonic()
  expect send("ann", "crank 1\n").ends_with("It's rex's turn.\n")
  began
}

test "a bot plays its best turn after two seconds, whatever is typed meanwhile" {
  with_deal([each(1, 2, 3), pine_shelter_home, tree_house_sun_tree_rain], () => {
    _ = sit_down("ann")
    level = each("easy", "hard")
    began = pass_to_rex(level)
    wait_until(began + 1s)
    expect send("ann", "skip\n") == "! It's rex's turn, and they're still here.\n"
    for line in ["hint\n", "crank 1\n"] { expect send("ann", line) == "! It isn't your turn.\n" }
    expect send("ann", "dismiss rex\n") == "! A game is already being played.\n"
    expect send("ann", "bot max easy\n") == "! That room has no free seat.\n"
    _ = write_bytes("ann", "lo", 0s)

    turn = receive_at("ann", began + 2s)
    table = send("ann", "ok\n")
    expect table.contains("* rex +2 Long Way Home:") and table.contains("Your turn")
    if level == "hard" {
      expect turn
        == "rex paints tree on near 1.\nrex paints rain on near 2.\n\nrex cranks 2 notches.\n{table}"
      expect table.contains("* rex +2 Shelter:") and table.contains(", rex 4\n")
    } else {
      expect turn == "rex paints rain on near 1.\n\nrex cranks 1 notch.\n{table}"
      expect table.contains(", rex 2\n")
    }
  })
}

test "a bot that can't score paints what it wishes for on the far layer" {
  hand = each(neighbors_ridge_woods, woods_ridge_neighbors)
  with_deal([each(1, 2, 3), hand, sun_house_rain_hill_sun], () => {
    _ = sit_down("ann")
    (level, second_paint) = each(("easy", ""), ("hard", "rex paints hill on far 3.\n"))
    expect receive_at("ann", pass_to_rex(level) + 2s)
      .starts_with("rex paints house on far 2.\n{second_paint}\nrex cranks 1 notch.\n")
  })
}

test "a bot waits in an empty game, and plays once, two seconds after someone returns" {
  with_server(() => {
    rejoin = sit_down("ann")
    began = pass_to_rex("hard")
    before = send("ann", "look\n")
    wait_until(began + 1s)
    if each(true, false) { close("ann") } else { _ = send("ann", "quit\n") }

    wait(10m)
    _ = receive("phone")
    returned = Clock.monotonic()
    expect send("phone", rejoin) == "ann is back.\n{before}"
    expect receive_at("phone", returned + 2s).count("rex cranks") == 1
    wait(10s)
    expect send("phone", "leave\n") == "You leave the room.\n"
    expect send("phone", rejoin) == "! No seat is being kept for that key.\n"
  })
}

test "pasting my own rejoin line doesn't cost me a game against a bot" {
  with_server(() => {
    rejoin = start_game(["ann"], ["rex easy"]).rejoins["ann"]
    table = send("ann", "look\n")
    expect send("ann", rejoin) == "You're already in that seat.\n{table}"
    expect send("ann", "crank 1\n").starts_with("\nann cranks 1 notch.\n")
  })
}

test "a return restarts a bot's two seconds only if the game was empty" {
  with_server(() => {
    rejoin = sit_down("ann")
    _ = receive("phone")
    began = pass_to_rex("easy")
    was_empty = each(true, false)
    if was_empty { close("ann") }
    wait_until(began + 1500ms)
    _ = send("phone", rejoin)
    expect receive_at("phone", began + if was_empty { 3500ms } else { 2s }).count("rex cranks") == 1
  })
}

test "a bot can go first, and plays once however many are watching" {
  with_server(() => {
    _ = send("ann", "join attic ann\nbot rex easy\n")
    _ = send("bo", "join attic bo\n")
    expect send("ann", "leave\njoin attic ann\n").contains("In attic: rex (easy bot), bo, ann.\n")
    started = Clock.monotonic()
    _ = send("ann", "start\n")
    _ = receive("bo")
    expect receive_at("ann", started + 2s).count("rex cranks") == 1
    wait(10s)
    expect receive("bo").count("rex cranks") == 1

    close("ann")
    _ = send("bo", "crank 1\n")
    wait(10m)
    expect receive("bo") == ""
    skipped = Clock.monotonic()
    expect send("bo", "skip\n").ends_with("It's rex's turn.\n")
    expect receive_at("bo", skipped + 2s).count("rex cranks") == 1
  })
}

test "four bots play in order, end the game for the whole show, and stay for the next" {
  with_server(() => {
    _ = start_game(["ann"], ["b1 easy", "b2 hard", "b3 hard", "b4 hard"])
    var heard = ""
    for _ in 0..5 {
      cranked = Clock.monotonic()
      heard.add(send("ann", "crank 1\n"))
      for number in 1..=4 {
        turn = receive_at("ann", cranked + 2s * number)
        expect turn.count(" cranks ") == 1 and turn.contains("b{number} cranks ")
        heard.add(turn)
      }
    }

    expect heard.ends_with("Press Enter to stop it.\n") and not heard.contains(" is away")
    wait(3m)
    show = receive("ann")
    scenes = word_after(show, "Scene 1 of ").to_int() else panic("the scenes are counted")
    expect show.count("Scene ") == scenes and show.contains("~ The End ~")
    captions = show.lines().filter(line => line.starts_with("* b"))
    expect not captions.is_empty()
      and captions == heard.lines().filter(line => line.starts_with("* b"))
    expect send("ann", "hint\n") == "! No game is being played. Type start to begin one.\n"
    expect send("ann", "start\n").contains("Scores: ann 0, b1 0, b2 0, b3 0, b4 0\n")
  })
}

test "a bot can be dismissed during the show, which still has its score" {
  with_deal([1, pine_shelter_home, tree_house_sun_tree_rain], () => {
    _ = start_game(["ann"], ["rex easy"])
    for line in ["dismiss ann\n", "dismiss max\n"] {
      expect send("ann", line) == "! A game is already being played.\n"
    }

    var last_turn = ""
    for _ in 0..10 {
      cranked = Clock.monotonic()
      _ = send("ann", "crank 1\n")
      last_turn = receive_at("ann", cranked + 2s)
    }

    ending = ending_in(last_turn)
    expect ending.contains(", rex ") and not ending.contains(", rex 0\n")
    var show = read_until("ann", "Scene 3 ")
    expect send("ann", "dismiss rex\n") == "rex leaves. In attic: ann.\n"
    wait(3m)
    show.add(receive("ann"))
    scenes = word_after(show, "Scene 1 of ").to_int() else panic("the scenes are counted")
    expect show.lines().filter(line => line.starts_with("Scene ")).join("\n")
      == List.filled_by(scenes, index => "Scene {index + 1} of {scenes}").join("\n")
    expect show.ends_with(
      "\n~ The End ~\n{ending}Type show to watch it again, or start for a new game.\n"
    )
  })
}

test "a room is offered again when a bot ends its game, without those who are away" {
  with_server(() => {
    _ = sit_down("ann")
    rejoin = rejoin_line(send("bo", "join attic bo\nbot rex hard\nstart\nquit\n"))
    for _ in 0..8 {
      _ = send("ann", "crank 1\nskip\n")
      wait(2s)
    }

    expect send("cy", "rooms\n").ends_with("\nIn attic: ann, rex (hard bot).\n")
    expect send("cy", rejoin).starts_with("That game is over.\n")
  })
}

test "each room's bot keeps its own time, even if its person has stopped reading" {
  with_server(() => {
    for name in ["ann", "bo", "cy"] { _ = send(name, "join {name} {name}\nbot rex hard\n") }
    _ = send("di", "join ann di\nstart\n")
    _ = receive("ann")
    began = Clock.monotonic()
    _ = write_bytes("ann", "crank 1\n" + "look\n".repeat(200), 0s)
    _ = receive("di")
    for index, name in ["bo", "cy"] {
      wait_until(began + 500ms * (index + 1))
      _ = send(name, "start\ncrank 1\n")
    }

    _ = send("bo", "leave\n")
    expect receive_at("di", began + 2s).contains("rex cranks")
    expect receive_at("cy", began + 3s).contains("rex cranks")
  })
}

test "a shutdown doesn't wait for a bot" {
  with_server(() => {
    _ = sit_down("ann")
    _ = pass_to_rex("easy")
    since = checkpoint()
    send_sigterm()
    expect since.exit_codes() == [0]
    expect receive("ann") == "! The server is shutting down.\n"
  })
}

// ## Hints

test "a hint is a hard bot's turn with the actions that I have left, and changes nothing" {
  with_deal([neighbors_moors_rainbow, each(1, 2, 3), house_house_tree_hill_tree], () => {
    _ = start_game(["ann"], ["rex easy"])
    before = send("ann", "look\n")
    expect send("ann", "hint\n")
      == "Hint: paint house near 1, paint house near 2, crank 1 (2 points).\n"
    expect send("ann", "look\n") == before
    _ = send("ann", "paint house near 4\n")
    expect send("ann", "hint\n") == "Hint: paint house near 3, crank 2 (2 points).\n"
    _ = send("ann", "paint hill far 6\n")
    expect send("ann", "hint\n") == "Hint: crank 1 (0 points).\n"
  })
}

test "there are no hints while another person has a seat, even one who is away" {
  with_server(() => {
    refusal = "! Hints are only for games against bots.\n"
    _ = send("ann", "join attic ann\nbot rex easy\n")
    expect send("bo", "join attic bo\nhint\n").ends_with(refusal)
    _ = send("ann", "leave\njoin attic ann\nstart\n")
    wait(2s)
    for name in ["ann", "bo"] { _ = receive(name) }
    for name in ["ann", "bo"] { expect send(name, "hint\n") == refusal }
    if each(true, false) { close("ann") } else { _ = send("ann", "leave\n") }
    expect receive("bo").starts_with("ann is away.")
    expect send("bo", "hint\n") == refusal
    expect send("bo", "crank 1\n").starts_with("\nbo cranks 1 notch.\n")
  })
}

test "help and rules explain bots and hints" {
  with_server(() => {
    text = send("ann", each("help\n", "rules\n"))
    expect ["easy", "hard bot", "hint"].all(word => text.contains(word))
  })
}
