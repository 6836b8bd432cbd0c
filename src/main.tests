// These tests run the real main on a simulated network and clock.
import net
import tasks
import server/scenarios { checkpoint, close, send_sigterm, wait, write_bytes }
import ./clients {
  crank_turns, dial, read_until, receive, receive_at, send, send_at_once, send_until, sit_down,
  start_game, wait_until, with_deal, with_server,
}
import ./fixtures { ending_in, key_in, rejoin_line, word_after }
import ./outbox { max_outbox_size }

with scenarios

test "a visitor is greeted, and can quit with either line ending" {
  with_server(() => {
    expect receive("ann").starts_with("Welcome to The Cranked Landscape.\n")
    reply = write_bytes("ann", each("quit\n", "quit\r\n"), 1s)
    expect reply.bytes() == "Goodbye.\n"
    expect reply.is_closed()
  })
}

test "a shutdown tells an idle visitor, and doesn't wait for them" {
  with_server(() => {
    _ = send("ann", each("", "lo", "\n", "\nlo"))
    since = checkpoint()
    send_sigterm()
    expect since.exit_codes() == [0]
    expect receive("ann") == "! The server is shutting down.\n"
  })
}

// ## Rooms

test "a room hears who comes and goes, and is gone once it's empty" {
  with_server(() => {
    expect send("ann", "join attic ann\n").ends_with("ann joins. In attic: ann.\n")
    _ = send("bo", "join attic bo\n")
    _ = send("cy", "join barn cy\n")
    expect receive("ann") == "bo joins. In attic: ann, bo.\nType start when everyone is here.\n"
    expect send("cy", "rooms\n") == "In attic: ann, bo.\nIn barn: cy.\n"

    close("bo")
    expect receive("ann") == "bo leaves. In attic: ann.\n"
    expect send("ann", "leave\nrooms\n") == "You leave the room.\nIn barn: cy.\n"
  })
}

test "a refused line is explained, and leaves the visitor where they were" {
  with_server(() => {
    _ = send("ann", "join attic ann\n")
    _ = receive("bo")
    expect send("ann", "join barn ann\n") == "! First leave the room that you're in.\n"
    expect send("bo", "jion\n") == "! That isn't a command. Type help for the list.\n"
    expect send("bo", "join attic ANN\n") == "! Someone in that room has that name.\n"
    expect send("bo", "leave\n") == "! First sit down, with: join ROOM NAME\n"
    expect send("bo", "rooms\n") == "In attic: ann.\n"
  })
}

test "a line that's badly formed gets its usage, even outside a room, and the connection stays open" {
  with_server(() => {
    bad_name = "A name is 1 to 12 letters (a to z) or digits."
    _ = receive("ann")
    for (line, reason) in [
      ("join attic", "Give a room and your name, as in: join attic ann"),
      ("rejoin attic", "Give the room, and the key that you got when you joined."),
      ("paint cow far 1", "Give a tile, a layer and a panel, as in: paint tree near 2"),
      ("swap 4", "Give the number of one of your wishes, as in: swap 2"),
      ("crank -1", "The scroll only winds forward: crank 1, 2 or 3."),
      ("join attic abcdefghijklm", bad_name),
      ("bot abcdefghijklm easy", bad_name),
      ("dismiss r*x", bad_name),
    ] {
      expect send("ann", "{line}\n") == "! {reason}\n"
    }

    expect send("ann", "quit\n") == "Goodbye.\n"
  })
}

test "a name is refused whichever seat has it" {
  with_server(() => {
    names = ["ann", "bo", "cy", "di"]
    _ = receive("eve")
    for seat, name in names {
      _ = send(name, "join attic {name}\n")
      for taken in names[..seat + 1] {
        expect send("eve", "join attic {taken}\n") == "! Someone in that room has that name.\n"
      }
    }
  })
}

test "when six join at once, five get a seat" {
  with_server(() => {
    replies = send_at_once(List.filled_by(6, i => ("p{i}", "join attic p{i}\n")))
    expect replies.count(reply => reply.ends_with("! That room has no free seat.\n")) == 1
    expect replies.count(reply => reply.contains(" joins. ")) == 5
    expect send("ann", "rooms\n").contains("No room has a free seat.")
  })
}

test "a full room is offered again once a seat is free" {
  with_server(() => {
    for name in ["ann", "bo", "cy", "di", "ed"] { _ = send(name, "join attic {name}\n") }
    expect send("ed", "rooms\n").starts_with("No room has a free seat.")
    _ = send("ed", "leave\n")
    expect send("ed", "rooms\n") == "In attic: ann, bo, cy, di.\n"
  })
}

const too_fast = "! That seat is changing hands too fast. Try again in a moment.\n"

test "a flood of lines reaches the room slowly, and none is lost" {
  with_server(() => {
    _ = send("ann", "join attic ann\n")
    _ = write_bytes("bo", "join attic bo\nleave\n".repeat(150), 0s)
    wait(5s)
    early = write_bytes("bo", "", 1ms).bytes().utf8_lossy()
    expect (early.count("bo joins") + early.count(too_fast) - 100).abs() <= 2
    wait(6s)

    // The seat takes 20 joins at once, and then one a second. Each of those can leave.
    all = early + receive("bo")
    joins = receive("ann").count("bo joins")
    expect (joins - 30).abs() <= 1 and all.count("You leave the room.") == joins
    expect all.count(too_fast) == 150 - joins and all.count("! First sit down") == 150 - joins
  })
}

test "a long list of rooms is cut short" {
  with_server(() => {
    for i in 10..32 { _ = send("p{i}", "join room{i} ann\n") }
    expect send("p10", "rooms\n").ends_with("In room29: ann.\nAnd 2 more.\n")
    expect not send("bo", "join attic bo\nrooms\n").contains("\nIn attic")
  })
}

test "the list has the 20 rooms that have had a free seat the longest" {
  with_server(() => {
    for i in 10..=30 { _ = send("p{i}", "join r{i} ann\n") }
    expect send("p30", "rooms\n") == "{roll_calls(10, 29)}And 1 more.\n"
    _ = send("p10", "bot rex easy\n")
    r10 = "In r10: ann, rex (easy bot).\n"
    expect send("p30", "rooms\n") == "{r10}{roll_calls(11, 29)}And 1 more.\n"
    _ = send("p11", "bot b1 easy\nbot b2 easy\nbot b3 easy\nbot b4 easy\ndismiss b2\n")
    expect send("p30", "rooms\n") == "{r10}{roll_calls(12, 30)}And 1 more.\n"
  })
}

fn roll_calls(first: Int, last: Int) -> Text {
  List.filled_by(last - first + 1, index => "In r{first + index}: ann.\n").join("")
}

// ## Playing

test "a game needs two players, and takes no more once it has begun" {
  with_server(() => {
    expect send("cy", "join barn cy\nstart\n")
      .ends_with("! A game needs at least 2 players. Add one with: bot rex easy\n")
    expect send("cy", "crank 1\n") == "! No game is being played. Type start to begin one.\n"
    _ = start_game()
    expect send("bo", "start\n") == "! A game is already being played.\n"
    expect send("cy", "leave\njoin attic cy\n").ends_with("! That room has no free seat.\n")
  })
}

test "both players follow a turn, and only one can play it" {
  with_server(() => {
    screens = start_game().screens
    (ann, bo) = (screens["ann"], screens["bo"])
    expect ann.ends_with("Your turn: paint or swap (2 left), then crank 1, 2 or 3.\n")
    expect bo.ends_with("It's ann's turn.\n")
    expect send("bo", "crank 1\n") == "! It isn't your turn.\n"

    tile = word_after(ann, "Tray: ").trim_suffix(",")
    expect send("ann", "paint {tile} near 0\n") == "! That panel has already entered the window.\n"
    expect send("ann", "paint {tile} near 1\n").contains("< {tile}")
    expect receive("bo") == "ann paints {tile} on near 1.\n"
    expect send("ann", "swap 1\n").contains("Your wishes:")
    expect receive("bo") == "ann swaps a wish.\n"

    _ = send("ann", "crank 3\n")
    next = receive("bo")
    expect next.starts_with("\nann cranks 3 notches.\n") and next.contains("\n'= near {tile} ")
    expect next.ends_with(send("bo", "look\n"))
  })
}

// A seed for the bag, found by search, and the tray that it deals.
const hill_rain_house_house_tree: u64 = 319

test "a refused action is explained, costs me nothing, and isn't heard by my rival" {
  with_deal([1, 2, hill_rain_house_house_tree], () => {
    _ = start_game()
    before = send("ann", "look\n")
    expect before.contains("Tray: hill, rain, house, house, tree\n")
    expect send("ann", "paint sun far 1\n") == "! That tile isn't in the tray.\n"
    expect send("ann", "paint hill far 7\n")
      == "! You can only reach the six panels ahead of the window.\n"
    expect send("ann", "paint hill far 2\n") == "! That panel is already painted.\n"
    expect send("ann", "look\n") == before

    for _ in 0..2 {
      expect send("ann", "swap 1\n").starts_with("ann swaps a wish.\n")
    }

    expect send("ann", "swap 1\n") == "! You've taken both of your actions. Now crank 1, 2 or 3.\n"
    expect receive("bo") == "ann swaps a wish.\n".repeat(2)
  })
}

fn wishes_in(text: Str) -> List<Text> {
  text.lines().filter(line => line.contains(" points: ")).map(line => "{line}")
}

test "each player is shown their own wishes, whoever's turn it is" {
  with_server(() => {
    screens = start_game().screens
    (ann, bo) = (screens["ann"], screens["bo"])
    (anns, bos) = (wishes_in(ann), wishes_in(bo))
    expect anns.size == 3 and bos.size == 3 and anns[1..] != bos[1..]
    expect wishes_in(send("bo", "look\n")) == bos
    expect wishes_in(send("ann", "crank 1\n")) == anns
    expect wishes_in(receive("bo")) == bos

    swapped = wishes_in(send("bo", "swap 1\n"))
    expect swapped[0] != bos[0] and swapped[1..] == bos[1..]
    expect wishes_in(send("ann", "look\n")) == anns
    expect wishes_in(send("bo", "look\n")) == swapped
  })
}

fn too_soon(name: Str, time_left: Str) -> Text {
  "! It's {name}'s turn, and they're still here. You can skip them in {time_left}.\n"
}

test "a turn can be skipped at once only while its player is away" {
  with_server(() => {
    _ = start_game()
    expect send("bo", "skip\n") == too_soon("ann", "300 seconds")
    if each(true, false) { close("ann") } else { _ = send("ann", "leave\n") }
    expect receive("bo") == "ann is away. When it's their turn, you can wait or type skip.\n"
    skipped = send("bo", "skip\n")
    expect skipped.starts_with("\nbo cranks 1 notch for ann.\n") and skipped.contains("Your turn")
  })
}

const silent_too_long = "! You were silent for too long.\n"

test "a player who goes silent is away after half an hour" {
  with_server(() => {
    _ = start_game()
    wait(20m)
    _ = send("bo", "\n")
    wait(11m)
    expect receive("ann") == silent_too_long
    expect receive("bo").starts_with("ann is away.")
  })
}

test "my half hour of silence starts again with a game, but not with a newcomer" {
  with_server(() => {
    joined = Clock.monotonic()
    _ = send("ann", "join attic ann\n")
    wait_until(joined + 29m + 50s)
    is_started = each(true, false)
    _ = send("bo", "join attic bo\n{if is_started { "start\n" } else { "" }}")
    _ = receive("ann")
    if is_started {
      wait_until(joined + 30m + 10s)
      expect send("bo", "skip\n") == too_soon("ann", "280 seconds")
      for minute in 31..60 {
        wait_until(joined + 1m * minute)
        _ = send("bo", "look\n")
      }
    }

    expect receive_at("ann", joined + if is_started { 59m + 50s } else { 30m }) == silent_too_long
  })
}

test "waiting quietly through four slow turns doesn't cost me mine" {
  with_server(() => {
    names = ["ann", "bo", "cy", "di", "ed"]
    began = start_game(names).began
    _ = send("ann", "crank 1\n")
    for seat in 1..4 {
      wait_until(began + 8m * seat)
      _ = send(names[seat], "crank 1\n")
    }

    wait_until(began + 32m)
    expect send("ed", "crank 1\n").ends_with("It's ann's turn.\n")
    expect send("bo", "skip\n").ends_with(too_soon("ann", "300 seconds"))
    expect send("ann", "crank 1\n").ends_with("It's bo's turn.\n")
    for name in names { expect not receive(name).contains(" is away") }
  })
}

test "a player who stops reading holds up nobody, and is soon away" {
  with_server(() => {
    _ = start_game()
    _ = write_bytes("bo", "look\n".repeat(200), 0s)
    expect send("ann", "crank 1\n").ends_with("It's bo's turn.\n")
    wait(2m)
    expect receive("ann").starts_with("bo is away.")
  })
}

test "a player who is cut off for a long line is away" {
  with_server(() => {
    _ = start_game()
    expect send("ann", "{" ".repeat(252)}look\n").contains("Your turn")
    expect send("ann", "{" ".repeat(253)}look\n") == "! That line is too long.\n"
    expect receive("bo").starts_with("ann is away.")
  })
}

test "an unfinished line is cut off once it has no room for a CR and LF" {
  with_server(() => {
    _ = send("ann", each("", "\n"))
    expect send("ann", "{" ".repeat(252)}quit") == ""
    if each(true, false) {
      expect send("ann", "\r") == ""
      expect send("ann", "\n") == "Goodbye.\n"
    } else {
      expect send("ann", each("  ", "\r ")) == "! That line is too long.\n"
    }
  })
}

test "a web page's request is hung up on before any of its lines is run" {
  with_server(() => {
    _ = receive("page")
    reply = write_bytes("page", "POST / HTTP/1.1\r\nHost: x\r\n\r\njoin attic eve\n", 1s)
    expect reply.bytes() == "" and reply.is_closed()
  })
}

test "one player can finish a game that the other has left, and then start another" {
  with_server(() => {
    _ = start_game()
    close("bo")
    _ = receive("ann")
    expect send("ann", "crank 1\nskip\n".repeat(10)).ends_with("Press Enter to stop it.\n")
    wait(1m)
    expect send("cy", "join attic cy\nstart\n").contains("Scores: ann 0, cy 0\n")
  })
}

// ## Coming back

test "a player who was cut off finds the table as they left it" {
  with_server(() => {
    rejoin = start_game().rejoins["ann"]
    _ = send("ann", "swap 1\n")
    before = send("ann", "look\n")
    close("ann")
    expect send("ann", rejoin).ends_with("ann is back.\n{before}")
    expect send("bo", "skip\n").ends_with(too_soon("ann", "300 seconds"))
  })
}

test "my own rejoin line leaves me in my seat, and any other is refused while I'm in it" {
  with_server(() => {
    rejoins = start_game().rejoins
    (ann, bo) = (rejoins["ann"], rejoins["bo"])
    began = Clock.monotonic()
    wait_until(began + 240s)
    table = send("ann", "look\n")
    expect send("ann", ann) == "You're already in that seat.\n{table}"
    expect send("bo", "skip\n") == too_soon("ann", "60 seconds")

    for line in [bo, "rejoin attic 0\n", ann.replace("attic", "barn")] {
      expect send("ann", line) == "! First leave the room that you're in.\n"
    }

    expect receive("bo") == ""
    for name in ["ann", "bo"] {
      expect send(name, "crank 1\n").contains("{name} cranks 1 notch.")
    }
  })
}

test "my own rejoin line, in either case, uses none of my seat's allowance" {
  with_server(() => {
    rejoin = start_game().rejoins["ann"]
    table = send("ann", "look\n")
    expect send("ann", (rejoin + rejoin.upper_ascii()).repeat(15))
      == "You're already in that seat.\n{table}".repeat(30)
    _ = receive("phone")
    close("ann")
    expect send("phone", rejoin.upper_ascii()) == "ann is back.\n{table}"
  })
}

test "help warns that leave can end a game" {
  with_server(() => {
    expect send("ann", "help\n").contains("a game ends for good once every person has typed it")
  })
}

test "a key is 32 hex digits, and is new even for the same name in the same room" {
  with_server(() => {
    keys = [
      key_in(rejoin_line(send("first", "join barn ann\n"))),
      key_in(rejoin_line(send("second", "join loft ann\n"))),
      key_in(rejoin_line(send("first", "leave\njoin barn ann\n"))),
    ]
    expect Set.of(keys).size == 3
    for key in keys {
      expect key.size == 32 and key.bytes.all(digit => digit is '0'..='9' | 'a'..='f')
    }
  })
}

test "a wrong key gets no seat, and closes the connection" {
  with_server(() => {
    rejoin = start_game().rejoins["ann"]
    close("ann")
    _ = receive("eve")
    guess = each(rejoin.replace("attic", "barn"), "{rejoin[..rejoin.size - 2]}\n")
    reply = write_bytes("eve", guess + "look\n", 1s)
    expect reply.bytes() == "! No seat is being kept for that key.\n"
    expect reply.is_closed()
  })
}

test "when several use one key at once, the turn is played once and one keeps the seat" {
  with_server(() => {
    rejoin = start_game().rejoins["ann"]
    crank = "crank 1\n"
    replies = send_at_once([("ann", crank), ("phone", rejoin + crank), ("laptop", rejoin + crank)])

    expect replies.count(reply => reply.ends_with("! You've rejoined from elsewhere.\n")) == 2
    expect receive("bo").count("ann cranks") == 1
  })
}

test "when a player comes back just as they're skipped, their turn is played once" {
  with_server(() => {
    rejoin = start_game().rejoins["ann"]
    close("ann")
    _ = receive("ann")
    replies = send_at_once([("ann", "{rejoin}crank 3\n"), ("bo", "skip\n")])

    heard = replies[1] + receive("bo")
    expect heard.count(" cranks ") == 1
    expect not (heard.cut_text("ann is back.").1 else panic("ann rejoins")).contains("for ann")
    expect send("ann", "look\n").ends_with("Round 1 of 10. It's bo's turn.\n")
  })
}

test "a player who is cut off as the game ends learns who won, and how to see the show" {
  with_server(() => {
    rejoin = start_game().rejoins["ann"]
    crank_turns(19)
    is_before_last_crank = each(true, false)
    if is_before_last_crank { close("ann") }
    ending = ending_in(send("bo", "crank 1\n"))
    if not is_before_last_crank { close("ann") }
    _ = send("bo", "\n")

    _ = receive("ann")
    expect send("ann", rejoin)
      == "That game is over.\n{ending}Type join attic NAME, and then show, to watch it.\n"
    expect receive("bo") == ""
    expect send("ann", "rooms\n") == "In attic: bo.\n"

    _ = send("ann", "join attic ann\nshow\n")
    wait(1m)
    expect receive("ann").count("Scene ") == 21
    expect send("bo", "start\n").contains("bo starts the game.")
    _ = receive("phone")
    reply = write_bytes("phone", rejoin, 1s)
    expect reply.bytes() == "! No seat is being kept for that key.\n"
    expect reply.is_closed()
  })
}

test "a player whose line went dead unnoticed gets their seat back, and learns who won" {
  with_server(() => {
    rejoin = start_game().rejoins["ann"]
    crank_turns(20)
    wait(each(1s, 90s))
    _ = send("bo", "\n")
    _ = receive("phone")
    expect send("phone", rejoin) == """
      ann is back.
      In attic: ann, bo.
      That game is over.
      Scores: ann 0, bo 0
      ann and bo share the win!
      Type show to watch it, or start for a new game.

      """
    expect receive("bo") == "ann is back.\n"
    wait(1m)
    expect receive("phone") == ""
    _ = send("phone", "show\n")
    wait(1m)
    expect receive("phone").count("Scene ") == 21

    newcomers_rejoin = sit_down("cy")
    _ = receive("laptop")
    expect send("laptop", newcomers_rejoin) == "cy is back.\nIn attic: ann, bo, cy.\n"
  })
}

// ## Slow turns

test "a turn can be skipped after five minutes, whatever its player has done in them" {
  with_server(() => {
    rejoin = start_game().rejoins["ann"]
    began = Clock.monotonic()
    tile = word_after(send("ann", "look\n"), "Tray: ").trim_suffix(",")
    wait_until(began + 100s)
    _ = send("ann", "paint {tile} far 6\n")
    wait_until(began + 200s)
    _ = send("phone", rejoin)
    _ = receive("bo")
    wait_until(began + 240s)
    expect send("bo", "skip\n") == too_soon("ann", "60 seconds")
    wait_until(began + 299s)
    expect send("bo", "skip\n") == too_soon("ann", "1 second")

    wait_until(began + 300s)
    (bo, ann) = (send("bo", "skip\n"), receive("phone"))
    for screen in [bo, ann] {
      expect screen.starts_with("\nbo cranks 1 notch for ann.\n")
      expect screen.contains(" {tile.pad_end(6)}.\nnear ")
    }

    expect bo.contains("Your turn") and ann.ends_with("It's bo's turn.\n")
    expect send("phone", "skip\n") == too_soon("bo", "300 seconds")
  })
}

test "a slow turn is still its player's until someone else skips it" {
  with_server(() => {
    _ = start_game()
    wait(10m)
    expect send("ann", "skip\n") == "! It's ann's turn, and they're still here.\n"
    expect send("bo", "crank 1\n") == "! It isn't your turn.\n"
    expect send("ann", "crank 2\n").starts_with("\nann cranks 2 notches.\n")
  })
}

test "a player who sits silent through their turn can be skipped, and isn't cut off" {
  with_server(() => {
    _ = start_game()
    _ = send("bo", each("", "cra"))
    wait(20m)
    _ = send("ann", "crank 1\n")
    wait(11m)
    expect receive("ann") == ""
    expect send("ann", "skip\n").contains("ann cranks 1 notch for bo.")
    expect receive("bo").ends_with("It's ann's turn.\n")
  })
}

test "when a slow player cranks just as two others skip, one turn is played" {
  with_server(() => {
    _ = start_game(["ann", "bo", "cy"])
    wait(5m)
    replies = send_at_once([("ann", "crank 3\n"), ("bo", "skip\n"), ("cy", "skip\n")])

    expect replies.count(reply => reply.contains("! It")) == 2
    expect replies.all(reply => reply.count(" cranks ") == 1)
    expect send("ann", "look\n").ends_with("Round 1 of 8. It's bo's turn.\n")
  })
}

test "help and rules say when a turn can be skipped" {
  with_server(() => {
    expect send("ann", each("help\n", "rules\n")).contains("turn has lasted five minutes")
  })
}

// ## Silence

type Happening =
  | my_line
  | my_half_line
  | rivals_look
  | rivals_swap
  | rivals_return
  | rivals_start
  | end_of_turn
  | strangers_visit

// In sevens of minutes, so that any turn can be skipped, and nothing happens just as time is up.
type Gap = Int where 1 <= it <= 4

test "I'm cut off just 30 minutes after my last input, or the start of the last turn if that's later" (
  is_nearly_over: Bool,
  happenings: [(Gap, Happening); 8],
) {
  with_server(() => {
    rejoin = start_game().rejoins["bo"]
    var turns = if is_nearly_over { 18 } else { 0 }
    crank_turns(turns)
    var time = Clock.monotonic(), deadline = time + 30m
    _ = send("ann", "look\n")

    for index, (gap, happening) in happenings {
      time += 7m * gap
      if time > deadline { break }
      wait_until(time - 1m)
      expect not receive("ann").contains(silent_too_long)
      wait_until(time)
      is_playing = turns < 20
      (sender, text) = match happening {
        :my_line => ("ann", "look\n")
        :my_half_line => ("ann", " ")
        :rivals_look => ("bo", "look\n")
        :rivals_swap => ("bo", "swap 1\n")
        :rivals_return => ("bo", if is_playing { "leave\n{rejoin}" } else { "\n" })
        :rivals_start => ("bo", "start\n")
        :end_of_turn => ("bo", ["skip\n", "crank 1\n"][turns % 2])
        :strangers_visit => ("cy{index}", "join attic cy\nquit\n")
      }

      _ = send(sender, text)
      if happening is :rivals_start and not is_playing { (turns, deadline) = (0, time + 30m) }
      if happening is :end_of_turn and is_playing {
        turns += 1
        if turns < 20 { deadline = time + 30m }
      }

      if sender == "ann" { deadline = time + 30m }
      _ = send("bo", "look\n")
    }

    wait_until(deadline - 1m)
    expect not receive("ann").contains(silent_too_long)
    expect receive_at("ann", deadline) == silent_too_long
  })
}

test "each piece of a line starts my half hour again, even outside any room" {
  with_server(() => {
    _ = send("ann", each("l", "rooms\nl"))
    wait(20m)
    typed = Clock.monotonic()
    _ = write_bytes("ann", "o", 0s)
    expect receive_at("ann", typed + 30m) == silent_too_long
  })
}

test "a bot's turn, and the one after it, start my half hour again" {
  with_server(() => {
    began = Clock.monotonic()
    _ = send("ann", "join attic ann\nbot rex easy\nbot max easy\nstart\ncrank 1\n")
    wait(1m)
    _ = receive("ann")
    expect receive_at("ann", began + 30m + 4s) == silent_too_long
  })
}

test "if my half hour runs out during the show, I'm cut off only once it has ended" {
  with_server(() => {
    _ = start_game()
    crank_turns(18)
    began = Clock.monotonic()
    _ = send("ann", "crank 1\n")
    wait(20m)
    _ = send("bo", "look\n")
    wait_until(began + 29m + 50s)
    _ = send("bo", "crank 1\n")
    wait(1m)
    seen = receive("ann")
    expect seen.count("Scene ") == 21 and seen.ends_with("for a new game.\n{silent_too_long}")
  })
}

// ## Empty games

test "a game whose players are all cut off waits for them, with a fresh clock" {
  with_server(() => {
    rejoins = start_game().rejoins
    (ann, bo) = (rejoins["ann"], rejoins["bo"])
    _ = send("ann", "swap 1\n")
    before = send("ann", "look\n")
    for name in ["ann", "bo"] { close(name) }
    _ = receive("cy")
    expect send("cy", "rooms\n").starts_with("No room has a free seat.")
    expect send("cy", "join attic cy\n") == "! That room has no free seat.\n"

    wait(29m)
    _ = receive("ann")
    expect send("ann", ann) == "ann is back.\n{before}"
    wait(10s)
    expect send("bo", "{bo}skip\n").ends_with(too_soon("ann", "290 seconds"))
  })
}

test "an empty game is gone after half an hour, or at once if everyone typed leave" {
  with_server(() => {
    rejoin = start_game().rejoins["ann"]
    if each(true, false) {
      for name in ["ann", "bo"] { close(name) }
      wait(31m)
    } else {
      for name in ["ann", "bo"] { _ = send(name, "leave\n") }
    }

    // Either command may be the first to find that it's gone.
    is_key_first = each(true, false)
    if is_key_first {
      expect send("phone", rejoin).ends_with("! No seat is being kept for that key.\n")
    }

    expect send("cy", "join attic cy\n").ends_with("cy joins. In attic: cy.\n")
    expect send("laptop", rejoin).ends_with("! No seat is being kept for that key.\n")
  })
}

test "a game is kept if even one player went some other way than by leave" {
  with_server(() => {
    rejoins = start_game().rejoins
    (ann, bo) = (rejoins["ann"], rejoins["bo"])
    match each(0..4) {
      0 => close("ann")
      1 => _ = send("ann", "quit\n")
      2 => _ = send("ann", "{" ".repeat(300)}\n")
      else => _ = send("ann", "leave\n{ann}quit\n")
    }

    expect send("bo", "leave\n").ends_with("You leave the room.\n")
    expect send("phone", ann).contains("ann is back.\n")
    expect send("bo", bo).starts_with("bo is back.\n")
  })
}

test "when the last player goes just as another returns and a stranger joins, the game stands" {
  with_server(() => {
    rejoins = start_game().rejoins
    (ann, bo) = (rejoins["ann"], rejoins["bo"])
    before = send("ann", "look\n")
    close("ann")
    replies = send_at_once([("bo", "leave\n"), ("ann", ann), ("cy", "join attic cy\n")])

    expect replies[1].contains("ann is back.\n{before}")
    expect replies[2].ends_with("! That room has no free seat.\n")
    expect send("bo", bo).starts_with("bo is back.\n")
  })
}

// ## Floods

test "a rival who keeps reconnecting can't get me cut off, and then play my turn" {
  with_server(() => {
    rejoin = start_game().rejoins["ann"]
    _ = send("ann", "crank 1\n")
    for i in 0..50 {
      _ = write_bytes("ann{i}", "{rejoin}leave\n".repeat(49) + rejoin, 0s)
    }

    wait(1s)
    is_cut_off = write_bytes("bo", "", 1s).is_closed()
    expect not is_cut_off
    expect send("phone", "{rejoin}skip\n").ends_with(too_soon("bo", "299 seconds"))
  })
}

test "a flood on one seat keeps nobody out of another, and its own only for a moment" {
  with_server(() => {
    rejoins = start_game(["ann", "bo", "cy"]).rejoins
    (ann, bo) = (rejoins["ann"], rejoins["bo"])
    close("bo")
    _ = write_bytes("ann", "leave\n{ann}".repeat(49), 0s)
    _ = write_bytes("phone", "{ann}leave\n".repeat(49), 0s)
    expect send("bo", bo).contains("bo is back.")
    expect receive("phone").contains(too_fast)
    wait(1s)
    expect send("laptop", ann).contains("ann is back.")
  })
}

test "a rival who floods his own seat and leaves it doesn't keep me from mine, or from the result" {
  with_server(() => {
    rejoins = start_game().rejoins
    (ann, bo) = (rejoins["ann"], rejoins["bo"])
    crank_turns(20)
    _ = receive("phone")
    for i in 0..20 { _ = write_bytes("ann{i}", ann, 0s) }
    _ = send("ann19", "leave\n")
    expect send("phone", bo).starts_with("bo is back.\nIn attic: bo.\nThat game is over.\n")
  })
}

// Each rival sends his two lines ten times a second, while ann reads 200 bytes as often.
fn flood_slow_reader(ann: net.Conn, rivals: [net.Conn], lines: [[Text; 2]], seconds: Int) {
  for _ in 0..seconds {
    for half in 0..20 {
      for index, rival in rivals { expect Net.write(rival, lines[index][half % 2]) is :sent }
      _ = tasks.sleep(50ms)
      if half % 2 == 0 {
        var sip = List<u8>()
        expect tasks.limit_waits(1us, () => Net.read(ann, edit sip, 200)) is :ok(_) | :timed_out
      }
    }

    for rival in rivals { _ = send_until(rival, "", Clock.monotonic() + 1us) }
  }
}

fn ask(socket: net.Conn, text: Str) -> Text { send_until(socket, text, Clock.monotonic() + 100ms) }

test "rivals who keep leaving and rejoining can't cost a slow reader her turn" {
  set_time_limit(120s)
  with_server(() => {
    ann = dial()
    _ = ask(ann, "join attic ann\n")
    var rivals = List.filled_by(4, _ => dial())
    keys =
      List.filled_by(4, index => rejoin_line(ask(rivals[index], "join attic longestname{index}\n")))
    _ = ask(ann, "start\n")
    rivals.truncate(each(4, 3))

    lines = keys.map(key => ["leave\n", key])
    flood_slow_reader(ann, rivals, lines, 280)
    if rivals.size == 3 {
      expect send("phone", keys[3]).contains("longestname3 is back.")
    }

    wait(1s)
    expect ask(rivals[0], "{keys[0]}skip\n").contains("they're still here. You can skip them in")
    flood_slow_reader(ann, rivals, lines, 320)
    expect ask(ann, "crank 1\n").contains("\nann cranks 1 notch.\n")
  })
}

test "strangers who keep coming and going can't cost a slow reader her seat" {
  set_time_limit(120s)
  with_server(() => {
    ann = dial()
    rejoin = rejoin_line(ask(ann, "join attic ann\n"))
    if each(true, false) {
      lines = List.filled_by(4, index => ["join attic longestname{index}\n", "leave\n"])
      flood_slow_reader(ann, lines.map(_ => dial()), lines, 600)
    } else {
      eve = dial()
      _ = ask(eve, "join attic longestname0\nbot longestname1 hard\nbot longestname2 hard\n")
      flood_slow_reader(ann, [eve], [["bot longestname3 hard\n", "dismiss longestname3\n"]], 600)
    }

    expect ask(ann, rejoin).contains("You're already in that seat.")
    rounds = send("cy", "join barn cy\n" + "bot rex easy\ndismiss rex\n".repeat(20))
    expect rounds.count("rex joins.") == 20 and rounds.count("rex leaves.") == 20
  })
}

type Noise = join | rejoin | leave | bot | dismiss | start | skip | swap | crank | preview | show

fn Noise.line(self, name: Str, rejoin: Str) -> Text {
  match self {
    :join => "join attic {name}\n"
    :rejoin => rejoin
    :bot => "bot longestname2 hard\n"
    :dismiss => "dismiss longestname2\n"
    :swap | :crank | :preview => "{@name} 1\n"
    else => "{@name}\n"
  }
}

test "no burst of lines can fill my outbox, however many connections send it" (
  is_playing: Bool,
  noises: [Noise; 4],
) {
  with_server(() => {
    rejoin = rejoin_line(send("ann", "join attic longestname1\n"))
    _ = send("bo", "join attic bo\n{if is_playing { "start\n" } else { "" }}")
    for i in 0..50 {
      lines = noises.map(noise => noise.line("longername{i}", rejoin)).join("")
      _ = write_bytes("p{i}", "{lines.repeat(24)}quit\n", 0s)
    }

    news = write_bytes("bo", "", 1s)
    expect news.bytes().size < max_outbox_size and not news.is_closed()
  })
}

// ## The show

fn play_to_the_end() {
  _ = start_game()
  expect send("ann", "show\n") == "! The show comes at the end of a game.\n"
  crank_turns(20)
  expect receive("ann").ends_with("the show begins. Press Enter to stop it.\n")
}

test "the show plays by itself after the last turn, and one viewer can stop or replay it" {
  with_server(() => {
    play_to_the_end()
    wait(4s)
    expect receive("bo").count("Scene ") == 1
    expect send("bo", "\n") == "The show stops.\n"

    wait(1m)
    whole = receive("ann")
    expect whole.count("Scene ") == 21 and whole.contains("~ The End ~")
    expect receive("bo") == ""

    _ = send("bo", "show\n")
    wait(1m)
    expect receive("bo") == whole
  })
}

test "a show ends with the scores, and names all who share the win" {
  with_deal([1, 2, 3, 4], () => {
    names = ["ann", "bo", "cy"]
    _ = start_game(names)
    crank_turns(24, names)
    wait(1m)
    for name in names {
      seen = receive(name)
      expect seen.count("Scene ") == 25
      expect seen.ends_with("""

        ~ The End ~
        Scores: ann 0, bo 0, cy 0
        ann and bo and cy share the win!
        Type show to watch it again, or start for a new game.

        """)
    }
  })
}

// The pictures in some text, without their top edges.
fn windows_in(text: Str) -> List<Text> {
  text.split_text("=.\n").list()[1..].map(part => "{part.cut_text("='\n").0}")
}

test "the whole show has the windows that we saw as we played" {
  with_server(() => {
    var table = start_game().screens["ann"], position = 0
    var seen = Map.of_pairs([(position, windows_in(table)[0])])
    for turn in 0..20 {
      (mover, notches) = (["ann", "bo"][turn % 2], [3, 1, 2][turn % 3])
      tray = (table.cut_text("Tray: ").1 else panic("there's a tray")).lines()[0].split(',').list()
      _ = send(mover, "paint {tray[0]} far 1\npaint {tray[1]} near 1\n")
      table = send(mover, "crank {notches}\n")
      position += notches
      seen[position] = windows_in(table)[0]
    }

    wait(3m)
    for viewer in ["ann", "bo"] {
      scenes = windows_in(receive(viewer).cut_text("Scene 1 ").1 else panic("the show has begun"))
      expect scenes.size == position + 1
      for stop, window in seen { expect scenes[stop] == window }
    }
  })
}

test "the show goes on as people come and go, and a replay ends when a new game starts" {
  with_server(() => {
    play_to_the_end()
    close("bo")
    _ = send("cy", "join attic cy\n")
    wait(5s)
    seen = receive("ann")
    expect seen.contains("cy joins. In attic: ann, cy.") and seen.contains("Scene 1 of 21")

    expect send("cy", "start\n") == "! ann is still watching the show.\n"
    _ = send("ann", "show\n")
    _ = send("cy", "start\n")
    wait(1m)
    expect receive("ann").ends_with("then crank 1, 2 or 3.\n")
  })
}

test "a rival who starts a new game at once can't take the show from me" {
  with_server(() => {
    play_to_the_end()
    _ = send("bo", "start\n")
    wait(1m)
    expect receive("ann").count("Scene ") == 21
  })
}

test "a new game can start however the last viewer's show ends" {
  with_server(() => {
    rejoin = start_game().rejoins["ann"]
    crank_turns(20)
    _ = send("cy", "join attic cy\n")
    expect send("bo", "start\n").ends_with("! ann is still watching the show.\n")
    match each(0..5) {
      0 => wait(1m)
      1 => close("ann")
      2 => _ = send("ann", "\n")
      3 => _ = send("ann", "leave\njoin attic ann\n")
      else => _ = send("phone", rejoin)
    }

    expect send("bo", "start\n").contains("bo starts the game.")
  })
}

test "a stray line gets its usual answer, and doesn't cost me the show" {
  with_server(() => {
    play_to_the_end()
    expect send("ann", "preview 1\n") == "! No game is being played. Type start to begin one.\n"
    expect send("ann", "previwe\n") == "! That isn't a command. Type help for the list.\n"
    expect send("bo", "\n") == "The show stops.\n"
    expect send("bo", "start\n") == "! ann is still watching the show.\n"
    wait(1m)
    seen = receive("ann")
    expect seen.count("Scene ") == 21 and seen.contains("~ The End ~")
    expect send("bo", "start\n").starts_with("bo starts the game.\n")
  })
}

test "an empty line, start, show, leave or quit stops my show or replay, once it's finished" {
  with_server(() => {
    play_to_the_end()
    _ = send("bo", "\n")
    if each(true, false) { _ = send("ann", "show\n") }
    (line, answer) = each(
      ("", ""),
      (" \r", ""),
      ("start", "ann starts the game.\n"),
      ("show", "The lamp is lit"),
      ("leave", "You leave the room.\n"),
      ("QUIT", "Goodbye.\n"),
    )
    expect send("ann", line) == ""
    expect read_until("ann", "Scene 3 ").count("Scene ") == 3
    expect send("ann", "\n").starts_with("The show stops.\n{answer}")
    wait(1m)
    expect receive("ann").count("Scene ") == if line == "show" { 21 } else { 0 }
  })
}

test "half a line, and then 50 lines a second, leave my show whole and on time" {
  with_server(() => {
    rejoin = start_game().rejoins["ann"]
    crank_turns(19)
    ann = dial()
    _ = send_until(ann, "{rejoin}lo", Clock.monotonic() + 1s)
    cranked = Clock.monotonic()
    _ = send("bo", "crank 1\n")
    var seen = send_until(ann, "", cranked + 6500ms)
    expect seen.count("Scene ") == 3
    expect send_until(ann, "ok\n", cranked + 6600ms) == "In attic: ann, bo.\n"
    while Clock.monotonic() < cranked + 26s {
      seen.add(send_until(ann, "look\n", Clock.monotonic() + 20ms))
    }

    whole = receive("bo")
    expect whole.count("Scene ") == 21 and whole.contains("~ The End ~")
    expect seen.replace("In attic: ann, bo.\n", "").ends_with(whole)
  })
}

type Pause = Int where 0 <= it <= 6
data Heckle { is_stranger: Bool, noise: Noise, pause: Pause }

test "if I just watch, I get the whole show, whatever the others do" (heckles: [Heckle; 6]) {
  with_server(() => {
    rejoin = start_game().rejoins["ann"]
    crank_turns(20)
    for heckle in heckles {
      name = if heckle.is_stranger { "cy" } else { "ann" }
      _ = send(name, heckle.noise.line(name, rejoin))
      wait(1s * heckle.pause)
    }

    wait(1m)
    titles = List.filled_by(21, index => "Scene {index + 1} of 21").join("\n")
    seen = receive("bo")
    headings = seen.lines().filter(line => line.starts_with("Scene ") or line.starts_with("~ "))
    expect headings.join("\n") == "{titles}\n~ The End ~"
  })
}

// Every command that doesn't ask to stop the show, and lines that nearly do.
const remarks: List<Text> = [
  "help\n",
  "rules\n",
  "rooms\n",
  "join barn ann\n",
  "rejoin attic 0\n",
  "bot rex easy\n",
  "dismiss rex\n",
  "look\n",
  "hint\n",
  "preview 1\n",
  "skip\n",
  "paint tree near 2\n",
  "swap 1\n",
  "crank 1\n",
  "start now\n",
  "shows\n",
  "lo\nlo",
]

// One more than those, for the sender's own rejoin line.
type Remark = Int where 0 <= it <= remarks.size
type Repeats = Int where 0 <= it <= 50

test "whatever else I send, and however fast, each scene comes whole and just when it's due" (
  is_replay: Bool,
  chatter: [(Remark, Repeats); 22],
) {
  with_server(() => {
    rejoin = start_game().rejoins["bo"]
    crank_turns(19)
    bo = dial()
    began = Clock.monotonic()
    _ = send_until(bo, "{rejoin}crank 1\n{if is_replay { "show\n" } else { "" }}", began + 10ms)

    var scenes = List<Text>()
    for index, (remark, repeats) in chatter {
      // The simulated network takes up to 1 ms each way.
      due = began + 4s + 1s * index
      answers = send_until(bo, (remarks.get(remark) else rejoin).repeat(repeats), due - 1ms)
      expect not answers.contains("\nScene ") and not answers.contains("The show stops.")
      heard = send_until(bo, "", due + 3ms)
      expect heard.contains(
        if index < 21 { "\nScene {index + 1} of 21\n" } else { "\n~ The End ~\n" }
      )
      scenes.extend(windows_in(heard))
    }

    expect scenes
      == windows_in(receive("ann").cut_text("Scene 1 ").1 else panic("the show has begun"))
  })
}
