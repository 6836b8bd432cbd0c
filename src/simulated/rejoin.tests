// Coming back with a key, and the empty games that wait for one.
import server/scenarios { close, wait, write_bytes }
import ../fixtures { ending_in, key_in, rejoin_line }
import ./clients {
  crank_turns, receive, send, send_at_once, sit_down, start_game, too_soon, wait_until, with_server,
}

with scenarios

test "a player who was cut off finds the table as they left it" {
  with_server(() => {
    rejoin = start_game().rejoins["ann"]
    _ = send("ann", "swap 1\n")
    before = send("ann", "look\n")
    close("ann")
    expect send("ann", rejoin).ends_with("ann is back.\n{before}")
    expect send("bo", "skip\n").ends_with(too_soon("ann", "300 seconds"))
  })
}

test "my own rejoin line leaves me in my seat, and any other is refused while I'm in it" {
  with_server(() => {
    rejoins = start_game().rejoins
    (ann, bo) = (rejoins["ann"], rejoins["bo"])
    began = Clock.monotonic()
    wait_until(began + 240s)
    table = send("ann", "look\n")
    expect send("ann", ann) == "You're already in that seat.\n{table}"
    expect send("bo", "skip\n") == too_soon("ann", "60 seconds")

    for line in [bo, "rejoin attic 0\n", ann.replace("attic", "barn")] {
      expect send("ann", line) == "! First leave the room that you're in.\n"
    }

    expect receive("bo") == ""
    for name in ["ann", "bo"] {
      expect send(name, "crank 1\n").contains("{name} cranks 1 notch.")
    }
  })
}

test "my own rejoin line, in either case, uses none of my seat's allowance" {
  with_server(() => {
    rejoin = start_game().rejoins["ann"]
    table = send("ann", "look\n")
    expect send("ann", (rejoin + rejoin.upper_ascii()).repeat(15))
      == "You're already in that seat.\n{table}".repeat(30)
    _ = receive("phone")
    close("ann")
    expect send("phone", rejoin.upper_ascii()) == "ann is back.\n{table}"
  })
}

test "help warns that leave can end a game" {
  with_server(() => {
    expect send("ann", "help\n").contains("a game ends for good once every person has typed it")
  })
}

test "a key is 32 hex digits, and is new even for the same name in the same room" {
  with_server(() => {
    keys = [
      key_in(rejoin_line(send("first", "join barn ann\n"))),
      key_in(rejoin_line(send("second", "join loft ann\n"))),
      key_in(rejoin_line(send("first", "leave\njoin barn ann\n"))),
    ]
    expect Set.of(keys).size == 3
    for key in keys {
      expect key.size == 32 and key.bytes.all(digit => digit is '0'..='9' | 'a'..='f')
    }
  })
}

test "a wrong key gets no seat, and closes the connection" {
  with_server(() => {
    rejoin = start_game().rejoins["ann"]
    close("ann")
    _ = receive("eve")
    guess = each(rejoin.replace("attic", "barn"), "{rejoin[..rejoin.size - 2]}\n")
    reply = write_bytes("eve", guess + "look\n", 1s)
    expect reply.bytes() == "! No seat is being kept for that key.\n"
    expect reply.is_closed()
  })
}

test "when several use one key at once, the turn is played once and one keeps the seat" {
  with_server(() => {
    rejoin = start_game().rejoins["ann"]
    crank = "crank 1\n"
    replies = send_at_once([("ann", crank), ("phone", rejoin + crank), ("laptop", rejoin + crank)])

    expect replies.count(reply => reply.ends_with("! You've rejoined from elsewhere.\n")) == 2
    expect receive("bo").count("ann cranks") == 1
  })
}

test "when a player comes back just as they're skipped, their turn is played once" {
  with_server(() => {
    rejoin = start_game().rejoins["ann"]
    close("ann")
    _ = receive("ann")
    replies = send_at_once([("ann", "{rejoin}crank 3\n"), ("bo", "skip\n")])

    heard = replies[1] + receive("bo")
    expect heard.count(" cranks ") == 1
    expect not (heard.cut_text("ann is back.").1 else panic("ann rejoins")).contains("for ann")
    expect send("ann", "look\n").ends_with("Round 1 of 10. It's bo's turn.\n")
  })
}

test "a player who is cut off as the game ends learns who won, and how to see the show" {
  with_server(() => {
    rejoin = start_game().rejoins["ann"]
    crank_turns(19)
    is_before_last_crank = each(true, false)
    if is_before_last_crank { close("ann") }
    ending = ending_in(send("bo", "crank 1\n"))
    if not is_before_last_crank { close("ann") }
    _ = send("bo", "\n")

    _ = receive("ann")
    expect send("ann", rejoin)
      == "That game is over.\n{ending}Type join attic NAME, and then show, to watch it.\n"
    expect receive("bo") == ""
    expect send("ann", "rooms\n") == "In attic: bo.\n"

    _ = send("ann", "join attic ann\nshow\n")
    wait(1m)
    expect receive("ann").count("Scene ") == 21
    expect send("bo", "start\n").contains("bo starts the game.")
    _ = receive("phone")
    reply = write_bytes("phone", rejoin, 1s)
    expect reply.bytes() == "! No seat is being kept for that key.\n"
    expect reply.is_closed()
  })
}

test "a player whose line went dead unnoticed gets their seat back, and learns who won" {
  with_server(() => {
    rejoin = start_game().rejoins["ann"]
    crank_turns(20)
    wait(each(1s, 90s))
    _ = send("bo", "\n")
    _ = receive("phone")
    expect send("phone", rejoin) == """
      ann is back.
      In attic: ann, bo.
      That game is over.
      Scores: ann 0, bo 0
      ann and bo share the win!
      Type show to watch it, or start for a new game.

      """
    expect receive("bo") == "ann is back.\n"
    wait(1m)
    expect receive("phone") == ""
    _ = send("phone", "show\n")
    wait(1m)
    expect receive("phone").count("Scene ") == 21

    newcomers_rejoin = sit_down("cy")
    _ = receive("laptop")
    expect send("laptop", newcomers_rejoin) == "cy is back.\nIn attic: ann, bo, cy.\n"
  })
}

// ## Empty games

test "a game whose players are all cut off waits for them, with a fresh clock" {
  with_server(() => {
    rejoins = start_game().rejoins
    (ann, bo) = (rejoins["ann"], rejoins["bo"])
    _ = send("ann", "swap 1\n")
    before = send("ann", "look\n")
    for name in ["ann", "bo"] { close(name) }
    _ = receive("cy")
    expect send("cy", "rooms\n").starts_with("No room has a free seat.")
    expect send("cy", "join attic cy\n") == "! That room has no free seat.\n"

    wait(29m)
    _ = receive("ann")
    expect send("ann", ann) == "ann is back.\n{before}"
    wait(10s)
    expect send("bo", "{bo}skip\n").ends_with(too_soon("ann", "290 seconds"))
  })
}

test "an empty game is gone after half an hour, or at once if everyone typed leave" {
  with_server(() => {
    rejoin = start_game().rejoins["ann"]
    if each(true, false) {
      for name in ["ann", "bo"] { close(name) }
      wait(31m)
    } else {
      for name in ["ann", "bo"] { _ = send(name, "leave\n") }
    }

    // Either command may be the first to find that it's gone.
    is_key_first = each(true, false)
    if is_key_first {
      expect send("phone", rejoin).ends_with("! No seat is being kept for that key.\n")
    }

    expect send("cy", "join attic cy\n").ends_with("cy joins. In attic: cy.\n")
    expect send("laptop", rejoin).ends_with("! No seat is being kept for that key.\n")
  })
}

test "a game is kept if even one player went some other way than by leave" {
  with_server(() => {
    rejoins = start_game().rejoins
    (ann, bo) = (rejoins["ann"], rejoins["bo"])
    match each(0..4) {
      0 => close("ann")
      1 => _ = send("ann", "quit\n")
      2 => _ = send("ann", "{" ".repeat(300)}\n")
      else => _ = send("ann", "leave\n{ann}quit\n")
    }

    expect send("bo", "leave\n").ends_with("You leave the room.\n")
    expect send("phone", ann).contains("ann is back.\n")
    expect send("bo", bo).starts_with("bo is back.\n")
  })
}

test "when the last player goes just as another returns and a stranger joins, the game stands" {
  with_server(() => {
    rejoins = start_game().rejoins
    (ann, bo) = (rejoins["ann"], rejoins["bo"])
    before = send("ann", "look\n")
    close("ann")
    replies = send_at_once([("bo", "leave\n"), ("ann", ann), ("cy", "join attic cy\n")])

    expect replies[1].contains("ann is back.\n{before}")
    expect replies[2].ends_with("! That room has no free seat.\n")
    expect send("bo", bo).starts_with("bo is back.\n")
  })
}
