// When silence cuts a player off.
import server/scenarios { wait, write_bytes }
import ./clients {
  crank_turns, receive, receive_at, send, start_game, too_soon, wait_until, with_server,
}

with scenarios

const silent_too_long = "! You were silent for too long.\n"

test "a player who goes silent is away after half an hour" {
  with_server(() => {
    _ = start_game()
    wait(20m)
    _ = send("bo", "\n")
    wait(11m)
    expect receive("ann") == silent_too_long
    expect receive("bo").starts_with("ann is away.")
  })
}

test "my half hour of silence starts again with a game, but not with a newcomer" {
  with_server(() => {
    joined = Clock.monotonic()
    _ = send("ann", "join attic ann\n")
    wait_until(joined + 29m + 50s)
    is_started = each(true, false)
    _ = send("bo", "join attic bo\n{if is_started { "start\n" } else { "" }}")
    _ = receive("ann")
    if is_started {
      wait_until(joined + 30m + 10s)
      expect send("bo", "skip\n") == too_soon("ann", "280 seconds")
      for minute in 31..60 {
        wait_until(joined + 1m * minute)
        _ = send("bo", "look\n")
      }
    }

    expect receive_at("ann", joined + if is_started { 59m + 50s } else { 30m }) == silent_too_long
  })
}

test "waiting quietly through four slow turns doesn't cost me mine" {
  with_server(() => {
    names = ["ann", "bo", "cy", "di", "ed"]
    began = start_game(names).began
    _ = send("ann", "crank 1\n")
    for seat in 1..4 {
      wait_until(began + 8m * seat)
      _ = send(names[seat], "crank 1\n")
    }

    wait_until(began + 32m)
    expect send("ed", "crank 1\n").ends_with("It's ann's turn.\n")
    expect send("bo", "skip\n").ends_with(too_soon("ann", "300 seconds"))
    expect send("ann", "crank 1\n").ends_with("It's bo's turn.\n")
    for name in names { expect not receive(name).contains(" is away") }
  })
}

type Happening =
  | my_line
  | my_half_line
  | rivals_look
  | rivals_swap
  | rivals_return
  | rivals_start
  | end_of_turn
  | strangers_visit

// In sevens of minutes, so that any turn can be skipped, and nothing happens just as time is up.
type Gap = Int where 1 <= it <= 4

test "I'm cut off just 30 minutes after my last input, or the start of the last turn if that's later" (
  is_nearly_over: Bool,
  happenings: [(Gap, Happening); 8],
) {
  with_server(() => {
    rejoin = start_game().rejoins["bo"]
    var turns = if is_nearly_over { 18 } else { 0 }
    crank_turns(turns)
    var time = Clock.monotonic(), deadline = time + 30m
    _ = send("ann", "look\n")

    for index, (gap, happening) in happenings {
      time += 7m * gap
      if time > deadline { break }
      wait_until(time - 1m)
      expect not receive("ann").contains(silent_too_long)
      wait_until(time)
      is_playing = turns < 20
      (sender, text) = match happening {
        :my_line => ("ann", "look\n")
        :my_half_line => ("ann", " ")
        :rivals_look => ("bo", "look\n")
        :rivals_swap => ("bo", "swap 1\n")
        :rivals_return => ("bo", if is_playing { "leave\n{rejoin}" } else { "\n" })
        :rivals_start => ("bo", "start\n")
        :end_of_turn => ("bo", ["skip\n", "crank 1\n"][turns % 2])
        :strangers_visit => ("cy{index}", "join attic cy\nquit\n")
      }

      _ = send(sender, text)
      if happening is :rivals_start and not is_playing { (turns, deadline) = (0, time + 30m) }
      if happening is :end_of_turn and is_playing {
        turns += 1
        if turns < 20 { deadline = time + 30m }
      }

      if sender == "ann" { deadline = time + 30m }
      _ = send("bo", "look\n")
    }

    wait_until(deadline - 1m)
    expect not receive("ann").contains(silent_too_long)
    expect receive_at("ann", deadline) == silent_too_long
  })
}

test "each piece of a line starts my half hour again, even outside any room" {
  with_server(() => {
    _ = send("ann", each("l", "rooms\nl"))
    wait(20m)
    typed = Clock.monotonic()
    _ = write_bytes("ann", "o", 0s)
    expect receive_at("ann", typed + 30m) == silent_too_long
  })
}

test "a bot's turn, and the one after it, start my half hour again" {
  with_server(() => {
    began = Clock.monotonic()
    _ = send("ann", "join attic ann\nbot rex easy\nbot max easy\nstart\ncrank 1\n")
    wait(1m)
    _ = receive("ann")
    expect receive_at("ann", began + 30m + 4s) == silent_too_long
  })
}

test "if my half hour runs out during the show, I'm cut off only once it has ended" {
  with_server(() => {
    _ = start_game()
    crank_turns(18)
    began = Clock.monotonic()
    _ = send("ann", "crank 1\n")
    wait(20m)
    _ = send("bo", "look\n")
    wait_until(began + 29m + 50s)
    _ = send("bo", "crank 1\n")
    wait(1m)
    seen = receive("ann")
    expect seen.count("Scene ") == 21 and seen.ends_with("for a new game.\n{silent_too_long}")
  })
}
