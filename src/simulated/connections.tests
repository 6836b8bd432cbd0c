// A connection's greeting, its lines and its end.
import server/scenarios { checkpoint, send_sigterm, wait, write_bytes }
import ./clients { receive, send, start_game, with_server }

with scenarios

test "a visitor is greeted, and can quit with either line ending" {
  with_server(() => {
    expect receive("ann").starts_with("Welcome to The Cranked Landscape.\n")
    reply = write_bytes("ann", each("quit\n", "quit\r\n"), 1s)
    expect reply.bytes() == "Goodbye.\n"
    expect reply.is_closed()
  })
}

test "a shutdown tells an idle visitor, and doesn't wait for them" {
  with_server(() => {
    _ = send("ann", each("", "lo", "\n", "\nlo"))
    since = checkpoint()
    send_sigterm()
    expect since.exit_codes() == [0]
    expect receive("ann") == "! The server is shutting down.\n"
  })
}

test "a line that's badly formed gets its usage, even outside a room, and the connection stays open" {
  with_server(() => {
    bad_name = "A name is 1 to 12 letters (a to z) or digits."
    _ = receive("ann")
    for (line, reason) in [
      ("join attic", "Give a room and your name, as in: join attic ann"),
      ("rejoin attic", "Give the room, and the key that you got when you joined."),
      ("paint cow far 1", "Give a tile, a layer and a panel, as in: paint tree near 2"),
      ("swap 4", "Give the number of one of your wishes, as in: swap 2"),
      ("crank -1", "The scroll only winds forward: crank 1, 2 or 3."),
      ("join attic abcdefghijklm", bad_name),
      ("bot abcdefghijklm easy", bad_name),
      ("dismiss r*x", bad_name),
    ] {
      expect send("ann", "{line}\n") == "! {reason}\n"
    }

    expect send("ann", "quit\n") == "Goodbye.\n"
  })
}

test "a player who stops reading holds up nobody, and is soon away" {
  with_server(() => {
    _ = start_game()
    _ = write_bytes("bo", "look\n".repeat(200), 0s)
    expect send("ann", "crank 1\n").ends_with("It's bo's turn.\n")
    wait(2m)
    expect receive("ann").starts_with("bo is away.")
  })
}

test "a player who is cut off for a long line is away" {
  with_server(() => {
    _ = start_game()
    expect send("ann", "{" ".repeat(252)}look\n").contains("Your turn")
    expect send("ann", "{" ".repeat(253)}look\n") == "! That line is too long.\n"
    expect receive("bo").starts_with("ann is away.")
  })
}

test "an unfinished line is cut off once it has no room for a CR and LF" {
  with_server(() => {
    _ = send("ann", each("", "\n"))
    expect send("ann", "{" ".repeat(252)}quit") == ""
    if each(true, false) {
      expect send("ann", "\r") == ""
      expect send("ann", "\n") == "Goodbye.\n"
    } else {
      expect send("ann", each("  ", "\r ")) == "! That line is too long.\n"
    }
  })
}

test "a web page's request is hung up on before any of its lines is run" {
  with_server(() => {
    _ = receive("page")
    reply = write_bytes("page", "POST / HTTP/1.1\r\nHost: x\r\n\r\njoin attic eve\n", 1s)
    expect reply.bytes() == "" and reply.is_closed()
  })
}
