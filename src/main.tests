// These tests run the real main on a simulated network and clock.
import tasks
import server/scenarios { checkpoint, close, send_sigterm, write_bytes }

with scenarios

fn with_server(scenario: fn()) {
  scenarios.run(main, settings: ["--listen", "127.0.0.1:8090"], scenario)
}

// Sends text on the named connection, which stays open, and returns what arrives within a second.
fn send(connection: Str, text: Str) -> Text {
  write_bytes(connection, text, 1s).bytes().utf8_lossy()
}

fn receive(connection: Str) -> Text { send(connection, "") }

test "a visitor is greeted, and can quit with either line ending" {
  with_server(() => {
    expect receive("ann").starts_with("Welcome to The Cranked Landscape.\n")
    reply = write_bytes("ann", each("quit\n", "quit\r\n"), 1s)
    expect reply.bytes() == "Goodbye.\n"
    expect reply.is_closed()
  })
}

test "a shutdown tells an idle visitor, and doesn't wait for them" {
  with_server(() => {
    _ = receive("ann")
    since = checkpoint()
    send_sigterm()
    expect since.exit_codes() == [0]
    expect receive("ann") == "! The server is shutting down.\n"
  })
}

// ## Rooms

test "a room hears who comes and goes, and is gone once it's empty" {
  with_server(() => {
    expect send("ann", "join attic ann\n").ends_with("ann joins. In attic: ann.\n")
    _ = send("bo", "join attic bo\n")
    _ = send("cy", "join barn cy\n")
    expect receive("ann") == "bo joins. In attic: ann, bo.\n"
    expect send("cy", "rooms\n") == "In attic: ann, bo.\nIn barn: cy.\n"

    close("bo")
    expect receive("ann") == "bo leaves. In attic: ann.\n"
    expect send("ann", "leave\nrooms\n") == "You leave the room.\nIn barn: cy.\n"
  })
}

test "a refused line is explained, and leaves the visitor where they were" {
  with_server(() => {
    _ = send("ann", "join attic ann\n")
    _ = receive("bo")
    expect send("ann", "join barn ann\n") == "! First leave the room that you're in.\n"
    expect send("bo", "jion\n") == "! That isn't a command. Type help for the list.\n"
    expect send("bo", "join attic ANN\n") == "! Someone in that room has that name.\n"
    expect send("bo", "leave\n") == "! First sit down, with: join ROOM NAME\n"
    expect send("bo", "rooms\n") == "In attic: ann.\n"
  })
}

test "when six join at once, five get a seat" {
  with_server(() => {
    replies = simulate(only: [], () => tasks.map_index(6, i => send("p{i}", "join attic p{i}\n")))
    expect replies.count(reply => reply.ends_with("! That room has no free seat.\n")) == 1
    expect replies.count(reply => reply.contains(" joins. ")) == 5
  })
}

test "a long list of rooms is cut short" {
  with_server(() => {
    for i in 10..32 { _ = send("p{i}", "join room{i} ann\n") }
    expect send("p10", "rooms\n").ends_with("In room29: ann.\nAnd 2 more.\n")
  })
}
