// Joining, leaving and listing rooms.
import server/scenarios { close }
import ./clients { receive, send, send_at_once, with_server }

with scenarios

test "a room hears who comes and goes, and is gone once it's empty" {
  with_server(() => {
    expect send("ann", "join attic ann\n").ends_with("ann joins. In attic: ann.\n")
    _ = send("bo", "join attic bo\n")
    _ = send("cy", "join barn cy\n")
    expect receive("ann") == "bo joins. In attic: ann, bo.\nType start when everyone is here.\n"
    expect send("cy", "rooms\n") == "In attic: ann, bo.\nIn barn: cy.\n"

    close("bo")
    expect receive("ann") == "bo leaves. In attic: ann.\n"
    expect send("ann", "leave\nrooms\n") == "You leave the room.\nIn barn: cy.\n"
  })
}

test "a refused line is explained, and leaves the visitor where they were" {
  with_server(() => {
    _ = send("ann", "join attic ann\n")
    _ = receive("bo")
    expect send("ann", "join barn ann\n") == "! First leave the room that you're in.\n"
    expect send("bo", "jion\n") == "! That isn't a command. Type help for the list.\n"
    expect send("bo", "join attic ANN\n") == "! Someone in that room has that name.\n"
    expect send("bo", "leave\n") == "! First sit down, with: join ROOM NAME\n"
    expect send("bo", "rooms\n") == "In attic: ann.\n"
  })
}

test "a name is refused whichever seat has it" {
  with_server(() => {
    names = ["ann", "bo", "cy", "di"]
    _ = receive("eve")
    for seat, name in names {
      _ = send(name, "join attic {name}\n")
      for taken in names[..seat + 1] {
        expect send("eve", "join attic {taken}\n") == "! Someone in that room has that name.\n"
      }
    }
  })
}

test "when six join at once, five get a seat" {
  with_server(() => {
    replies = send_at_once(List.filled_by(6, i => ("p{i}", "join attic p{i}\n")))
    expect replies.count(reply => reply.ends_with("! That room has no free seat.\n")) == 1
    expect replies.count(reply => reply.contains(" joins. ")) == 5
    expect send("ann", "rooms\n").contains("No room has a free seat.")
  })
}

test "a full room is offered again once a seat is free" {
  with_server(() => {
    for name in ["ann", "bo", "cy", "di", "ed"] { _ = send(name, "join attic {name}\n") }
    expect send("ed", "rooms\n").starts_with("No room has a free seat.")
    _ = send("ed", "leave\n")
    expect send("ed", "rooms\n") == "In attic: ann, bo, cy, di.\n"
  })
}

test "a long list of rooms is cut short" {
  with_server(() => {
    for i in 10..32 { _ = send("p{i}", "join room{i} ann\n") }
    expect send("p10", "rooms\n").ends_with("In room29: ann.\nAnd 2 more.\n")
    expect not send("bo", "join attic bo\nrooms\n").contains("\nIn attic")
  })
}

test "the list has the 20 rooms that have had a free seat the longest" {
  with_server(() => {
    for i in 10..=30 { _ = send("p{i}", "join r{i} ann\n") }
    expect send("p30", "rooms\n") == "{roll_calls(10, 29)}And 1 more.\n"
    _ = send("p10", "bot rex easy\n")
    r10 = "In r10: ann, rex (easy bot).\n"
    expect send("p30", "rooms\n") == "{r10}{roll_calls(11, 29)}And 1 more.\n"
    _ = send("p11", "bot b1 easy\nbot b2 easy\nbot b3 easy\nbot b4 easy\ndismiss b2\n")
    expect send("p30", "rooms\n") == "{r10}{roll_calls(12, 30)}And 1 more.\n"
  })
}

fn roll_calls(first: Int, last: Int) -> Text {
  List.filled_by(last - first + 1, index => "In r{first + index}: ann.\n").join("")
}
