// Games with bots, on the real main with a simulated network and clock.
import tasks
import server/scenarios { close, wait, write_bytes }
import ./clients { receive, send, with_server }
import ./fixtures { word_after }
import ./outbox { max_outbox_size }

with scenarios

// Seats ann alone in the attic, and returns the line that gets her seat back.
fn sit_down() -> Text {
  "rejoin attic {word_after(send("ann", "join attic ann\n"), "rejoin attic ")}\n"
}

// ## Seats

test "a bot is seated and dismissed as a person joins and leaves" {
  with_server(() => {
    _ = sit_down()
    expect send("ann", "start\n")
      == "! A game needs at least 2 players. Add one with: bot rex easy\n"
    expect send("ann", "bot rex hard\n")
      == "rex joins. In attic: ann, rex (hard bot).\nType start when everyone is here.\n"
    for line in ["rooms\n", "look\n"] {
      expect send("ann", line) == "In attic: ann, rex (hard bot).\n"
    }

    _ = receive("cy")
    expect send("ann", "bot ann easy\n") == "! Someone in that room has that name.\n"
    expect send("cy", "join attic rex\n") == "! Someone in that room has that name.\n"
    for line in ["bot\n", "bot max\n", "bot max wise\n", "bot max easy now\n"] {
      expect send("ann", line) == "! Give a name and a level, as in: bot rex easy\n"
    }

    for line in ["dismiss ann\n", "dismiss max\n"] {
      expect send("ann", line) == "! No bot here has that name.\n"
    }

    expect send("ann", "dismiss\n") == "! Give a bot's name, as in: dismiss rex\n"
    expect send("ann", "dismiss rex\n") == "rex leaves. In attic: ann.\n"
    for line in ["bot rex easy\n", "dismiss rex\n"] {
      expect send("cy", line) == "! First sit down, with: join ROOM NAME\n"
    }
  })
}

test "bots can fill a room, but don't keep it once the last person has gone" {
  with_server(() => {
    _ = sit_down()
    _ = send("ann", "bot b1 easy\nbot b2 easy\nbot b3 hard\nbot b4 hard\n")
    expect send("ann", "bot b5 easy\n") == "! That room has no free seat.\n"
    expect send("ann", "rooms\n").starts_with("No room has a free seat.")
    _ = send("ann", "dismiss b2\n")
    expect send("ann", "rooms\n") == "In attic: ann, b1 (easy bot), b3 (hard bot), b4 (hard bot).\n"

    if each(true, false) { close("ann") } else { _ = send("ann", "leave\n") }
    expect send("cy", "join attic cy\n").ends_with("\ncy joins. In attic: cy.\n")
  })
}

test "when two bots and a person want the last seat at once, one gets it" {
  with_server(() => {
    _ = sit_down()
    _ = send("bo", "join attic bo\nbot b1 easy\nbot b2 easy\n")
    lines: List<(Text, Text)> = [
      ("ann", "bot rex easy\n"),
      ("bo", "bot max hard\n"),
      ("cy", "join attic cy\n"),
    ]
    replies = simulate(only: [], () => tasks.map(lines, ((name, line)) => send(name, line)))
    expect replies.count(reply => reply.contains("! That room has no free seat.\n")) == 2
  })
}

test "bots are paced as joins are, so a flood of them in every seat can't fill my outbox" {
  with_server(() => {
    _ = send(
      "ann",
      "join longestroom1 longestname1\nbot longestbot01 hard\nbot longestbot02 hard\n",
    )

    // The flood uses up the last seat's allowance, and then frees the seat before it.
    churn = "bot longestbot03 hard\ndismiss longestbot03\n".repeat(48)
    for kept in reverse 0..3 {
      for i in 0..5 {
        free = if i == 4 { "dismiss longestbot0{kept}\n" } else { "" }
        join = "join longestroom1 longername{kept}{i}\n"
        _ = write_bytes("p{kept}{i}", "{join}{churn}{free}leave\n", 0s)
      }
    }

    news = write_bytes("ann", "", 1s)
    expect news.bytes().size < max_outbox_size and not news.is_closed()
    expect receive("p04").contains("! That seat is changing hands too fast.")
  })
}
