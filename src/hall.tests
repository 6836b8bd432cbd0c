import ./fixtures { word_after }
import ./outbox { max_outbox_size }
import ./protocol { RoomCommand }

type Guest = Int where 0 <= it < 4

type Step =
  | join(is_attic: Bool)
  | rejoin(key_of: Guest)
  | leave
  | reconnect
  | hurry
  | ask(RoomCommand)

// Runs a command as a connection would, and returns what its sender is told.
fn Hall.attempt(edit self, id: VisitorId, command: Command) -> Text {
  var draft = copy self, tx = Tx.for_test()
  draft.run(edit tx, id, command) catch _ { return "" }
  self = draft
  @take_mail(id).text
}

test "whatever visitors do, nothing is left once they've all gone" (steps: List<(Guest, Step)>) {
  var hall = Hall {}, tx = Tx.for_test()
  var ids = List.filled_by(4, _ => hall.arrive()), rejoins = List.filled(4, Command.nothing)
  opening: List<(Guest, Step)> = [(0, :join(true)), (1, :join(true)), (0, :ask(:start))]
  for (guest, step) in opening + steps {
    id = ids[guest]
    match step {
      :join(is_attic) => {
        room: Name = if is_attic { "attic" } else { "barn" }
        reply = hall.attempt(id, protocol.parse("join {room} p{guest}"))

        // There's no key for a visitor who was refused, or who is being hung up on.
        if reply.contains("rejoin {room} ") {
          rejoins[guest] = :rejoin(room, word_after(reply, "rejoin {room} "))
        }
      }
      :rejoin(owner) => _ = hall.attempt(id, rejoins[owner])
      :leave => _ = hall.attempt(id, :leave)
      :reconnect => {
        hall.depart(edit tx, id)
        ids[guest] = hall.arrive()
      }
      :hurry => for turn in 0..20 {
        _ = hall.attempt(ids[turn % 4], :in_room(:move(:crank(1))))
        _ = hall.attempt(id, :in_room(:skip))
      }
      :ask(command) => _ = hall.attempt(id, :in_room(command))
    }
  }

  for id in ids { hall.depart(edit tx, id) }
  expect hall.rooms.is_empty() and hall.visitors.is_empty()
}

test "a visitor who falls too far behind is told so, and gets nothing more" {
  var hall = Hall {}, tx = Tx.for_test()
  id = hall.arrive()
  backlog = "x".repeat(max_outbox_size)
  hall.deliver(edit tx, [Notice { to: id, text: backlog }])
  for _ in 0..2 {
    hall.deliver(edit tx, [Notice { to: id, text: "more", cue: :play_show }])
  }

  expect hall.take_mail(id)
    == Outbox { text: "{backlog}! You fell too far behind.\n", cue: :hang_up }
}
