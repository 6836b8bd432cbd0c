// One room: who sits in it, and what each of them is told when something happens there.
import ./game { max_players }
import ./outbox { Notice, VisitorId }
import ./protocol { Name, Refusal }

data Seat { name: Name, visitor: VisitorId }

pub type Room { name: Name, seats: List<Seat> = [] }

pub fn Room.new(name: Name) -> Room { Room { name } }

pub fn Room.is_empty(self) -> Bool { @seats.is_empty() }
pub fn Room.has_free_seat(self) -> Bool { @seats.size < max_players }

pub fn Room.roll_call(self) -> Text { "In {@name}: {@seats.map(seat => seat.name).join(", ")}.\n" }

pub fn Room.join(edit self, visitor: VisitorId, name: Name) -> List<Notice> {
  if not @has_free_seat() { fail Refusal { reason: "That room has no free seat." } }
  if @seats.any(seat => seat.name == name) {
    fail Refusal { reason: "Someone in that room has that name." }
  }

  @seats.push(Seat { name, visitor })
  @tell_each(_ => "{name} joins. {@roll_call()}")
}

pub fn Room.leave(edit self, visitor: VisitorId) -> List<Notice> {
  name = @seats.remove(@seat_of(visitor)).name
  @tell_each(_ => "{name} leaves. {@roll_call()}")
}

fn Room.seat_of(self, visitor: VisitorId) -> Size {
  @seats.find_where(seat => seat.visitor == visitor) else panic("a visitor's room has their seat")
}

// Words a notice for each seat.
fn Room.tell_each(self, text_for: fn(Size) -> Text) -> List<Notice> {
  var notices = List<Notice>()
  for index, seat in @seats {
    notices.push(Notice { to: seat.visitor, text: text_for(index) })
  }

  notices
}
