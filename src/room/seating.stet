// Taking a seat and giving it up, and how long a room is kept once it's empty.
part of room

// How long an empty game waits for one of its players.
const keep_time = 30m

// Bots aren't company.
pub fn Room.is_empty(self) -> Bool { @seats.all(seat => seat.visitor is none) }

pub fn Room.has_free_seat(self) -> Bool { @game is none and @seats.size < max_players }

// Nobody is here, and nobody is being waited for.
pub fn Room.is_abandoned(self, now: MonotonicTime) -> Bool {
  // A room is kept while anyone is in it, and for 30 minutes more if a person was cut off mid-game.
  claim result
    != (@visitors().any(visitor => visitor is not none)
      or (@game is not none
        and @seats.any(seat => seat.holder is :person(_) and seat.last_exit != :typed_leave)
        and now - @last_departure < 30m))

  have_all_left = @seats.all(seat => seat.is_bot() or seat.last_exit == :typed_leave)
  @is_empty() and (@game is none or have_all_left or now - @last_departure >= keep_time)
}

pub fn Room.roll_call(self) -> Text {
  "In {@name}: {@seats.map(seat => seat.title()).join(", ")}.\n"
}

pub fn Room.join(edit self, visitor: VisitorId, name: Name, now: MonotonicTime) -> List<Notice> {
  // It only ever adds a seat, and never during a game.
  claim if succeeds {
    @game is none and @visitors() == (old self).visitors() + [visitor]
  }

  // The new seat's key is 16 fresh random bytes, so nothing else can give it away.
  claim if succeeds {
    last Random.bytes(16) returned bytes and @seats[@seats.size - 1].key() == codec.hex(bytes)
  }

  claim (old @seats).is_prefix_of(@seats)
  claim if fails { identical(self, old self) }

  key = codec.hex(Random.bytes(16))
  [Notice { to: visitor, text: "To come back mid-game: rejoin {@name} {key}\n" }]
    + @add_seat(name, :person(key), visitor, now)
}

fn Room.add_seat(
  edit self,
  name: Name,
  holder: Holder,
  visitor: VisitorId?,
  now: MonotonicTime,
) -> List<Notice> {
  require holder is :person(_) or visitor is none

  if not @has_free_seat() { fail Refusal { reason: "That room has no free seat." } }
  if @seats.any(seat => seat.name == name) {
    fail Refusal { reason: "Someone in that room has that name." }
  }

  allowance = pacing.first_free(id => @seats.any(seat => seat.allowance == id))
  @allowances.spend(allowance, now)
  @seats.push(Seat { name, holder, visitor, allowance })
  hint = if @seats.size >= min_players { "Type start when everyone is here.\n" } else { "" }
  tell_each(@seats, _ => "{name} joins. {@roll_call()}{hint}")
}

pub fn Room.leave(edit self, visitor: VisitorId, exit: Exit, now: MonotonicTime) -> List<Notice> {
  // Nobody else loses their seat. During a game, the leaver's is kept, and they're away.
  claim every other in old @seats { other.visitor == visitor or @seats.has(other) }
  claim if @game is not none {
    (old self).visitors().find(visitor) is some(own)
      and @visitors() == (old self).visitors().with_item_at(own, none)
  }

  // Between games, it's given up. No other seat changes in either case.
  claim (old self).visitors().find(visitor) is some(own)
    and @seats
      == if @game is none {
        (old @seats)[..own] + (old @seats)[own + 1..]
      } else {
        (old @seats).with_item_at(own, Seat { ..(old @seats)[own], visitor: none, last_exit: exit })
      }

  claim @last_departure == now

  @last_departure = now
  index = @index_of(visitor)
  if @game is none { return @remove_seat(index) }

  @seats[index].visitor = none
  @seats[index].last_exit = exit
  tell_each(@seats, _ => away_notice(@seats[index].name))
}

fn Room.dismiss(edit self, name: Name) -> List<Notice> {
  if @game is not none { fail game_in_play }
  index = @seats.find_where(seat => seat.is_bot() and seat.name == name)
    else fail Refusal { reason: "No bot here has that name." }
  @remove_seat(index)
}

fn Room.remove_seat(edit self, index: Size) -> List<Notice> {
  require @game is none

  name = @seats.remove(index).name
  tell_each(@seats, _ => "{name} leaves. {@roll_call()}")
}

fn Room.index_of(self, visitor: VisitorId) -> Size {
  @seats.find_where(seat => seat.visitor == visitor) else panic("a visitor's room has their seat")
}
