// One place at a room's table, and who holds it.
import ./bot { Level }
import ./outbox { VisitorId }
import ./pacing { AllowanceId }
import ./protocol { Name }

// How a player goes. `quit` and a dropped line look the same from here.
pub type Exit = typed_leave | disconnected

// Whoever knows a person's key can take their seat.
pub type Holder = person(key: Text) | bot(Level)

// During a game, a seat is kept for a person who is away, and has no visitor. A bot's never has
// one.
pub data Seat {
  name: Name,
  holder: Holder,
  visitor: VisitorId?,
  allowance: AllowanceId,  // What it spends each time that it's taken.
  last_exit: Exit? = none,
  // The show that ended their game is still playing. A replay doesn't count.
  is_watching: Bool = false,
}

pub fn Seat.is_bot(self) -> Bool { @holder is :bot(_) }
pub fn Seat.is_away(self) -> Bool { @visitor is none and not @is_bot() }

pub fn Seat.key(self) -> Text? {
  if @holder is :person(key) { key } else { none }
}

pub fn Seat.title(self) -> Text {
  if @holder is :bot(level) { "{@name} ({level.name} bot)" } else { @name }
}
