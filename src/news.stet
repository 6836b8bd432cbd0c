// Words what happens at a table, for each player who is there.
import ./game { Game }
import ./outbox { Notice }
import ./play { Play }
import ./protocol { Name }
import ./screen
import ./seat { Seat }
import ./show

// Words a notice for each player who is here.
pub fn tell_each(seats: [Seat], text_for: fn(Size) -> Text) -> List<Notice> {
  claim result.size == taken(seats).size
  claim every at, reader in taken(seats) {
    is_for(result[at], seats[reader]) and result[at].text == text_for(reader)
  }

  var notices = List<Notice>()
  for index, seat in seats {
    invariant notices.size == taken(seats[..index]).size
    invariant every at, told in taken(seats[..index]) {
      is_for(notices[at], seats[told]) and notices[at].text == text_for(told)
    }

    if seat.visitor is some(to) { notices.push(Notice { to, text: text_for(index) }) }
  }

  notices
}

// Tells everyone of a move that has been made, and cues the show if it was the last.
pub fn announce(seats: [Seat], game: Game, play: Play) -> List<Notice> {
  notices = tell_each(seats, reader => report(seats, game, play, reader))
  if game.is_over() { notices.map(notice => Notice { ..notice, cue: :play_show }) } else { notices }
}

pub fn report(seats: [Seat], game: Game, play: Play, reader: Size) -> Text {
  line = headline(seats, play)
  match play.move {
    :crank(_) if game.is_over() => "\n{line}{screen.table_for(game, reader)}{show.overture}"
    :crank(_) => "\n{line}{table_and_prompt(seats, game, reader)}"
    _ if reader != play.mover => line
    :paint(_, _, _) => line + screen.workbench(game) + screen.prompt(game, reader)
    :swap(_) => line + screen.hand(game.players[reader]) + screen.prompt(game, reader)
  }
}

fn headline(seats: [Seat], play: Play) -> Text {
  name = seats[play.mover].name
  if play.skipper is some(skipper) { return "{seats[skipper].name} cranks 1 notch for {name}.\n" }
  match play.move {
    :paint(scenery, layer, ahead) => "{name} paints {scenery.name} on {layer.name} {ahead}.\n"
    :swap(_) => "{name} swaps a wish.\n"
    :crank(notches) => "{name} cranks {notches.with_noun("notch", "notches")}.\n"
  }
}

pub fn table_and_prompt(seats: [Seat], game: Game, reader: Size) -> Text {
  screen.table_for(game, reader) + prompt_and_reminder(seats, game, reader)
}

pub fn prompt_and_reminder(seats: [Seat], game: Game, reader: Size) -> Text {
  next = seats[game.seat_on_turn()]
  reminder = if next.is_away() { away_notice(next.name) } else { "" }
  screen.prompt(game, reader) + reminder
}

pub fn away_notice(name: Name) -> Text {
  "{name} is away. When it's their turn, you can wait or type skip.\n"
}

// ## For claims

// The indexes of the seats whose players are here.
pub spec fn taken(seats: [Seat]) -> [Int] {
  claim every index in result { 0 <= index < seats.size }

  last = seats.last() else return []
  taken(seats[..seats.size - 1]) + if last.visitor is none { [] } else { [seats.size - 1] }
}

pub spec fn is_for(notice: Notice, seat: Seat) -> Bool {
  seat.visitor == notice.to and notice.cue is :carry_on
}
