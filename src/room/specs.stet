// The terms that the room's claims are written in. The server never runs any of this. Where a
// function looks like the code that it checks, keep the two apart, or one slip would change both.
part of room

// ## Who is there

// Who is in each seat.
spec fn Room.visitors(self) -> [VisitorId?] { @seats.map(seat => seat.visitor) }

spec fn Room.has_company(self) -> Bool { @visitors().any(visitor => visitor is not none) }

spec fn Room.has_audience(self) -> Bool { @seats.any(seat => seat.is_watching) }

// ## Commands

// Whether a command is to be accepted, or none if that's only tested.
spec fn Room.should_accept(
  self,
  visitor: VisitorId,
  command: RoomCommand,
  now: MonotonicTime,
) -> Bool? {
  match command {
    // Its sender may ask for it, and the game accepts it.
    :move(_) | :skip => @game is some(game)
      and @play_for(visitor, command, now) is some(play)
      and after_play(game, play) is not none
    // No game is started over one that's being played, or over its show.
    :start => @game is none and @seats.size >= min_players and not @has_audience()
    // It's my turn, and all my rivals are bots.
    :hint => @game is some(game)
      and @visitors().find(visitor) == game.seat_on_turn()
      and every index, seat in @seats { index == game.seat_on_turn() or seat.holder is :bot(_) }
    :preview(_) => @game is not none
    :add_bot(_, _) | :dismiss(_) | :look | :show => none
  }
}

// This is the room `before` once it has accepted a command, and sent these notices.
spec fn Room.has_obeyed(
  self,
  before: Room,
  visitor: VisitorId,
  command: RoomCommand,
  now: MonotonicTime,
  notices: [Notice],
) -> Bool {
  match command {
    :move(_) | :skip => @has_played(before, visitor, command, now, notices)
    :start => @seats == before.seats
    :add_bot(name, level) => @has_seated_bot(before, name, level)
    :dismiss(name) => @has_dismissed(before, name)
    :hint => @is_hint_for(visitor, notices)
    :preview(notches) => @is_preview_for(visitor, notches, notices)
    :look | :show => true
  }
}

// A bot is seated last, and never during a game.
spec fn Room.has_seated_bot(self, before: Room, name: Name, level: Level) -> Bool {
  before.game is none
    and @seats.last() is some(added)
    and @seats
      == before.seats
        + [Seat { name, holder: :bot(level), visitor: none, allowance: added.allowance }]
}

// Only a bot is dismissed, and never during a game.
spec fn Room.has_dismissed(self, before: Room, name: Name) -> Bool {
  before.game is none
    and before.seats.find_where(seat => seat.name == name) is some(index)
    and before.seats[index].holder is :bot(_)
    and @seats == before.seats.without(index)
}

// A hint is a hard bot's turn, and only I read it.
spec fn Room.is_hint_for(self, visitor: VisitorId, notices: [Notice]) -> Bool {
  @game is some(game)
    and bot.choose_turn(game, :hard) returns _
    and screen.hint(bot.choose_turn(game, :hard)) returns _
    and notices == [Notice { to: visitor, text: screen.hint(bot.choose_turn(game, :hard)) }]
}

// A preview is for my own seat, and only I read it.
spec fn Room.is_preview_for(self, visitor: VisitorId, notches: Notches, notices: [Notice]) -> Bool {
  @game is some(game)
    and @visitors().find(visitor) is some(own)
    and screen.preview(game, own, notches) returns _
    and prompt_and_reminder(@seats, game, own) returns _
    and notices is [notice]
    and is_for(notice, @seats[own])
    and notice.text == screen.preview(game, own, notches) + prompt_and_reminder(@seats, game, own)
}

// The clock starts with each turn, and the last crank begins none. Only a new game changes whose
// keys will get its result, and only seating a bot uses an allowance.
spec fn Room.has_kept_records(
  self,
  before: Room,
  command: RoomCommand,
  now: MonotonicTime,
) -> Bool {
  begins_turn = command is :start | :skip | :move(:crank(_)) and @game is not none
  keys = if command is :start { @seats.filter_map(seat => seat.key()) } else { before.player_keys }
  @turn_began == (if begins_turn { now } else { before.turn_began })
    and @player_keys == keys
    and (command is :add_bot(_, _) or @allowances == before.allowances)
}

// While I'm at the table and it's my turn, nothing that anyone else sends changes the room, except
// a skip once I've had five minutes.
spec fn Room.has_respected_turn(
  self,
  before: Room,
  visitor: VisitorId,
  command: RoomCommand,
  now: MonotonicTime,
) -> Bool {
  game = before.game else return true
  me = before.seats[game.seat_on_turn()].visitor else return true
  visitor == me or identical(self, before) or (command is :skip and now - before.turn_began >= 5m)
}

// The visitor is waiting for a person who is away, or who has had five minutes. A bot never counts.
spec fn Room.is_held_up(self, visitor: VisitorId, now: MonotonicTime) -> Bool {
  game = @game else return false
  match @seats[game.seat_on_turn()].visitor {
    none => @seats[game.seat_on_turn()].holder is :person(_)
    some(player) => player != visitor and now - @turn_began >= 5m
  }
}

// ## Plays

// The game that's being played, or else the one that's kept for the show.
spec fn Room.latest_game(self) -> Game? { @game else @last_game }

// A visitor may make any move for their own seat, or crank one notch for another person who is
// away or has had five minutes.
spec fn Room.play_for(self, visitor: VisitorId, command: RoomCommand, now: MonotonicTime) -> Play? {
  own = try @visitors().find(visitor)
  on_turn = (try @game).seat_on_turn()
  player = @seats[on_turn].visitor
  is_stalling = player is none or (player != visitor and now - @turn_began >= 5m)
  match command {
    :move(move) => Play { mover: own, move }
    :skip if is_stalling and @seats[on_turn].holder is :person(_) => Play {
      mover: on_turn,
      move: :crank(1),
      skipper: own,
    }
    else => none
  }
}

// The game as a play would leave it, or none if it's refused. It's kept apart from `make_move` so
// that the claims check that too.
fn after_play(game: Game, play: Play) -> Game? {
  var after = copy game
  {
    match play.move {
      :paint(scenery, layer, ahead) => after.paint(play.mover, scenery, layer, ahead)
      :swap(slot) => after.swap_wish(play.mover, slot)
      :crank(notches) => after.crank(play.mover, notches)
    }
  } catch _ {
    return none
  }

  after
}

// Why the game would refuse a play, if it would.
fn refusal_of(game: Game, play: Play) -> Refusal? {
  var after = copy game
  make_move(edit after, play.mover, play.move) catch refusal { return refusal }
  none
}

// To a proof, this is none if `announce` doesn't return.
fn announcement(seats: [Seat], game: Game, play: Play) -> List<Notice>? {
  announce(seats, game, play)
}

// This is the room `before` once a command's play has been made and announced.
spec fn Room.has_played(
  self,
  before: Room,
  visitor: VisitorId,
  command: RoomCommand,
  now: MonotonicTime,
  notices: [Notice],
) -> Bool {
  opaque

  before.game is some(game)
    and before.play_for(visitor, command, now) is some(play)
    and after_play(game, play) is some(after)
    and announce(before.seats, after, play) returns _
    and notices == announce(before.seats, after, play)
    and @has_reached(after, before.seats)
}

// Play has reached this point. If that ends the game, it's kept for the show. The people who are
// here watch it, and only those who are away lose their seats.
spec fn Room.has_reached(self, after: Game, seats: [Seat]) -> Bool {
  if after.is_over() {
    @game is none
      and identical(@last_game, after)
      and @seats
        == seats
          .filter(seat => seat.visitor is not none or seat.holder is :bot(_))
          .map(seat => Seat { ..seat, is_watching: seat.visitor is not none })
  } else {
    identical(@game, after) and @seats == seats
  }
}

// Whoever's turn it is, my preview has the view and the points that I'd get from their crank.
pub proof fn preview_matches_crank(game: Game, reader: Size, notches: Notches) {
  require not game.is_over(), reader < game.players.size

  spec crank = Play { mover: game.seat_on_turn(), move: :crank(notches) }
  claim if game.preview(reader, notches) returns preview
      and after_play(game, crank) returns cranked {
    cranked is some(after)
      and preview.position == after.scroll.position
      and preview.view == after.scroll.view()
      and preview.standings[reader] == after.players[reader].standing()
  }
}

// ## A bot's turn

spec fn Room.level_on_turn(self) -> Level? {
  if @seats[(try @game).seat_on_turn()].holder is :bot(level) { level } else { none }
}

spec fn is_paints_and_crank(moves: [Move]) -> Bool {
  moves.last() is some(:crank(_))
    and every index in 0..moves.size - 1 { moves[index] is :paint(_, _, _) }
}

// The game once the player whose turn it is has made these moves, and what the room is told of
// them.
spec fn played_out(seats: [Seat], game: Game, moves: [Move]) -> (Game, [Notice])? {
  claim if result is some((after, _)) { after.players.size == game.players.size }

  if seats.size > max_players { return none }
  move = moves.last() else return (game, [])
  (before, told) = try played_out(seats, game, moves[..moves.size - 1])
  play = Play { mover: game.seat_on_turn(), move }
  after = try after_play(before, play)
  (after, told + try announcement(seats, after, play))
}
