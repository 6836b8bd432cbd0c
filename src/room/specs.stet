// The terms that the room's claims are written in. The server never runs any of this. Where a
// function looks like the code that it checks, keep the two apart, or one slip would change both.
part of room

// ## Who is there

// Who is in each seat.
spec fn Room.visitors(self) -> [VisitorId?] { @seats.map(seat => seat.visitor) }

spec fn Room.has_company(self) -> Bool { @visitors().any(visitor => visitor is not none) }

spec fn Room.has_audience(self) -> Bool { @seats.any(seat => seat.is_watching) }

// ## Plays

// The game that's being played, or else the one that's kept for the show.
spec fn Room.latest_game(self) -> Game? { @game else @last_game }

// A visitor may make any move for their own seat, or crank one notch for another person who is
// away or has had five minutes.
spec fn Room.play_for(self, visitor: VisitorId, command: RoomCommand, now: MonotonicTime) -> Play? {
  own = try @visitors().find(visitor)
  on_turn = (try @game).seat_on_turn()
  player = @seats[on_turn].visitor
  is_stalling = player is none or (player != visitor and now - @turn_began >= 5m)
  match command {
    :move(move) => Play { mover: own, move }
    :skip if is_stalling and @seats[on_turn].holder is :person(_) => Play {
      mover: on_turn,
      move: :crank(1),
      skipper: own,
    }
    else => none
  }
}

// The game as a play would leave it, or none if it's refused. It's kept apart from `make_move` so
// that the claims check that too.
fn after_play(game: Game, play: Play) -> Game? {
  var after = copy game
  {
    match play.move {
      :paint(scenery, layer, ahead) => after.paint(play.mover, scenery, layer, ahead)
      :swap(slot) => after.swap_wish(play.mover, slot)
      :crank(notches) => after.crank(play.mover, notches)
    }
  } catch _ {
    return none
  }

  after
}

// Why the game would refuse a play, if it would.
fn refusal_of(game: Game, play: Play) -> Refusal? {
  var after = copy game
  make_move(edit after, play.mover, play.move) catch refusal { return refusal }
  none
}

// To a proof, this is none if `announce` doesn't return.
fn announcement(seats: [Seat], game: Game, play: Play) -> List<Notice>? {
  announce(seats, game, play)
}

// This is the room `before` once a command's play has been made and announced.
spec fn Room.has_played(
  self,
  before: Room,
  visitor: VisitorId,
  command: RoomCommand,
  now: MonotonicTime,
  notices: [Notice],
) -> Bool {
  opaque

  before.game is some(game)
    and before.play_for(visitor, command, now) is some(play)
    and after_play(game, play) is some(after)
    and announce(before.seats, after, play) returns _
    and notices == announce(before.seats, after, play)
    and @has_reached(after, before.seats)
}

// Play has reached this point. If that ends the game, it's kept for the show. The people who are
// here watch it, and only those who are away lose their seats.
spec fn Room.has_reached(self, after: Game, seats: [Seat]) -> Bool {
  if after.is_over() {
    @game is none
      and identical(@last_game, after)
      and @seats
        == seats
          .filter(seat => seat.visitor is not none or seat.holder is :bot(_))
          .map(seat => Seat { ..seat, is_watching: seat.visitor is not none })
  } else {
    identical(@game, after) and @seats == seats
  }
}

// Whoever's turn it is, my preview has the view and the points that I'd get from their crank.
pub proof fn preview_matches_crank(game: Game, seat: Size, notches: Notches) {
  require not game.is_over(), seat < game.players.size

  spec crank = Play { mover: game.seat_on_turn(), move: :crank(notches) }
  claim if game.preview(seat, notches) returns preview and after_play(game, crank) returns cranked {
    cranked is some(after)
      and preview.position == after.scroll.position
      and preview.view == after.scroll.view()
      and preview.standings[seat] == after.players[seat].standing()
  }
}

// ## A bot's turn

spec fn Room.level_on_turn(self) -> Level? {
  if @seats[(try @game).seat_on_turn()].holder is :bot(level) { level } else { none }
}

spec fn is_paints_and_crank(moves: [Move]) -> Bool {
  moves.last() is some(:crank(_))
    and every index in 0..moves.size - 1 { moves[index] is :paint(_, _, _) }
}

// The game once the player whose turn it is has made these moves, and what the room is told of
// them.
spec fn played_out(seats: [Seat], game: Game, moves: [Move]) -> (Game, [Notice])? {
  claim if result is some((after, _)) { after.players.size == game.players.size }

  if seats.size > max_players { return none }
  move = moves.last() else return (game, [])
  (before, told) = try played_out(seats, game, moves[..moves.size - 1])
  play = Play { mover: game.seat_on_turn(), move }
  after = try after_play(before, play)
  (after, told + try announcement(seats, after, play))
}
