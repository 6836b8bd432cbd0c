// A game in a room, from its start to its last crank.
part of room

// How long a player who is here can keep the others waiting.
const turn_time = 300s

fn Room.start(edit self, starter: Size, now: MonotonicTime) -> List<Notice> {
  // With these, the proof of `run` needn't look inside the deal.
  claim succeeds
    == (old @game is none and @seats.size >= min_players and not (old self).has_audience())
  claim if fails { identical(self, old self) }
  claim if old @game is not none and fails refusal { refusal == game_in_play }
  claim if succeeds {
    @game is not none
      and @seats == old @seats
      and @turn_began == now
      and @player_keys == @seats.filter_map(seat => seat.key())
  }

  if @game is not none { fail game_in_play }
  if @seats.size < min_players {
    fail Refusal {
      reason: "A game needs at least {min_players} players. Add one with: bot rex easy",
    }
  }

  if @seats.first_where(seat => seat.is_watching) is some(viewer) {
    fail Refusal { reason: "{viewer.name} is still watching the show." }
  }

  @game = deal.new_game(@seats.map(seat => seat.name))
  @turn_began = now
  @last_game = none
  @player_keys = @seats.filter_map(seat => seat.key())
  tell_each(@seats, reader => "{@seats[starter].name} starts the game.\n{@look(reader)}")
}

fn Room.look(self, reader: Size) -> Text {
  game = @game else return @roll_call()
  table_and_prompt(@seats, game, reader)
}

fn Room.preview(self, reader: Size, notches: Notches) -> Text {
  game = @game else fail no_game
  screen.preview(game, reader, notches) + prompt_and_reminder(@seats, game, reader)
}

fn Room.play(edit self, play: Play, now: MonotonicTime) -> List<Notice> {
  claim if old @game is some(before) and fails refusal { refusal_of(before, play) == refusal }
  claim if succeeds {
    old @game is some(before)
      and after_play(before, play) is some(after)
      and announcement(old @seats, after, play) == result
      and @has_reached(after, old @seats)
  }

  edit game = @game else fail no_game
  make_move(edit game, play.mover, play.move)
  if play.move is :crank(_) and not game.is_over() { @turn_began = now }
  notices = announce(@seats, game, play)
  if game.is_over() { end_game(edit @game, edit @last_game, edit @seats) }
  notices
}

// Keeps the game for its show, which the people who are here then watch. Those who are away lose
// their seats. This isn't a method, since a Room's claims don't allow it a game that's over.
fn end_game(edit game: Game?, edit last_game: Game?, edit seats: List<Seat>) {
  last_game = game.take()
  seats.retain(seat => not seat.is_away())
  seats = seats.map(seat => Seat { ..seat, is_watching: seat.visitor is not none })
}

fn Room.skip(edit self, skipper: Size, now: MonotonicTime) -> List<Notice> {
  game = @game else fail no_game
  mover = game.seat_on_turn()
  Seat { name, visitor, .. } = @seats[mover]
  if not @seats[mover].is_away() {
    still_here = "It's {name}'s turn, and they're still here."
    if @seats[mover].is_bot() or visitor == @seats[skipper].visitor {
      fail Refusal { reason: still_here }
    }

    time_left = turn_time - (now - @turn_began)
    if time_left > 0s {
      wait = time_left.round_up(1s).seconds().with_noun("second", "seconds")
      fail Refusal { reason: "{still_here} You can skip them in {wait}." }
    }
  }

  @play(Play { mover, move: :crank(1), skipper }, now)
}
