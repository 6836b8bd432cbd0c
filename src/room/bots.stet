// When a room's bots play, and the hints that a person gets against them.
part of room

// How long a bot waits before it plays.
const bot_delay = 2s

// When the bot whose turn it is will play. It waits for as long as the game is empty.
pub fn Room.bot_due(self) -> MonotonicTime? {
  claim (result is not none) == (@level_on_turn() is not none and @has_company())
  claim if result is some(due) { due == @turn_began + 2s }

  is_playing = @seats[(try @game).seat_on_turn()].is_bot() and not @is_empty()
  if is_playing { @turn_began + bot_delay } else { none }
}

// Plays a bot's whole turn, if one is due.
pub fn Room.play_bot(edit self, now: MonotonicTime) -> List<Notice> {
  spec is_due = (old self).has_company() and now >= old @turn_began + 2s

  // Nothing happens early, in an empty game, or on a person's turn.
  claim if not is_due or (old self).level_on_turn() is none {
    identical(self, old self) and result.size == 0
  }

  // Otherwise the moves that the bot chose are made and announced just as a person's are.
  claim if is_due and old @game is some(before) and (old self).level_on_turn() is some(level) {
    played_out(old @seats, before, moves_of(bot.choose_turn(before, level))) is some((after, told))
      and result == told
      and @has_reached(after, old @seats)
  }

  // That ends one turn, and starts the clock of the next, if there is one.
  claim if is_due and old @game is some(before) and (old self).level_on_turn() is not none {
    @latest_game()?.turns_taken == before.turns_taken + 1
      and @turn_began == if @game is none { old @turn_began } else { now }
  }

  game = @game else return []
  :bot(level) = @seats[game.seat_on_turn()].holder else return []
  if not (@bot_due() is some(due) and now >= due) { return [] }

  @play_turn(moves_of(bot.choose_turn(game, level)), now) catch _ {
    panic("a bot's moves are legal")
  }
}

fn Room.play_turn(edit self, moves: [Move], now: MonotonicTime) -> List<Notice> {
  proved require is_paints_and_crank(moves)
  claim if succeeds and old @game is some(before) {
    played_out(old @seats, before, moves) is some((after, told))
      and result == told
      and @has_reached(after, old @seats)
      and after.turns_taken == before.turns_taken + 1
      and @turn_began == if @game is none { old @turn_began } else { now }
  }

  game = @game else fail no_game
  mover = game.seat_on_turn()
  var notices = List<Notice>()
  spec before = game
  for index, move in moves {
    invariant played_out(old @seats, before, moves[..index]) is some((after, told))
      and notices == told
      and @has_reached(after, old @seats)
      and after.turns_taken == before.turns_taken + Int(index == moves.size)
    invariant @turn_began == if index < moves.size or @game is none { old @turn_began } else { now }

    notices.append(@play(Play { mover, move }, now))
  }

  notices
}

fn moves_of(turn: Turn) -> List<Move> {
  claim is_paints_and_crank(result)
  claim result.size == turn.strokes.size + 1 and result.last() == :crank(turn.notches)
  claim every index, stroke in turn.strokes {
    result[index] == :paint(stroke.scenery, stroke.layer, stroke.ahead)
  }

  turn.strokes.map(stroke => Move.paint(stroke.scenery, stroke.layer, stroke.ahead))
    + [Move.crank(turn.notches)]
}

fn Room.hint(self, own: Size) -> Text {
  if not are_rivals_bots(@seats, own) {
    fail Refusal { reason: "Hints are only for games against bots." }
  }

  game = @game else fail no_game
  if own != game.seat_on_turn() { fail Refusal { reason: explain_move(:not_your_turn) } }
  screen.hint(bot.choose_turn(game, :hard))
}

fn are_rivals_bots(seats: [Seat], own: Size) -> Bool {
  every index, seat in seats { index == own or seat.is_bot() }
}
