// Lemmas for room/privacy.stet.
part of room

proof fn command_hides_wishes(
  one: Room,
  other: Room,
  one_after: Room,
  other_after: Room,
  owner: Size,
  visitor: VisitorId,
  command: RoomCommand,
  now: MonotonicTime,
  notices: [Notice],
  twins: [Notice],
) {
  require one.differs_only_in_wishes(other, owner), one_after.name == other_after.name
  require one_after.allowances == other_after.allowances,
    one_after.turn_began == other_after.turn_began
  require one_after.has_played(one, visitor, command, now, notices)
  require other_after.has_played(other, visitor, command, now, twins)
  claim one_after.has_scored_otherwise(other_after, owner)
    or (read_alike(notices, twins, one.seats[owner].visitor)
      and one_after.is_still_twin_of(other_after, owner))

  prove one.play_for(visitor, command, now) == other.play_for(visitor, command, now)

  if one.game is some(game)
      and other.game is some(twin)
      and one.play_for(visitor, command, now) is some(play) {
    play_hides_wishes(game, twin, owner, play)
    if after_play(game, play) is some(next)
        and after_play(twin, play) is some(next_twin)
        and next.differs_only_in_wishes(next_twin, owner) {
      announcement_hides_wishes(one.seats, next, next_twin, owner, play)
    }
  }
}

proof fn look_hides_wishes(one: Room, other: Room, owner: Size, reader: Size) {
  require one.differs_only_in_wishes(other, owner), reader != owner, reader < one.seats.size
  claim one.look(reader) == other.look(reader)

  if one.game is some(game) and other.game is some(twin) {
    screen.table_hides_wishes(game, twin, owner, reader)
  }
}

proof fn choice_hides_wishes(one: Room, other: Room, owner: Size, level: Level) {
  require one.differs_only_in_wishes(other, owner)
  claim if one.game is some(game) and other.game is some(twin) and game.seat_on_turn() != owner {
    bot.choose_turn(game, level) == bot.choose_turn(twin, level)
  }

  // The two games agree on all that a rival's choice may depend on.
  if one.game is some(game) and other.game is some(twin) and game.seat_on_turn() != owner {
    bot.choice_is_fair(game, twin, level)
  }
}

proof fn moves_hide_wishes(seats: [Seat], one: Game, other: Game, owner: Size, moves: [Move]) {
  require one.differs_only_in_wishes(other, owner), seats.size == one.players.size
  require every index in 0..moves.size - 1 { moves[index] is :paint(_, _, _) }
  claim if played_out(seats, one, moves) is some((game, notices))
      and played_out(seats, other, moves) is some((twin, twins)) {
    (game.differs_only_in_wishes(twin, owner) and read_alike(notices, twins, seats[owner].visitor))
      or (moves.last() is some(:crank(_))
        and game.players[owner].grants != twin.players[owner].grants)
  }

  decreases moves.size

  if moves.last() is some(move) {
    earlier = moves[..moves.size - 1]
    moves_hide_wishes(seats, one, other, owner, earlier)
    if played_out(seats, one, earlier) is some((game, _))
        and played_out(seats, other, earlier) is some((twin, _)) {
      play = Play { mover: one.seat_on_turn(), move }
      play_hides_wishes(game, twin, owner, play)
      if after_play(game, play) is some(next)
          and after_play(twin, play) is some(next_twin)
          and next.differs_only_in_wishes(next_twin, owner) {
        announcement_hides_wishes(seats, next, next_twin, owner, play)
      }
    }
  }
}

proof fn play_hides_wishes(one: Game, other: Game, owner: Size, play: Play) {
  require one.differs_only_in_wishes(other, owner)
  claim if after_play(one, play) is some(game) and after_play(other, play) is some(twin) {
    game.players[owner].grants != twin.players[owner].grants
      or game.differs_only_in_wishes(twin, owner)
  }

  if after_play(one, play) is some(game) and after_play(other, play) is some(twin) {
    prove every index in 0..game.players.size {
      if index != owner { game.players[index] == twin.players[index] }
    }
  }
}

proof fn announcement_hides_wishes(seats: [Seat], one: Game, other: Game, owner: Size, play: Play) {
  require one.differs_only_in_wishes(other, owner), seats.size == one.players.size
  claim if announce(seats, one, play) returns notices
      and announce(seats, other, play) returns twins {
    read_alike(notices, twins, seats[owner].visitor)
  }

  prove screen.workbench(one) == screen.workbench(other)
  prove every reader in 0..seats.size {
    if reader != owner {
      news.report(seats, one, play, reader) == news.report(seats, other, play, reader)
    }
  } by {
    screen.table_hides_wishes(one, other, owner, reader)
  }
}

proof fn refused_play_hides_wishes(
  one: Room,
  other: Room,
  owner: Size,
  visitor: VisitorId,
  command: RoomCommand,
  now: MonotonicTime,
) {
  require one.differs_only_in_wishes(other, owner)
  claim if one.game is some(game)
      and other.game is some(twin)
      and one.play_for(visitor, command, now) is some(play) {
    if refusal_of(game, play) is some(first) and refusal_of(twin, play) is some(second) {
      first == second
    }
  }
}
