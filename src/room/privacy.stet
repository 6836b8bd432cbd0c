// Proves that what a room tells the others doesn't depend on one player's wishes. Each function
// does the same thing in two rooms that differ only in the hand and pile of the `owner` seat.
// Nothing calls them. If Room gets a new way to speak, add a function for it here.
part of room

// Both rooms are in the middle of the same game, apart from the owner's wishes.
spec fn Room.differs_only_in_wishes(self, other: Room, owner: Size) -> Bool {
  @name == other.name
    and @seats == other.seats
    and @allowances == other.allowances
    and @turn_began == other.turn_began
    and @game is some(game)
    and other.game is some(twin)
    and game.differs_only_in_wishes(twin, owner)
}

type Outcome = told(List<Notice>) | refused(Refusal)

fn attempt(
  edit room: Room,
  visitor: VisitorId,
  command: RoomCommand,
  now: MonotonicTime,
) -> Outcome {
  :told(room.run(visitor, command, now) catch refusal { return :refused(refusal) })
}

// Whoever sends a command, it's refused in both rooms in the same words, or in neither.
pub fn refusal_hides_wishes(
  edit one: Room,
  edit other: Room,
  owner: Size,
  visitor: VisitorId,
  command: RoomCommand,
  now: MonotonicTime,
) -> Bool fails nothing {
  proved require one.differs_only_in_wishes(other, owner)
  claim result

  // The game's reason for refusing a move doesn't depend on anyone's wishes.
  proof refused_play_hides_wishes(one, other, owner, visitor, command, now)
  first = attempt(edit one, visitor, command, now)
  second = attempt(edit other, visitor, command, now)
  (first is :told(_) and second is :told(_)) or first == second
}

// The same people are told the same things, apart from the words that the owner reads.
spec fn read_alike(notices: [Notice], twins: [Notice], owner: VisitorId?) -> Bool {
  notices.size == twins.size and every index, notice in notices {
    twin = twins[index]
    notice.to == twin.to
      and notice.cue == twin.cue
      and (owner == notice.to or notice.text == twin.text)
  }
}

spec fn Room.has_scored_otherwise(self, other: Room, owner: Size) -> Bool {
  @latest_game() is some(game)
    and other.latest_game() is some(twin)
    and owner < min(game.players.size, twin.players.size)
    and game.players[owner].grants != twin.players[owner].grants
}

// Like `differs_only_in_wishes`, but the games may have ended.
spec fn Room.is_still_twin_of(self, other: Room, owner: Size) -> Bool {
  @name == other.name
    and @seats == other.seats
    and @allowances == other.allowances
    and @turn_began == other.turn_began
    and @latest_game() is some(game)
    and other.latest_game() is some(twin)
    and game.differs_only_in_wishes(twin, owner)
}

// Unless a command makes different wishes of the owner's come true, the others read the same in
// both rooms. The games then still differ only in those wishes, so that goes for the next command
// too, and for the show.
pub fn reply_hides_wishes(
  edit one: Room,
  edit other: Room,
  owner: Size,
  visitor: VisitorId,
  command: RoomCommand,
  now: MonotonicTime,
) -> ProofOnly<Bool> fails nothing {
  proved require one.differs_only_in_wishes(other, owner)
  claim result

  owners_visitor = one.seats[owner].visitor
  notices = one.run(visitor, command, now) catch _ { return proof_only(true) }
  twins = other.run(visitor, command, now) catch _ { return proof_only(true) }

  // During a game, the only other commands that are accepted are `look`, `hint` and `preview`.
  proof {
    if command is :move(_) | :skip {
      command_hides_wishes(
        old one,
        old other,
        one,
        other,
        owner,
        visitor,
        command,
        now,
        notices,
        twins,
      )
    } else if one.visitors().find(visitor) is some(reader) and reader != owner {
      look_hides_wishes(one, other, owner, reader)
      choice_hides_wishes(one, other, owner, :hard)
      if command is :preview(notches) and one.game is some(game) and other.game is some(twin) {
        screen.preview_hides_wishes(game, twin, owner, reader, notches)
      }
    }
  }

  proof_only(
    one.has_scored_otherwise(other, owner)
      or (read_alike(notices, twins, owners_visitor) and one.is_still_twin_of(other, owner))
  )
}

// The same goes for a bot's turn. If the bot is the owner, the moves that it chooses may differ,
// and they're all that it gives away.
pub fn bot_hides_wishes(
  edit one: Room,
  edit other: Room,
  owner: Size,
  now: MonotonicTime,
) -> ProofOnly<Bool> fails nothing {
  proved require one.differs_only_in_wishes(other, owner)
  claim result

  (moves, twin_moves) = (one.bots_moves(), other.bots_moves())
  proof {
    if one.level_on_turn() is some(level) { choice_hides_wishes(one, other, owner, level) }
  }

  if moves != twin_moves { return proof_only(one.game?.seat_on_turn() == owner) }
  proof {
    if one.game is some(game) and other.game is some(twin) {
      moves_hide_wishes(one.seats, game, twin, owner, moves)
    }
  }

  owners_visitor = one.seats[owner].visitor
  notices = one.play_bot(now)
  twins = other.play_bot(now)
  proof_only(
    one.has_scored_otherwise(other, owner)
      or (read_alike(notices, twins, owners_visitor) and one.is_still_twin_of(other, owner))
  )
}

fn Room.bots_moves(self) -> List<Move> {
  game = @game else return []
  :bot(level) = @seats[game.seat_on_turn()].holder else return []
  moves_of(bot.choose_turn(game, level))
}

fn attempt_rejoin(edit room: Room, visitor: VisitorId, index: Size, now: MonotonicTime) -> Outcome {
  :told(room.rejoin(visitor, index, now) catch refusal { return :refused(refusal) })
}

// Whoever rejoins in the owner's seat has the owner's key, so they may see that hand.
pub fn rejoin_hides_wishes(
  edit one: Room,
  edit other: Room,
  owner: Size,
  visitor: VisitorId,
  index: Size,
  now: MonotonicTime,
) -> ProofOnly<Bool> fails nothing {
  proved require one.differs_only_in_wishes(other, owner)
  claim result

  first = attempt_rejoin(edit one, visitor, index, now)
  second = attempt_rejoin(edit other, visitor, index, now)
  :told(notices) = first else return proof_only(first == second)
  :told(twins) = second else return proof_only(false)
  proof {
    if index != owner { look_hides_wishes(one, other, owner, index) }
  }

  proof_only(
    read_alike(notices, twins, one.seats[owner].visitor)
      and one.differs_only_in_wishes(other, owner)
  )
}

// A key gets the same verdict in both rooms, even if that shows a rival the table.
pub proof fn own_key_hides_wishes(
  one: Room,
  other: Room,
  owner: Size,
  visitor: VisitorId,
  key: Str,
) {
  require one.differs_only_in_wishes(other, owner), one.seats[owner].visitor != visitor
  claim one.check_key(visitor, key) == other.check_key(visitor, key)

  if one.index_for_key(key) is some(index) and index != owner {
    look_hides_wishes(one, other, owner, index)
  }
}

pub fn leave_hides_wishes(
  edit one: Room,
  edit other: Room,
  owner: Size,
  visitor: VisitorId,
  exit: Exit,
  now: MonotonicTime,
) -> ProofOnly<Bool> fails nothing {
  proved require one.differs_only_in_wishes(other, owner)
  claim result

  notices = one.leave(visitor, exit, now)
  twins = other.leave(visitor, exit, now)
  proof_only(notices == twins and one.differs_only_in_wishes(other, owner))
}
