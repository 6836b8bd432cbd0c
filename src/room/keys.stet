// Coming back with a key.
part of room

// All that a key can get. The first case that fits applies.
pub type KeyVerdict =
  | already_seated(reply: Text)  // It's for the seat that its sender is in.
  | seat(index: Size, displaced: VisitorId?)  // Its seat is being kept, and `rejoin` takes it.
  | result_only(reply: Text)  // It played in the last game, but its seat has been given up.
  | wrong

pub fn Room.check_key(self, visitor: VisitorId, key: Str) -> KeyVerdict {
  spec kept = @index_for_key(key)
  spec has_result = @last_game is not none and @player_keys.any(own => own == key)
  claim match result {
    :already_seated(_) => kept is some(index) and @visitors()[index] == visitor
    :seat(index, displaced) =>
      kept == index and displaced == @visitors()[index] and displaced != visitor
    :result_only(_) => kept is none and has_result
    :wrong => kept is none and not has_result
  }

  if @index_for_key(key) is some(index) {
    if @seats[index].visitor != visitor { return :seat(index, @seats[index].visitor) }
    return :already_seated("You're already in that seat.\n{@look(index)}")
  }

  ending = @ending_for(key) else return :wrong
  :result_only("{ending}Type join {@name} NAME, and then show, to watch it.\n")
}

// Takes the seat that `check_key` found. The visitor is shown the table, or if their game has ended
// meanwhile, who is there and who won.
pub fn Room.rejoin(edit self, visitor: VisitorId, own: Size, now: MonotonicTime) -> List<Notice> {
  require not @seats[own].is_bot()
  claim if succeeds {
    @visitors() == (old self).visitors().with_item_at(own, visitor)
  }

  claim every index, other in old @seats { index == own or @seats[index] == other }
  claim every index, other in old @seats { @seats[index].holder == other.holder }
  claim if fails { identical(self, old self) }

  // While the room has my game's show, coming back tells me who won.
  claim if succeeds
      and @last_game is some(game)
      and @seats[own].key() is some(key)
      and @player_keys.has(key) {
    result.last() is some(notice)
      and notice.to == visitor
      and notice.text.contains(screen.outcome(game))
  }

  // Only the first player back to an empty game restarts the turn's clock.
  claim @turn_began
    == if succeeds and (old @seats).all(other => other.visitor is none) {
      now
    } else {
      old @turn_began
    }

  @allowances.spend(@seats[own].allowance, now)
  if @is_empty() { @turn_began = now }
  @seats[own].visitor = visitor
  @seats[own].is_watching = false  // The show was playing on their old connection.
  var text = @look(own)
  if @seats[own].key() is some(key) and @ending_for(key) is some(ending) {
    text.add("{ending}Type show to watch it, or start for a new game.\n")
  }

  tell_each(@seats, _ => "{@seats[own].name} is back.\n") + [Notice { to: visitor, text }]
}

pub fn Room.index_for_key(self, key: Str) -> Size? {
  claim result == @seats.find_where(seat => seat.key() is some(own) and own == key)

  @seats.find_where(seat => seat.holder is :person(own) and sha256.constant_time_eq(own, key))
}

// How the last game ended, if this key played in it.
fn Room.ending_for(self, key: Str) -> Text? {
  game = try @last_game
  if not @player_keys.any(own => sha256.constant_time_eq(own, key)) { return none }
  "That game is over.\n{screen.outcome(game)}"
}
