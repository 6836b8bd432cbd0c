// One room: who sits in it, and what each of them is told when something happens there.
part privacy, proofs/privacy

import codec
import rate_limit { Bucket, BucketLimit }
import sha256
import ./bot { Level, Turn }
import ./deal
import ./game { Game, max_players, min_players }
import ./news { announce, away_notice, is_for, prompt_and_reminder, table_and_prompt, tell_each }
import ./outbox { Notice, VisitorId }
import ./play { Play, explain_move, make_move }
import ./protocol { Move, Name, Refusal, RoomCommand }
import ./screen
import ./scroll { Notches }
import ./seat { Exit, Seat }
import ./show { Frame }

pub type Room {
  name: Name,
  seats: List<Seat> = [],  // During a game, these are in the same order as its players.
  game: Game? = none,
  // When the latest turn began, even if its game has since ended.
  pub readonly turn_began: MonotonicTime = MonotonicTime.distant_past(),
  last_departure: MonotonicTime = MonotonicTime.distant_past(),
  last_game: Game? = none,  // Kept for its show, until the next game starts.
  // The keys of the latest game's players, which outlast their seats.
  player_keys: List<Text> = [],
  allowances: [Bucket?; max_players] = [none; max_players],  // Each chair's share of `seat_pace`.
}
  claim if @game is some(game) {
    @seats.size == game.players.size
      and every index, seat in @seats { seat.name == game.players[index].name }
  }
  // No two players share a name.
  claim every index, seat in @seats {
    every earlier in 0..index { @seats[earlier].name != seat.name }
  }
  // Nobody sits in a bot's seat, and a bot never holds up a new game by watching the show.
  claim every seat in @seats {
    if seat.is_bot() { seat.visitor is none and not seat.is_watching }
  }
  // A game is put away for the show as soon as it's over, and there's no show during a game.
  claim if @game is some(game) { not game.is_over() and @last_game is none }
  claim every method { @name == old @name }
  // Coming and going never changes a game or its show.
  claim every method except [run, start, play, skip, play_bot, play_turn] {
    identical(@game, old @game) and identical(@last_game, old @last_game)
  }
  claim every method except [run, start] { @player_keys == old @player_keys }
  claim every method except [run, start, play, skip, play_bot, play_turn, rejoin] {
    @turn_began == old @turn_began
  }
  claim every method except [leave] { @last_departure == old @last_departure }
  claim every method except [run, join, add_seat, rejoin, spend_allowance] {
    @allowances == old @allowances
  }
  // Nothing takes the show from a player who is still watching it.
  claim every method {
    if (old self).has_audience() and old @game is none { identical(@last_game, old @last_game) }
  }

// How long a player who is here can keep the others waiting.
const turn_time = 300s

// How long a bot waits before it plays.
const bot_delay = 2s

// How long an empty game waits for one of its players.
const keep_time = 30m

const no_game = Refusal { reason: "No game is being played. Type start to begin one." }
const game_in_play = Refusal { reason: "A game is already being played." }

// Everyone hears of each coming and going, and a new connection starts at a fresh pace. So seats
// are paced too. A join and its leave come to about 300 bytes at most, so four rivals' bursts fill
// under half of an outbox, and after that a player who reads 2 KB a second gains on them.
const seat_pace = BucketLimit { n: 1, per: 1s, burst: 20 }

pub fn Room.new(name: Name) -> Room { Room { name } }

// ## Seats

// Bots aren't company.
pub fn Room.is_empty(self) -> Bool { @seats.all(seat => seat.visitor is none) }

pub fn Room.has_free_seat(self) -> Bool { @game is none and @seats.size < max_players }

// Nobody is here, and nobody is being waited for.
pub fn Room.is_abandoned(self, now: MonotonicTime) -> Bool {
  // A room is kept while anyone is in it, and for 30 minutes more if a person was cut off mid-game.
  claim result
    != (@visitors().any(visitor => visitor is not none)
      or (@game is not none
        and @seats.any(seat => seat.holder is :person(_) and seat.last_exit != :typed_leave)
        and now - @last_departure < 30m))

  have_all_left = @seats.all(seat => seat.is_bot() or seat.last_exit == :typed_leave)
  @is_empty() and (@game is none or have_all_left or now - @last_departure >= keep_time)
}

pub fn Room.roll_call(self) -> Text {
  "In {@name}: {@seats.map(seat => seat.title()).join(", ")}.\n"
}

// Who is in each seat.
spec fn Room.visitors(self) -> [VisitorId?] { @seats.map(seat => seat.visitor) }

pub fn Room.join(edit self, visitor: VisitorId, name: Name, now: MonotonicTime) -> List<Notice> {
  // It only ever adds a seat, and never during a game.
  claim if succeeds {
    @game is none and @visitors() == (old self).visitors() + [visitor]
  }

  // The new seat's key is 16 fresh random bytes, so nothing else can give it away.
  claim if succeeds {
    last Random.bytes(16) returned bytes and @seats[@seats.size - 1].key() == codec.hex(bytes)
  }

  claim (old @seats).is_prefix_of(@seats)
  claim if fails { identical(self, old self) }

  key = codec.hex(Random.bytes(16))
  [Notice { to: visitor, text: "To come back mid-game: rejoin {@name} {key}\n" }]
    + @add_seat(Seat { name, holder: :person(key), visitor }, now)
}

fn Room.add_seat(edit self, seat: Seat, now: MonotonicTime) -> List<Notice> {
  require not seat.is_bot() or (seat.visitor is none and not seat.is_watching)

  if not @has_free_seat() { fail Refusal { reason: "That room has no free seat." } }
  if @seats.any(other => other.name == seat.name) {
    fail Refusal { reason: "Someone in that room has that name." }
  }

  var chair = 0
  while @seats.any(other => other.chair == chair) { chair += 1 }
  @spend_allowance(chair, now)
  @seats.push(Seat { ..seat, chair })
  hint = if @seats.size >= min_players { "Type start when everyone is here.\n" } else { "" }
  tell_each(@seats, _ => "{seat.name} joins. {@roll_call()}{hint}")
}

fn Room.remove_seat(edit self, seat: Size) -> List<Notice> {
  require @game is none

  name = @seats.remove(seat).name
  tell_each(@seats, _ => "{name} leaves. {@roll_call()}")
}

fn Room.dismiss(edit self, name: Name) -> List<Notice> {
  if @game is not none { fail game_in_play }
  seat = @seats.find_where(seat => seat.is_bot() and seat.name == name)
    else fail Refusal { reason: "No bot here has that name." }
  @remove_seat(seat)
}

pub fn Room.seat_with_key(self, key: Str) -> Size? {
  claim result == @seats.find_where(seat => seat.key() is some(own) and own == key)

  @seats.find_where(seat => seat.holder is :person(own) and sha256.constant_time_eq(own, key))
}

// What one of the last game's players is told once their seat has been given up.
pub fn Room.result_for(self, key: Str) -> Text? {
  claim (result is not none) == (@last_game is not none and @player_keys.any(own => own == key))

  "{try @ending_for(key)}Type join {@name} NAME, and then show, to watch it.\n"
}

// How the last game ended, if this key played in it.
fn Room.ending_for(self, key: Str) -> Text? {
  game = try @last_game
  if not @player_keys.any(own => sha256.constant_time_eq(own, key)) { return none }
  "That game is over.\n{screen.outcome(game)}"
}

// What a visitor is told if the key is for the seat that they're in.
pub fn Room.reply_to_own_key(self, visitor: VisitorId, key: Str) -> Text? {
  claim (result is not none) == (@seat_with_key(key) is some(own) and @visitors()[own] == visitor)

  seat = try @seat_with_key(key)
  if @seats[seat].visitor != visitor { return none }
  "You're already in that seat.\n{@look(seat)}"
}

pub fn Room.visitor_in(self, seat: Size) -> VisitorId? { @seats[seat].visitor }

pub fn Room.rejoin(edit self, visitor: VisitorId, seat: Size, now: MonotonicTime) -> List<Notice> {
  require not @seats[seat].is_bot()
  claim if succeeds {
    @visitors() == (old self).visitors().with_item_at(seat, visitor)
  }

  claim every index, other in old @seats { index == seat or @seats[index] == other }
  claim every index, other in old @seats { @seats[index].holder == other.holder }
  claim if fails { identical(self, old self) }

  // While the room has my game's show, coming back tells me who won.
  claim if succeeds
      and @last_game is some(game)
      and @seats[seat].key() is some(key)
      and @player_keys.has(key) {
    result.last() is some(notice)
      and notice.to == visitor
      and notice.text.contains(screen.outcome(game))
  }

  // Only the first player back to an empty game restarts the turn's clock.
  claim @turn_began
    == if succeeds and (old @seats).all(other => other.visitor is none) {
      now
    } else {
      old @turn_began
    }

  @spend_allowance(@seats[seat].chair, now)
  if @is_empty() { @turn_began = now }
  @seats[seat].visitor = visitor
  @seats[seat].is_watching = false  // The show was playing on their old connection.
  var text = @look(seat)
  if @seats[seat].key() is some(key) and @ending_for(key) is some(ending) {
    text.add("{ending}Type show to watch it, or start for a new game.\n")
  }

  tell_each(@seats, _ => "{@seats[seat].name} is back.\n") + [Notice { to: visitor, text }]
}

fn Room.spend_allowance(edit self, chair: Size, now: MonotonicTime) {
  var allowance = @allowances[chair] else Bucket.full(seat_pace, now)
  if allowance.try_take(seat_pace, now) is :wait(_) {
    fail Refusal { reason: "That seat is changing hands too fast. Try again in a moment." }
  }

  @allowances[chair] = allowance
}

pub fn Room.leave(edit self, visitor: VisitorId, exit: Exit, now: MonotonicTime) -> List<Notice> {
  // Nobody else loses their seat. During a game, the leaver's is kept, and they're away.
  claim every other in old @seats { other.visitor == visitor or @seats.has(other) }
  claim if @game is not none {
    (old self).visitors().find(visitor) is some(own)
      and @visitors() == (old self).visitors().with_item_at(own, none)
  }

  // Between games, it's given up. No other seat changes in either case.
  claim (old self).visitors().find(visitor) is some(own)
    and @seats
      == if @game is none {
        (old @seats)[..own] + (old @seats)[own + 1..]
      } else {
        (old @seats).with_item_at(own, Seat { ..(old @seats)[own], visitor: none, last_exit: exit })
      }

  claim @last_departure == now

  @last_departure = now
  seat = @seat_of(visitor)
  if @game is none { return @remove_seat(seat) }

  @seats[seat].visitor = none
  @seats[seat].last_exit = exit
  tell_each(@seats, _ => away_notice(@seats[seat].name))
}

fn Room.seat_of(self, visitor: VisitorId) -> Size {
  @seats.find_where(seat => seat.visitor == visitor) else panic("a visitor's room has their seat")
}

// ## Playing

pub fn Room.run(
  edit self,
  visitor: VisitorId,
  command: RoomCommand,
  now: MonotonicTime,
) -> List<Notice> fails Refusal {
  claim if fails or command is :look | :hint | :preview(_) | :show { identical(self, old self) }

  // While I'm at the table and it's my turn, nothing that anyone else sends changes the room,
  // except a skip once I've had five minutes.
  claim if old @game is some(before) and (old @seats)[before.seat_on_turn()].visitor is some(me) {
    visitor == me or identical(self, old self) or (command is :skip and now - old @turn_began >= 5m)
  }

  // A move or a skip is played just when its sender may ask for it and the game accepts it.
  claim if command is :move(_) | :skip {
    succeeds
      == (old @game is some(before)
        and (old self).play_for(visitor, command, now) is some(play)
        and after_play(before, play) is not none)
  }

  claim if succeeds and command is :move(_) | :skip {
    @has_played(old self, visitor, command, now, result)
  }

  // A player who is away can't hold up the game, and one who is here can only for five minutes.
  // A bot can't be skipped.
  claim if command is :skip {
    succeeds
      == (old @game is some(before) and match (old @seats)[before.seat_on_turn()].visitor {
        none => (old @seats)[before.seat_on_turn()].holder is :person(_)
        some(player) => player != visitor and now - old @turn_began >= 5m
      })
  }

  // The clock starts with each turn, and no other command restarts it. The last crank begins none.
  claim @turn_began
    == if succeeds and command is :start | :skip | :move(:crank(_)) and @game is not none {
      now
    } else {
      old @turn_began
    }

  // No game is started over one that's being played, or over its show.
  claim if command is :start {
    succeeds == (old @game is none and @seats.size >= min_players and not (old self).has_audience())
      and @seats == old @seats
  }

  // Only a new game changes whose keys will get its result.
  claim @player_keys
    == if succeeds and command is :start {
      @seats.filter_map(seat => seat.key())
    } else {
      old @player_keys
    }

  // A bot is seated last, and only a bot is dismissed. Neither happens during a game.
  claim if succeeds and command is :add_bot(name, level) {
    old @game is none
      and @seats.last() is some(added)
      and @seats
        == old @seats + [Seat { name, holder: :bot(level), visitor: none, chair: added.chair }]
  } else {
    @allowances == old @allowances
  }

  claim if succeeds and command is :dismiss(name) {
    old @game is none
      and (old @seats).find_where(seat => seat.name == name) is some(index)
      and (old @seats)[index].holder is :bot(_)
      and @seats == (old @seats).without(index)
  }

  // A hint is given just when it's my turn and all my rivals are bots. It's a hard bot's turn, and
  // only I read it.
  claim if command is :hint {
    succeeds
      == (@game is some(game)
        and @visitors().find(visitor) == game.seat_on_turn()
        and every index, seat in @seats { index == game.seat_on_turn() or seat.holder is :bot(_) })
  }

  claim if succeeds and command is :hint and @game is some(game) {
    result == [Notice { to: visitor, text: screen.hint(bot.choose_turn(game, :hard)) }]
  }

  // Anyone in a game may preview. It's for their own seat, and only they read it.
  claim if command is :preview(_) { succeeds == (@game is not none) }
  claim if succeeds and command is :preview(notches) and @game is some(game) {
    @visitors().find(visitor) is some(own)
      and result is [notice]
      and is_for(notice, @seats[own])
      and notice.text == screen.preview(game, own, notches) + prompt_and_reminder(@seats, game, own)
  }

  seat = @seat_of(visitor)
  match command {
    :add_bot(name, level) => @add_seat(Seat { name, holder: :bot(level), visitor: none }, now)
    :dismiss(name) => @dismiss(name)
    :start => @start(seat, now)
    :look => [Notice { to: visitor, text: @look(seat) }]
    :hint => [Notice { to: visitor, text: @hint(seat) }]
    :preview(notches) => [Notice { to: visitor, text: @preview(seat, notches) }]
    :skip => @skip(seat, now)
    :show => [@replay(visitor)]
    :move(move) => @play(Play { mover: seat, move }, now)
  }
}

// A visitor may make any move for their own seat, or crank one notch for another person who is
// away or has had five minutes.
spec fn Room.play_for(self, visitor: VisitorId, command: RoomCommand, now: MonotonicTime) -> Play? {
  own = try @visitors().find(visitor)
  on_turn = (try @game).seat_on_turn()
  player = @seats[on_turn].visitor
  is_stalling = player is none or (player != visitor and now - @turn_began >= 5m)
  match command {
    :move(move) => Play { mover: own, move }
    :skip if is_stalling and @seats[on_turn].holder is :person(_) => Play {
      mover: on_turn,
      move: :crank(1),
      skipper: own,
    }
    else => none
  }
}

// The game as a play would leave it, or none if it's refused. Only claims call this, and it's kept
// apart from `make_move` so that they check that too.
fn after_play(game: Game, play: Play) -> Game? {
  var after = copy game
  {
    match play.move {
      :paint(scenery, layer, ahead) => after.paint(play.mover, scenery, layer, ahead)
      :swap(slot) => after.swap_wish(play.mover, slot)
      :crank(notches) => after.crank(play.mover, notches)
    }
  } catch _ {
    return none
  }

  after
}

// This is the room `before` once a command's play has been made and announced.
spec fn Room.has_played(
  self,
  before: Room,
  visitor: VisitorId,
  command: RoomCommand,
  now: MonotonicTime,
  notices: [Notice],
) -> Bool {
  opaque

  before.game is some(game)
    and before.play_for(visitor, command, now) is some(play)
    and after_play(game, play) is some(after)
    and announce(before.seats, after, play) returns _
    and notices == announce(before.seats, after, play)
    and @has_reached(after, before.seats)
}

// Play has reached this point. If that ends the game, it's kept for the show. The people who are
// here watch it, and only those who are away lose their seats.
spec fn Room.has_reached(self, after: Game, seats: [Seat]) -> Bool {
  if after.is_over() {
    @game is none
      and identical(@last_game, after)
      and @seats
        == seats
          .filter(seat => seat.visitor is not none or seat.holder is :bot(_))
          .map(seat => Seat { ..seat, is_watching: seat.visitor is not none })
  } else {
    identical(@game, after) and @seats == seats
  }
}

fn Room.start(edit self, starter: Size, now: MonotonicTime) -> List<Notice> {
  if @game is not none { fail game_in_play }
  if @seats.size < min_players {
    fail Refusal {
      reason: "A game needs at least {min_players} players. Add one with: bot rex easy",
    }
  }

  if @seats.first_where(seat => seat.is_watching) is some(viewer) {
    fail Refusal { reason: "{viewer.name} is still watching the show." }
  }

  @game = deal.new_game(@seats.map(seat => seat.name))
  @turn_began = now
  @last_game = none
  @player_keys = @seats.filter_map(seat => seat.key())
  tell_each(@seats, seat => "{@seats[starter].name} starts the game.\n{@look(seat)}")
}

fn Room.look(self, seat: Size) -> Text {
  game = @game else return @roll_call()
  table_and_prompt(@seats, game, seat)
}

fn Room.preview(self, seat: Size, notches: Notches) -> Text {
  game = @game else fail no_game
  screen.preview(game, seat, notches) + prompt_and_reminder(@seats, game, seat)
}

// Whoever's turn it is, my preview has the view and the points that I'd get from their crank.
pub proof fn preview_matches_crank(game: Game, seat: Size, notches: Notches) {
  require not game.is_over(), seat < game.players.size

  spec crank = Play { mover: game.seat_on_turn(), move: :crank(notches) }
  claim if game.preview(seat, notches) returns preview and after_play(game, crank) returns cranked {
    cranked is some(after)
      and preview.position == after.scroll.position
      and preview.view == after.scroll.view()
      and preview.standings[seat] == after.players[seat].standing()
  }
}

fn Room.hint(self, seat: Size) -> Text {
  if not are_rivals_bots(@seats, seat) {
    fail Refusal { reason: "Hints are only for games against bots." }
  }

  game = @game else fail no_game
  if seat != game.seat_on_turn() { fail Refusal { reason: explain_move(:not_your_turn) } }
  screen.hint(bot.choose_turn(game, :hard))
}

fn are_rivals_bots(seats: [Seat], own: Size) -> Bool {
  every index, seat in seats { index == own or seat.is_bot() }
}

fn Room.play(edit self, play: Play, now: MonotonicTime) -> List<Notice> {
  claim if old @game is some(before) and fails refusal { refusal_of(before, play) == refusal }
  claim if succeeds {
    old @game is some(before)
      and after_play(before, play) is some(after)
      and announcement(old @seats, after, play) == result
      and @has_reached(after, old @seats)
  }

  edit game = @game else fail no_game
  make_move(edit game, play.mover, play.move)
  if play.move is :crank(_) and not game.is_over() { @turn_began = now }
  notices = announce(@seats, game, play)
  if game.is_over() {
    @last_game = @game.take()
    @seats.retain(seat => not seat.is_away())
    @seats = @seats.map(seat => Seat { ..seat, is_watching: seat.visitor is not none })
  }

  notices
}

fn Room.skip(edit self, skipper: Size, now: MonotonicTime) -> List<Notice> {
  game = @game else fail no_game
  seat = game.seat_on_turn()
  Seat { name, visitor, .. } = @seats[seat]
  if not @seats[seat].is_away() {
    still_here = "It's {name}'s turn, and they're still here."
    if @seats[seat].is_bot() or visitor == @seats[skipper].visitor {
      fail Refusal { reason: still_here }
    }

    time_left = turn_time - (now - @turn_began)
    if time_left > 0s {
      wait = time_left.round_up(1s).seconds().with_noun("second", "seconds")
      fail Refusal { reason: "{still_here} You can skip them in {wait}." }
    }
  }

  @play(Play { mover: seat, move: :crank(1), skipper }, now)
}

fn Room.replay(self, visitor: VisitorId) -> Notice {
  if @last_game is none {
    fail Refusal { reason: "The show comes at the end of a game." }
  }

  Notice { to: visitor, text: show.overture, cue: :play_show }
}

pub fn Room.show_frame(self, index: Size) -> Frame? {
  claim result == if @last_game is some(game) { show.frame(game, index) } else { none }

  show.frame(try @last_game, index)
}

spec fn Room.has_audience(self) -> Bool { @seats.any(seat => seat.is_watching) }

pub fn Room.stop_watching(edit self, visitor: VisitorId) {
  // It ends that visitor's show, and nobody else's.
  claim (old self).visitors().find(visitor) is some(own)
    and @seats == (old @seats).with_item_at(own, Seat { ..(old @seats)[own], is_watching: false })

  @seats[@seat_of(visitor)].is_watching = false
}

// ## Bots

// When the bot whose turn it is will play. It waits for as long as the game is empty.
pub fn Room.bot_due(self) -> MonotonicTime? {
  claim (result is not none) == (@level_on_turn() is not none and @has_company())
  claim if result is some(due) { due == @turn_began + 2s }

  is_playing = @seats[(try @game).seat_on_turn()].is_bot() and not @is_empty()
  if is_playing { @turn_began + bot_delay } else { none }
}

spec fn Room.has_company(self) -> Bool { @visitors().any(visitor => visitor is not none) }

spec fn Room.level_on_turn(self) -> Level? {
  if @seats[(try @game).seat_on_turn()].holder is :bot(level) { level } else { none }
}

// Plays a bot's whole turn, if one is due.
pub fn Room.play_bot(edit self, now: MonotonicTime) -> List<Notice> {
  spec is_due = (old self).has_company() and now >= old @turn_began + 2s

  // Nothing happens early, in an empty game, or on a person's turn.
  claim if not is_due or (old self).level_on_turn() is none {
    identical(self, old self) and result.size == 0
  }

  // Otherwise the moves that the bot chose are made and announced just as a person's are.
  claim if is_due and old @game is some(before) and (old self).level_on_turn() is some(level) {
    played_out(old @seats, before, moves_of(bot.choose_turn(before, level))) is some((after, told))
      and result == told
      and @has_reached(after, old @seats)
  }

  // That ends one turn, and starts the clock of the next, if there is one.
  claim if is_due and old @game is some(before) and (old self).level_on_turn() is not none {
    @latest_game()?.turns_taken == before.turns_taken + 1
      and @turn_began == if @game is none { old @turn_began } else { now }
  }

  game = @game else return []
  :bot(level) = @seats[game.seat_on_turn()].holder else return []
  if not (@bot_due() is some(due) and now >= due) { return [] }

  @play_turn(moves_of(bot.choose_turn(game, level)), now) catch _ {
    panic("a bot's moves are legal")
  }
}

fn Room.play_turn(edit self, moves: [Move], now: MonotonicTime) -> List<Notice> {
  proved require is_paints_and_crank(moves)
  claim if succeeds and old @game is some(before) {
    played_out(old @seats, before, moves) is some((after, told))
      and result == told
      and @has_reached(after, old @seats)
      and after.turns_taken == before.turns_taken + 1
      and @turn_began == if @game is none { old @turn_began } else { now }
  }

  game = @game else fail no_game
  mover = game.seat_on_turn()
  var notices = List<Notice>()
  spec before = game
  for index, move in moves {
    invariant played_out(old @seats, before, moves[..index]) is some((after, told))
      and notices == told
      and @has_reached(after, old @seats)
      and after.turns_taken == before.turns_taken + Int(index == moves.size)
    invariant @turn_began == if index < moves.size or @game is none { old @turn_began } else { now }

    notices.append(@play(Play { mover, move }, now))
  }

  notices
}

// The game once the player whose turn it is has made these moves, and what the room is told of
// them.
spec fn played_out(seats: [Seat], game: Game, moves: [Move]) -> (Game, [Notice])? {
  claim if result is some((after, _)) { after.players.size == game.players.size }

  if seats.size > max_players { return none }
  move = moves.last() else return (game, [])
  (before, told) = try played_out(seats, game, moves[..moves.size - 1])
  play = Play { mover: game.seat_on_turn(), move }
  after = try after_play(before, play)
  (after, told + try announcement(seats, after, play))
}

// To a proof, this is none if `announce` doesn't return. Only claims call it.
fn announcement(seats: [Seat], game: Game, play: Play) -> List<Notice>? {
  announce(seats, game, play)
}

spec fn is_paints_and_crank(moves: [Move]) -> Bool {
  moves.last() is some(:crank(_))
    and every index in 0..moves.size - 1 { moves[index] is :paint(_, _, _) }
}

fn moves_of(turn: Turn) -> List<Move> {
  claim is_paints_and_crank(result)
  claim result.size == turn.strokes.size + 1 and result.last() == :crank(turn.notches)
  claim every index, stroke in turn.strokes {
    result[index] == :paint(stroke.scenery, stroke.layer, stroke.ahead)
  }

  turn.strokes.map(stroke => Move.paint(stroke.scenery, stroke.layer, stroke.ahead))
    + [Move.crank(turn.notches)]
}
