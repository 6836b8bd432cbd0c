// One room: who sits in it, and what each of them is told when something happens there.
import codec
import sha256
import ./deal
import ./game { Game, MoveRefusal, max_players, min_players }
import ./outbox { Notice, VisitorId }
import ./protocol { Move, Name, Refusal, RoomCommand }
import ./screen
import ./scroll { Notches, PaintRefusal }
import ./show { Frame }

// During a game, a seat is kept for a player who is away, and has no visitor. Whoever knows the key
// can take the seat.
data Seat { name: Name, key: Text, visitor: VisitorId? }

pub type Room {
  name: Name,
  seats: List<Seat> = [],  // During a game, these are in the same order as its players.
  game: Game? = none,
  last_game: Game? = none,  // Kept for its show, until the next game starts.
}
  claim if @game is some(game) {
    @seats.size == game.players.size
      and every index, seat in @seats { seat.name == game.players[index].name }
  }
  // A game that's over is put away, or it would block the next one.
  claim if @game is some(game) { not game.is_over() }
  // Coming and going never changes a game or its show.
  claim every method except [run, start, play, skip, end_turn] {
    identical(@game, old @game) and identical(@last_game, old @last_game)
  }

const no_game = Refusal { reason: "No game is being played. Type start to begin one." }

pub fn Room.new(name: Name) -> Room { Room { name } }

// ## Seats

pub fn Room.is_empty(self) -> Bool { @seats.all(seat => seat.visitor is none) }
pub fn Room.has_free_seat(self) -> Bool { @game is none and @seats.size < max_players }

pub fn Room.roll_call(self) -> Text { "In {@name}: {@seats.map(seat => seat.name).join(", ")}.\n" }

// Who is in each seat.
spec fn Room.visitors(self) -> [VisitorId?] { @seats.map(seat => seat.visitor) }

pub fn Room.join(edit self, visitor: VisitorId, name: Name) -> List<Notice> {
  // It only ever adds a seat, and never during a game.
  claim if succeeds {
    @game is none and @visitors() == (old self).visitors() + [visitor]
  }

  claim if fails { identical(self, old self) }

  if not @has_free_seat() { fail Refusal { reason: "That room has no free seat." } }
  if @seats.any(seat => seat.name == name) {
    fail Refusal { reason: "Someone in that room has that name." }
  }

  key = codec.hex(Random.bytes(16))
  @seats.push(Seat { name, key, visitor })
  hint = if @seats.size >= min_players { "Type start when everyone is here.\n" } else { "" }
  [Notice { to: visitor, text: "To come back mid-game: rejoin {@name} {key}\n" }]
    + tell_each(@seats, _ => "{name} joins. {@roll_call()}{hint}")
}

pub fn Room.seat_with_key(self, key: Str) -> Size? {
  claim result == @seats.find_where(seat => seat.key == key)

  @seats.find_where(seat => sha256.constant_time_eq(seat.key, key))
}

pub fn Room.visitor_in(self, seat: Size) -> VisitorId? { @seats[seat].visitor }

pub fn Room.rejoin(edit self, visitor: VisitorId, seat: Size) -> List<Notice> {
  claim @visitors() == (old self).visitors().with_item_at(seat, visitor)

  @seats[seat].visitor = visitor
  tell_each(@seats, _ => "{@seats[seat].name} is back.\n")
    + [Notice { to: visitor, text: @look(seat) }]
}

pub fn Room.leave(edit self, visitor: VisitorId) -> List<Notice> {
  // Nobody else loses their seat. During a game, the leaver's is kept, and they're away.
  claim every other in old @seats { other.visitor == visitor or @seats.has(other) }
  claim if @game is not none {
    (old self).visitors().find(visitor) is some(own)
      and @visitors() == (old self).visitors().with_item_at(own, none)
  }

  seat = @seat_of(visitor)
  name = @seats[seat].name
  if @game is none {
    _ = @seats.remove(seat)
    return tell_each(@seats, _ => "{name} leaves. {@roll_call()}")
  }

  @seats[seat].visitor = none
  tell_each(@seats, _ => away_notice(name))
}

fn away_notice(name: Name) -> Text {
  "{name} is away. When it's their turn, you can wait or type skip.\n"
}

fn Room.seat_of(self, visitor: VisitorId) -> Size {
  @seats.find_where(seat => seat.visitor == visitor) else panic("a visitor's room has their seat")
}

// ## Playing

pub fn Room.run(edit self, visitor: VisitorId, command: RoomCommand) -> List<Notice> fails Refusal {
  claim if fails or command is :look | :show { identical(self, old self) }

  // While I'm at the table and it's my turn, nothing that anyone else sends changes the room.
  claim if old @game is some(before) and (old @seats)[before.seat_on_turn()].visitor is some(me) {
    visitor == me or identical(self, old self)
  }

  // A move is played for its sender's own seat, just as they gave it, if the game accepts it.
  claim if command is :move(move) {
    if old @game is some(before)
        and (old self).visitors().find(visitor) is some(own)
        and after_move(before, own, move) is some(after) {
      succeeds and @has_reached(after)
    } else {
      fails
    }
  }

  // A turn can be skipped just when its player is away, and that only cranks one notch.
  claim if command is :skip {
    if old @game is some(before) and (old @seats)[before.seat_on_turn()].visitor is none {
      succeeds
        and after_move(before, before.seat_on_turn(), :crank(1)) is some(after)
        and @has_reached(after)
    } else {
      fails
    }
  }

  // No command unseats anyone, or starts a game over one that's being played.
  claim every held in old @seats { held.visitor is none or @seats.has(held) }
  claim if command is :start {
    succeeds == (old @game is none and @seats.size >= min_players)
  }

  seat = @seat_of(visitor)
  match command {
    :start => @start(seat)
    :look => [Notice { to: visitor, text: @look(seat) }]
    :skip => @skip(seat)
    :show => [@replay(visitor)]
    :move(move) => @play(seat, move)
  }
}

// The game as a move would leave it, or none if it refuses the move. Only claims call this.
fn after_move(game: Game, seat: Size, move: Move) -> Game? {
  var after = copy game
  {
    match move {
      :paint(scenery, layer, ahead) => after.paint(seat, scenery, layer, ahead)
      :swap(slot) => after.swap_wish(seat, slot)
      :crank(notches) => after.crank(seat, notches)
    }
  } catch _ {
    return none
  }

  after
}

// This is the game that's being played, or if it's over, the one that's kept for the show.
spec fn Room.has_reached(self, game: Game) -> Bool {
  if game.is_over() {
    @game is none and identical(@last_game, game)
  } else {
    identical(@game, game)
  }
}

fn Room.start(edit self, starter: Size) -> List<Notice> {
  if @game is not none { fail Refusal { reason: "A game is already being played." } }
  if @seats.size < min_players {
    fail Refusal { reason: "A game needs at least {min_players} players." }
  }

  @game = deal.new_game(@seats.map(seat => seat.name))
  @last_game = none
  tell_each(@seats, seat => "{@seats[starter].name} starts the game.\n{@look(seat)}")
}

fn Room.look(self, seat: Size) -> Text {
  game = @game else return @roll_call()
  next = @seats[game.seat_on_turn()]
  reminder = if next.visitor is none { away_notice(next.name) } else { "" }
  screen.table_for(game, seat) + screen.prompt(game, seat) + reminder
}

fn Room.play(edit self, mover: Size, move: Move) -> List<Notice> {
  name = @seats[mover].name
  edit game = @game else fail no_game
  (news, aside) = match move {
    :paint(scenery, layer, ahead) => {
      make_move(edit game, mover, move)
      ("{name} paints {scenery.name} on {layer.name} {ahead}.\n", screen.workbench(game))
    }
    :swap(_) => {
      make_move(edit game, mover, move)
      ("{name} swaps a wish.\n", screen.hand(game.players[mover]))
    }
    :crank(notches) => {
      return @end_turn(mover, notches, "{name} cranks {notches.with_noun("notch", "notches")}.")
    }
  }

  prompt = screen.prompt(game, mover)
  tell_each(@seats, seat => if seat == mover { news + aside + prompt } else { news })
}

fn Room.skip(edit self, skipper: Size) -> List<Notice> {
  game = @game else fail no_game
  seat = game.seat_on_turn()
  Seat { name, visitor, .. } = @seats[seat]
  if visitor is not none {
    fail Refusal { reason: "It's {name}'s turn, and they're still here." }
  }

  @end_turn(seat, 1, "{@seats[skipper].name} cranks 1 notch for {name}.")
}

// Cranks for a seat, and shows everyone where the scroll has stopped.
fn Room.end_turn(edit self, mover: Size, notches: Notches, news: Str) -> List<Notice> {
  edit game = @game else fail no_game
  make_move(edit game, mover, :crank(notches))
  if not game.is_over() { return tell_each(@seats, seat => "\n{news}\n{@look(seat)}") }

  notices = tell_each(@seats, seat => "\n{news}\n{screen.table_for(game, seat)}{show.overture}")
  @last_game = @game.take()
  @seats.retain(seat => seat.visitor is not none)
  notices.map(notice => Notice { ..notice, cue: :play_show })
}

fn Room.replay(self, visitor: VisitorId) -> Notice {
  if @last_game is none {
    fail Refusal { reason: "The show comes at the end of a game." }
  }

  Notice { to: visitor, text: show.overture, cue: :play_show }
}

pub fn Room.show_frame(self, index: Size) -> Frame? {
  claim result == if @last_game is some(game) { show.frame(game, index) } else { none }

  show.frame(try @last_game, index)
}

// Words a notice for each player who is here.
fn tell_each(seats: [Seat], text_for: fn(Size) -> Text) -> List<Notice> {
  var notices = List<Notice>()
  for index, seat in seats {
    if seat.visitor is some(to) { notices.push(Notice { to, text: text_for(index) }) }
  }

  notices
}

fn make_move(edit game: Game, seat: Size, move: Move) fails Refusal {
  {
    match move {
      :paint(scenery, layer, ahead) => game.paint(seat, scenery, layer, ahead)
      :swap(slot) => game.swap_wish(seat, slot)
      :crank(notches) => game.crank(seat, notches)
    }
  } catch refusal {
    reason = match refusal {
      MoveRefusal(why) => explain_move(why)
      PaintRefusal(why) => explain_paint(why)
    }

    fail Refusal { reason }
  }
}

table explain_move(refusal: MoveRefusal) -> Str {
  :game_over       => "The game is over."
  :not_your_turn   => "It isn't your turn."
  :no_actions_left => "You've taken both of your actions. Now crank 1, 2 or 3."
  :not_in_tray     => "That tile isn't in the tray."
}

table explain_paint(refusal: PaintRefusal) -> Str {
  :entered_window  => "That panel has already entered the window."
  :out_of_reach    => "You can only reach the six panels ahead of the window."
  :already_painted => "That panel is already painted."
}
