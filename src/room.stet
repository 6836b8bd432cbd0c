// One room: who sits in it, and what each of them is told when something happens there. This
// file has its state and its commands, and the parts in room/ do the work.
part room/seating, room/keys, room/turns, room/audience, room/bots
part room/specs, room/privacy, proofs/privacy

import codec
import sha256
import ./bot { Level, Turn }
import ./deal
import ./game { Game, max_players, min_players }
import ./news { announce, away_notice, is_for, prompt_and_reminder, table_and_prompt, tell_each }
import ./outbox { Notice, VisitorId }
import ./pacing { Allowances }
import ./play { Play, explain_move, make_move }
import ./protocol { Move, Name, Refusal, RoomCommand }
import ./screen
import ./scroll { Notches }
import ./seat { Exit, Holder, Seat }
import ./show { Frame }

pub type Room {
  name: Name,
  // In turn order. During a game, an index here is the number that Game knows that player by.
  seats: List<Seat> = [],
  game: Game? = none,
  // When the latest turn began, even if its game has since ended.
  pub readonly turn_began: MonotonicTime = MonotonicTime.distant_past(),
  last_departure: MonotonicTime = MonotonicTime.distant_past(),
  last_game: Game? = none,  // Kept for its show, until the next game starts.
  // The keys of the latest game's players, which outlast their seats.
  player_keys: List<Text> = [],
  allowances: Allowances = Allowances(),
}
  claim if @game is some(game) {
    @seats.size == game.players.size
      and every index, seat in @seats { seat.name == game.players[index].name }
  }
  // No two players share a name.
  claim every index, seat in @seats {
    every earlier in 0..index { @seats[earlier].name != seat.name }
  }
  // Nobody sits in a bot's seat, and a bot never holds up a new game by watching the show.
  claim every seat in @seats {
    if seat.is_bot() { seat.visitor is none and not seat.is_watching }
  }
  // A game is put away for the show as soon as it's over, and there's no show during a game.
  claim if @game is some(game) { not game.is_over() and @last_game is none }
  claim every method { @name == old @name }
  // Coming and going never changes a game or its show.
  claim every method except [run, start, play, skip, play_bot, play_turn] {
    identical(@game, old @game) and identical(@last_game, old @last_game)
  }
  claim every method except [run, start] { @player_keys == old @player_keys }
  claim every method except [run, start, play, skip, play_bot, play_turn, rejoin] {
    @turn_began == old @turn_began
  }
  claim every method except [leave] { @last_departure == old @last_departure }
  claim every method except [run, join, add_seat, rejoin] { @allowances == old @allowances }
  // Nothing takes the show from a player who is still watching it.
  claim every method {
    if (old self).has_audience() and old @game is none { identical(@last_game, old @last_game) }
  }

const no_game = Refusal { reason: "No game is being played. Type start to begin one." }
const game_in_play = Refusal { reason: "A game is already being played." }

pub fn Room.new(name: Name) -> Room { Room { name } }

pub fn Room.run(
  edit self,
  visitor: VisitorId,
  command: RoomCommand,
  now: MonotonicTime,
) -> List<Notice> fails Refusal {
  // A refusal changes nothing, and nor does a command that only reads.
  claim if fails or command is :look | :hint | :preview(_) | :show { identical(self, old self) }

  // A command is accepted just when it should be, and then does what it should.
  claim if (old self).should_accept(visitor, command, now) is some(verdict) { succeeds == verdict }
  claim if succeeds { @has_obeyed(old self, visitor, command, now, result) }
  claim if succeeds { @has_kept_records(old self, command, now) }

  // Nobody can take my turn from me in its first five minutes, or hold up the game for longer.
  claim @has_respected_turn(old self, visitor, command, now)
  claim if command is :skip { succeeds == (old self).is_held_up(visitor, now) }

  own = @index_of(visitor)
  match command {
    :add_bot(name, level) => @add_seat(name, :bot(level), none, now)
    :dismiss(name) => @dismiss(name)
    :start => @start(own, now)
    :look => [Notice { to: visitor, text: @look(own) }]
    :hint => [Notice { to: visitor, text: @hint(own) }]
    :preview(notches) => [Notice { to: visitor, text: @preview(own, notches) }]
    :skip => @skip(own, now)
    :show => [@replay(visitor)]
    :move(move) => @play(Play { mover: own, move }, now)
  }
}
