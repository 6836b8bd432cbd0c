// One room: who sits in it, and what each of them is told when something happens there. This
// file has its state and its commands, and the parts in room/ do the work.
part room/seating, room/keys, room/turns, room/audience, room/bots
part room/specs, room/privacy, proofs/privacy

import codec
import rate_limit { Bucket, BucketLimit }
import sha256
import ./bot { Level, Turn }
import ./deal
import ./game { Game, max_players, min_players }
import ./news { announce, away_notice, is_for, prompt_and_reminder, table_and_prompt, tell_each }
import ./outbox { Notice, VisitorId }
import ./play { Play, explain_move, make_move }
import ./protocol { Move, Name, Refusal, RoomCommand }
import ./screen
import ./scroll { Notches }
import ./seat { Exit, Seat }
import ./show { Frame }

pub type Room {
  name: Name,
  seats: List<Seat> = [],  // During a game, these are in the same order as its players.
  game: Game? = none,
  // When the latest turn began, even if its game has since ended.
  pub readonly turn_began: MonotonicTime = MonotonicTime.distant_past(),
  last_departure: MonotonicTime = MonotonicTime.distant_past(),
  last_game: Game? = none,  // Kept for its show, until the next game starts.
  // The keys of the latest game's players, which outlast their seats.
  player_keys: List<Text> = [],
  allowances: [Bucket?; max_players] = [none; max_players],  // Each chair's share of `seat_pace`.
}
  claim if @game is some(game) {
    @seats.size == game.players.size
      and every index, seat in @seats { seat.name == game.players[index].name }
  }
  // No two players share a name.
  claim every index, seat in @seats {
    every earlier in 0..index { @seats[earlier].name != seat.name }
  }
  // Nobody sits in a bot's seat, and a bot never holds up a new game by watching the show.
  claim every seat in @seats {
    if seat.is_bot() { seat.visitor is none and not seat.is_watching }
  }
  // A game is put away for the show as soon as it's over, and there's no show during a game.
  claim if @game is some(game) { not game.is_over() and @last_game is none }
  claim every method { @name == old @name }
  // Coming and going never changes a game or its show.
  claim every method except [run, start, play, skip, play_bot, play_turn] {
    identical(@game, old @game) and identical(@last_game, old @last_game)
  }
  claim every method except [run, start] { @player_keys == old @player_keys }
  claim every method except [run, start, play, skip, play_bot, play_turn, rejoin] {
    @turn_began == old @turn_began
  }
  claim every method except [leave] { @last_departure == old @last_departure }
  claim every method except [run, join, add_seat, rejoin, spend_allowance] {
    @allowances == old @allowances
  }
  // Nothing takes the show from a player who is still watching it.
  claim every method {
    if (old self).has_audience() and old @game is none { identical(@last_game, old @last_game) }
  }

const no_game = Refusal { reason: "No game is being played. Type start to begin one." }
const game_in_play = Refusal { reason: "A game is already being played." }

pub fn Room.new(name: Name) -> Room { Room { name } }

pub fn Room.run(
  edit self,
  visitor: VisitorId,
  command: RoomCommand,
  now: MonotonicTime,
) -> List<Notice> fails Refusal {
  claim if fails or command is :look | :hint | :preview(_) | :show { identical(self, old self) }

  // While I'm at the table and it's my turn, nothing that anyone else sends changes the room,
  // except a skip once I've had five minutes.
  claim if old @game is some(before) and (old @seats)[before.seat_on_turn()].visitor is some(me) {
    visitor == me or identical(self, old self) or (command is :skip and now - old @turn_began >= 5m)
  }

  // A move or a skip is played just when its sender may ask for it and the game accepts it.
  claim if command is :move(_) | :skip {
    succeeds
      == (old @game is some(before)
        and (old self).play_for(visitor, command, now) is some(play)
        and after_play(before, play) is not none)
  }

  claim if succeeds and command is :move(_) | :skip {
    @has_played(old self, visitor, command, now, result)
  }

  // A player who is away can't hold up the game, and one who is here can only for five minutes.
  // A bot can't be skipped.
  claim if command is :skip {
    succeeds
      == (old @game is some(before) and match (old @seats)[before.seat_on_turn()].visitor {
        none => (old @seats)[before.seat_on_turn()].holder is :person(_)
        some(player) => player != visitor and now - old @turn_began >= 5m
      })
  }

  // The clock starts with each turn, and no other command restarts it. The last crank begins none.
  claim @turn_began
    == if succeeds and command is :start | :skip | :move(:crank(_)) and @game is not none {
      now
    } else {
      old @turn_began
    }

  // No game is started over one that's being played, or over its show.
  claim if command is :start {
    succeeds == (old @game is none and @seats.size >= min_players and not (old self).has_audience())
      and @seats == old @seats
  }

  // Only a new game changes whose keys will get its result.
  claim @player_keys
    == if succeeds and command is :start {
      @seats.filter_map(seat => seat.key())
    } else {
      old @player_keys
    }

  // A bot is seated last, and only a bot is dismissed. Neither happens during a game.
  claim if succeeds and command is :add_bot(name, level) {
    old @game is none
      and @seats.last() is some(added)
      and @seats
        == old @seats + [Seat { name, holder: :bot(level), visitor: none, chair: added.chair }]
  } else {
    @allowances == old @allowances
  }

  claim if succeeds and command is :dismiss(name) {
    old @game is none
      and (old @seats).find_where(seat => seat.name == name) is some(index)
      and (old @seats)[index].holder is :bot(_)
      and @seats == (old @seats).without(index)
  }

  // A hint is given just when it's my turn and all my rivals are bots. It's a hard bot's turn, and
  // only I read it.
  claim if command is :hint {
    succeeds
      == (@game is some(game)
        and @visitors().find(visitor) == game.seat_on_turn()
        and every index, seat in @seats { index == game.seat_on_turn() or seat.holder is :bot(_) })
  }

  claim if succeeds and command is :hint and @game is some(game) {
    result == [Notice { to: visitor, text: screen.hint(bot.choose_turn(game, :hard)) }]
  }

  // Anyone in a game may preview. It's for their own seat, and only they read it.
  claim if command is :preview(_) { succeeds == (@game is not none) }
  claim if succeeds and command is :preview(notches) and @game is some(game) {
    @visitors().find(visitor) is some(own)
      and result is [notice]
      and is_for(notice, @seats[own])
      and notice.text == screen.preview(game, own, notches) + prompt_and_reminder(@seats, game, own)
  }

  seat = @seat_of(visitor)
  match command {
    :add_bot(name, level) => @add_seat(Seat { name, holder: :bot(level), visitor: none }, now)
    :dismiss(name) => @dismiss(name)
    :start => @start(seat, now)
    :look => [Notice { to: visitor, text: @look(seat) }]
    :hint => [Notice { to: visitor, text: @hint(seat) }]
    :preview(notches) => [Notice { to: visitor, text: @preview(seat, notches) }]
    :skip => @skip(seat, now)
    :show => [@replay(visitor)]
    :move(move) => @play(Play { mover: seat, move }, now)
  }
}
