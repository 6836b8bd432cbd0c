// The rules of one game: whose turn it is, what they can draft, and what a crank scores.
import ./player { Player, Slot, Standing, grants_due, hand_size }
import ./scenery { Layer, Scenery, View }
import ./scroll { Notches, Panel, Scroll, has_entered, max_notches }

pub const min_players = 2
pub const max_players = 5
pub const actions_per_turn = 2
pub const tray_size = 5

// The walker's home, and enough on the road ahead for the first player to work with.
const opening: List<(Panel, Scenery)> = [
  (Panel { layer: :near, number: 0 }, :house),
  (Panel { layer: :far, number: 3 }, :hill),
  (Panel { layer: :far, number: 4 }, :sun),
  (Panel { layer: :near, number: 5 }, :tree),
  (Panel { layer: :far, number: 7 }, :house),
]

pub type MoveRefusal = game_over | not_your_turn | no_actions_left | not_in_tray

pub type Game {
  pub readonly players: List<Player>,  // In turn order. A player's index is their seat.
  pub readonly scroll: Scroll,
  pub readonly tray: List<Scenery> = [],  // The tiles that can be drafted.
  bag: List<Scenery>,
  pub readonly turns_taken: Size = 0,
  pub readonly actions_left: Size = actions_per_turn,
} where min_players <= players.size <= max_players
  // There are enough tiles left for every action that's left, so a refill can't empty the bag.
  claim @tray.size <= tray_size and @actions_left <= actions_per_turn
  claim @tray.size + @bag.size
    >= tray_size + @actions_left + actions_per_turn * (turns_for(@players.size) - @turns_taken - 1)
  // The game ends, so its counts can't overflow.
  claim @turns_taken <= turns_for(@players.size) and @scroll.position <= max_notches * @turns_taken
  // No move winds the scroll backward, or changes a panel that has entered the window.
  claim every method { @scroll.position >= old @scroll.position }
  claim every method {
    every panel: Panel {
      if has_entered(panel, old @scroll.position) {
        @scroll.tile(panel) == (old @scroll).tile(panel)
      }
    }
  }
  // So every view that the window has been through stays as it was, for the show.
  claim every method {
    every position in 0..=old @scroll.position {
      @scroll.view_at(position) == (old @scroll).view_at(position)
    }
  }
  // Only a paint changes a panel, and only a crank winds the scroll or ends the turn.
  claim every method except [paint] {
    every panel: Panel { @scroll.tile(panel) == (old @scroll).tile(panel) }
  }
  claim every method except [crank] {
    @scroll.position == old @scroll.position and @turns_taken == old @turns_taken
  }
  // Players keep their seats, and only a crank scores.
  claim every method { @players.size == old @players.size }
  claim every method {
    every seat in 0..@players.size { @players[seat].name == (old @players)[seat].name }
  }
  claim every method except [crank] {
    every seat in 0..@players.size { @players[seat].grants == (old @players)[seat].grants }
  }

// The bag has to last the longest game.
pub fn Game.new(take players: List<Player>, take bag: List<Scenery>) -> Game {
  require min_players <= players.size <= max_players
  require bag.size >= tray_size + actions_per_turn * players.size * rounds_for(players.size)

  var game = Game { players, scroll: Scroll(opening), bag }
  refill(edit game.tray, edit game.bag)
  game
}

// A tray that's full of one tile leaves nothing to choose, so a third copy stays in the bag for as
// long as there's anything else to draw.
fn refill(edit tray: List<Scenery>, edit bag: List<Scenery>) {
  proved require tray.size <= tray_size <= tray.size + bag.size
  claim never panics
  claim tray.size == tray_size and (old tray).is_prefix_of(tray)
  claim tray.size + bag.size == old tray.size + old bag.size

  while tray.size < tray_size {
    varied = bag.find_last_where(tile => tray.count(other => other == tile) < 2)
    tray.push(bag.remove(varied else (bag.size - 1)))
  }
}

// The tray and the bag as `refill` would leave them. Only claims call this.
fn refilled(take tray: List<Scenery>, take bag: List<Scenery>) -> (List<Scenery>, List<Scenery>) {
  proved require tray.size <= tray_size <= tray.size + bag.size

  refill(edit tray, edit bag)
  (tray, bag)
}

table rounds_for(player_count: Int) -> Int {
  2    => 10
  3    => 8
  4    => 6
  else => 5
}

spec fn turns_for(player_count: Int) -> Int { player_count * rounds_for(player_count) }

pub fn Game.rounds(self) -> Int { rounds_for(@players.size) }
pub fn Game.round(self) -> Int { @turns_taken / @players.size + 1 }
pub fn Game.is_over(self) -> Bool { @round() > @rounds() }
pub fn Game.seat_on_turn(self) -> Size { @turns_taken % @players.size }

pub fn Game.standings(self) -> List<Standing> { @players.map(player => player.standing()) }

// The players with the highest score, who share the win.
pub fn Game.leaders(self) -> List<Standing> {
  claim every player in @players {
    result.has(player.standing()) == every other in @players { other.points() <= player.points() }
  }

  claim every leader in result { @players.any(player => player.standing() == leader) }

  standings = @standings()
  standings.filter(leader => standings.all(other => other.score() <= leader.score()))
}

pub spec fn Game.is_turn_of(self, seat: Int) -> Bool {
  @turns_taken < @rounds() * @players.size and seat == @turns_taken % @players.size
}

spec fn Game.may_act(self, seat: Int) -> Bool { @is_turn_of(seat) and @actions_left > 0 }

// The two games are the same, apart from one player's hand and pile.
pub spec fn Game.differs_only_in_wishes(self, other: Game, owner: Size) -> Bool {
  owner < @players.size
    and identical(@scroll, other.scroll)
    and @tray == other.tray
    and @bag == other.bag
    and @turns_taken == other.turns_taken
    and @actions_left == other.actions_left
    and @players.size == other.players.size
    and every seat, player in @players {
      twin = other.players[seat]
      player.name == twin.name
        and player.grants == twin.grants
        and (seat == owner or player == twin)
    }
}

fn Game.check_turn(self, seat: Size) {
  if @is_over() { fail MoveRefusal.game_over }
  if seat != @seat_on_turn() { fail MoveRefusal.not_your_turn }
}

fn Game.check_action(self, seat: Size) {
  @check_turn(seat)
  if @actions_left == 0 { fail MoveRefusal.no_actions_left }
}

// Drafts a tile from the tray onto the scroll.
pub fn Game.paint(edit self, seat: Size, scenery: Scenery, layer: Layer, ahead: Int) {
  claim succeeds
    == ((old self).may_act(seat)
      and (old @tray).has(scenery)
      and (old @scroll).can_paint(layer, ahead))
  claim if fails { identical(self, old self) }

  // The tile leaves the tray and lands on the panel asked for, at the cost of one action.
  claim if succeeds {
    @scroll.has_gained(old @scroll, @scroll.panel_ahead(layer, ahead), scenery)
  }

  claim if succeeds {
    every tile: Scenery {
      @tray.count_of(tile) == (old @tray).count_of(tile) - Int(tile == scenery)
    }
  }

  claim if succeeds { @actions_left == old @actions_left - 1 }
  claim @players == old @players and @bag == old @bag

  @check_action(seat)
  index = @tray.find(scenery) else fail MoveRefusal.not_in_tray
  @scroll.paint(scenery, layer, ahead)
  _ = @tray.remove(index)
  @actions_left -= 1
}

// Gives up a wish for a new one.
pub fn Game.swap_wish(edit self, seat: Size, slot: Slot) {
  claim succeeds == (old self).may_act(seat)
  claim if fails { identical(self, old self) }

  // It replaces that one wish, at the cost of one action, and changes nothing else.
  claim if succeeds { @players[seat].has_redrawn((old @players)[seat], slot) }
  claim if succeeds { @actions_left == old @actions_left - 1 }
  claim every other, player in @players { other == seat or player == (old @players)[other] }
  claim identical(@scroll, old @scroll) and @tray == old @tray and @bag == old @bag

  @check_action(seat)
  @players[seat].replace_wish(slot)
  @actions_left -= 1
}

// Ends the turn.
pub fn Game.crank(edit self, seat: Size, notches: Notches) {
  // The player whose turn it is can always end it, and nobody else can.
  claim succeeds == (old self).is_turn_of(seat)
  claim never panics
  claim terminates
  claim if fails why {
    why == if @is_over() { MoveRefusal.game_over } else { :not_your_turn }
  }

  claim if fails { identical(self, old self) }
  claim if succeeds {
    @scroll.position == old @scroll.position + notches and @turns_taken == old @turns_taken + 1
  }

  // The next player gets all of their actions, and a full tray that has kept its tiles.
  claim if succeeds { @actions_left == actions_per_turn }
  claim if succeeds { @tray.size == tray_size and (old @tray).is_prefix_of(@tray) }

  // Everyone scores just those of their wishes that are in the view where the scroll stops.
  claim if succeeds {
    every index in 0..@players.size {
      before = (old @players)[index]
      @players[index].grants
        == before.grants
          + grants_due(before.hand, @scroll.view_at(@scroll.position), @scroll.position)
    }
  }

  // Nobody loses a wish that hasn't come true.
  claim every index, before in old @players {
    every slot, wish in before.hand {
      wish.comes_true(@scroll.view_at(@scroll.position)) or @players[index].hand[slot] == wish
    }
  }

  // Nobody's wishes have any effect on another player, or on the tiles that are drawn.
  claim if succeeds {
    every index, before in old @players {
      @players[index].cards() == before.cards_after(@scroll.view(), hand_size)
    }
  }

  claim if succeeds { (@tray, @bag) == refilled(old @tray, old @bag) }

  @check_turn(seat)
  @scroll.crank(notches)
  view = @scroll.view()
  for edit player in @players { player.grant_wishes(view, @scroll.position) }

  refill(edit @tray, edit @bag)
  @turns_taken += 1
  @actions_left = actions_per_turn
}

// Where a crank would stop, and what one player may know of it beforehand.
pub data Preview { position: Size, view: View, standings: List<Standing> }

// Only this seat's wishes are scored. Even a rival's points would give away a wish that hasn't come
// true yet.
pub fn Game.preview(self, seat: Size, notches: Notches) -> Preview {
  claim result.position == @scroll.position + notches
  claim result.view == @scroll.view_at(result.position)

  // I gain just those of my wishes that are in that view, and my rivals stay as they stand.
  claim result.standings.size == @players.size
  claim every index, player in @players {
    due = if index == seat { grants_due(player.hand, result.view, result.position) } else { [] }
    result.standings[index].name == player.name
      and result.standings[index].grants == player.grants + due
  }

  position = @scroll.position + notches
  view = @scroll.view_at(position)
  var player = copy @players[seat], standings = @standings()
  player.grant_wishes(view, position)
  standings[seat] = player.standing()
  Preview { position, view, standings }
}
