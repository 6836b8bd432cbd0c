import ./deal
import ./fixtures { stacked_game, view_of }
import ./scenery { View }

fn Game.scores(self) -> List<Int> { @standings().map(player => player.score()) }

test "a crank scores everyone's wishes, and a new wish waits for the next crank" {
  var game = stacked_game([:picnic, :rainbow, :shelter, :picnic], [:picnic])
  expect game.scores() == [0, 0]
  game.crank(0, 2)
  expect game.scroll.view() == view_of(". TREE sun . . house")
  expect game.scores() == [0, 0]  // The picnic's hill is behind the tree.

  game.paint(1, :hill, :far, 1)
  game.paint(1, :tree, :near, 1)
  game.crank(1, 1)
  expect game.scroll.view() == view_of("hill sun . . TREE hill")
  expect game.scores() == [3, 3]
  expect game.players[0].hand == [:picnic, :rainbow, :shelter]
  expect game.leaders().size == 2

  game.crank(0, 1)
  expect game.scores() == [6, 3]
  expect game.leaders().map(player => player.name) == ["Ann"]
}

test "a view that the crank only passes doesn't score" {
  var game = stacked_game([:picnic], [])
  game.crank(0, 2)
  game.paint(1, :hill, :far, 1)
  game.paint(1, :tree, :near, 1)
  game.crank(1, 3)
  expect game.scores() == [0, 0]
}

test "a turn has two actions, and the tray is refilled only when it ends" {
  var game = stacked_game([], [])
  game.paint(0, :sun, :near, 1)
  expect game.paint(0, :sun, :near, 2) fails :not_in_tray
  expect game.paint(0, :hill, :near, 1) fails :already_painted
  expect game.tray == [:hill, :tree, :house, :rain]

  game.swap_wish(0, 1)
  expect game.players[0].hand == [:avenue, :blue_ridge, :market_town]
  expect game.paint(0, :hill, :near, 2) fails :no_actions_left
  expect game.swap_wish(0, 0) fails :no_actions_left
  expect game.crank(1, 1) fails :not_your_turn

  game.crank(0, 1)
  expect game.tray.size == 5 and game.actions_left == 2
}

test "the tray gets a third copy of a tile only when the bag has nothing else" {
  players = stacked_game([], []).players
  hills = List.filled(45, Scenery.hill)
  others: List<Scenery> = [:sun, :tree, :tree]
  expect Game(players, others + hills).tray == [:hill, :hill, :tree, :tree, :sun]
  expect Game(players, hills).tray == hills[..5]
}

test "everyone gets as many turns, and the bag lasts even if they paint all they can" {
  (count, rounds) = each((2, 10), (3, 8), (4, 6), (5, 5))
  var game = deal.new_game(List.filled_by(count, seat => "player{seat}"))
  for _ in 0..rounds {
    for seat in 0..count {
      for ahead in 1..=2 { game.paint(seat, game.tray[0], :near, ahead) }
      game.crank(seat, 3)
    }
  }

  expect game.is_over()
  expect game.crank(0, 1) fails :game_over
}

type Ahead = Int where -1 <= it <= 7
data Turn { strokes: [(Layer, Ahead); 3], notches: Notches }

test "the finished scroll shows each view as it was played" (turns: [Turn; 20]) {
  var game = stacked_game([], []), seen = Map<Int, View>()
  for turn in turns {
    seat = game.seat_on_turn()
    for (layer, ahead) in turn.strokes {
      game.paint(seat, game.tray[0], layer, ahead) catch _ {}
    }

    game.crank(seat, turn.notches)
    seen[game.scroll.position] = game.scroll.view()
  }

  expect game.is_over() and seen.size == turns.size
  for position, view in seen { expect game.scroll.view_at(position) == view }
}
