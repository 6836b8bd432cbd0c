import ./fixtures { stacked_game }
import ./scenery { Scenery }
import ./scroll { Panel }
import ./wishes { Wish }

test "a player sees the plan, the tray and their own wishes, but not the hill behind the tree" {
  var game = stacked_game([:rainbow], [:picnic])
  game.crank(0, 2)
  game.paint(1, :rain, :near, 6)
  expect table_for(game, 1).lines().last_items(10) == [
    "Scores: Ann 0, Bo 0",
    "",
    "     in the window                       < 1     2     3     4     5     6",
    "far  .     ?     sun   .     .     house < .     .     .     .     .     .",
    "near .     tree  .     .     .     .     < .     .     .     .     .     rain",
    "Tray: hill, tree, house, sun",
    "Your wishes:",
    "  1. Picnic           3 points: near tree, far hill, sun anywhere",
    "  2. The Avenue       7 points: house | tree | tree | house in a row",
    "  3. The Last Inn     7 points: house | tree | hill | rain in a row",
  ]
  expect prompt(game, 0) == "Round 1 of 10. It's Bo's turn.\n"
  expect prompt(game, 1).starts_with("Round 1 of 10. Your turn: paint or swap (1 left)")
}

test "what I see doesn't depend on a rival's wishes" (one: [Wish; 3], another: [Wish; 3]) {
  expect table_for(stacked_game([], one), 0) == table_for(stacked_game([], another), 0)
  expect table_for(stacked_game(one, []), 1) == table_for(stacked_game(another, []), 1)
}

test "everyone sees a wish that comes true, and who has won" {
  var game = stacked_game([:picnic], [])
  expect outcome(game) == "Scores: Ann 0, Bo 0\nAnn and Bo share the win!\n"
  game.paint(0, :sun, :near, 1)
  game.crank(0, 1)
  expect table_for(game, 1).contains("\n* Ann +3 Picnic: near tree, far hill, sun anywhere\n")
  expect outcome(game) == "Scores: Ann 3, Bo 0\nAnn wins!\n"
}

test "the plan is the same whatever is behind near scenery, or if nothing is" {
  column = each(0..window_width)
  front = (Panel { layer: :near, number: 2 + column }, each(Scenery.all))
  behind = (Panel { layer: :far, number: 1 + column }, each(Scenery.all))
  var bare = Scroll([front]), painted = Scroll([front, behind])
  bare.crank(1)
  painted.crank(1)
  expect plan(painted) == plan(bare)
}
