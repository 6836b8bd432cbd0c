import ./deal
import ./player { Player }

// A new game with this tray, in which both players hold this hand.
fn game_with(tray: [Scenery], hand: [Wish]) -> Game {
  players = ["ann", "rex"].map(name => Player(name, hand + [Wish.avenue]))
  game = Game(players, List.filled(40, Scenery.hill) + tray.reversed())
  expect game.tray == tray
  game
}

fn far(scenery: Scenery, ahead: Ahead) -> Stroke { Stroke { scenery, layer: :far, ahead } }
fn near(scenery: Scenery, ahead: Ahead) -> Stroke { Stroke { scenery, layer: :near, ahead } }

test "a bot takes the most points that its level can reach" {
  var game = game_with([:tree, :house, :sun, :tree, :rain], [:lone_pine, :shelter, :long_way_home])
  game.crank(0, 1)
  expect choose_turn(game, :hard)
    == Turn { strokes: [near(:tree, 1), near(:rain, 2)], notches: 2, points: 4 }
  expect choose_turn(game, :easy) == Turn { strokes: [near(:rain, 1)], notches: 1, points: 2 }
}

test "when nothing scores, a bot paints what its wishes name on the first blank far panels" {
  var game = game_with([:sun, :house, :rain, :hill, :sun], [:neighbors, :blue_ridge, :deep_woods])
  game.crank(0, 1)
  expect choose_turn(game, :hard)
    == Turn { strokes: [far(:house, 2), far(:hill, 3)], notches: 1, points: 0 }
  expect choose_turn(game, :easy) == Turn { strokes: [far(:house, 2)], notches: 1, points: 0 }
}

test "when nothing scores and the far panels run out, a bot paints fewer" {
  var game = game_with([:sun, :sun, :rain, :rain, :hill], [:avenue, :last_inn, :postcard])
  for ahead in [5, 6] { game.paint(0, :sun, :far, ahead) }
  game.crank(0, 1)
  for ahead in [2, 3] { game.paint(1, :rain, :far, ahead) }
  game.crank(1, 1)
  game.paint(0, :hill, :far, 5)
  game.paint(0, :hill, :far, 6)
  game.crank(0, 1)
  expect choose_turn(game, :hard) == Turn { strokes: [far(:hill, 6)], notches: 1, points: 0 }
  game.paint(1, :hill, :far, 6)
  expect choose_turn(game, :hard) == Turn { strokes: [], notches: 1, points: 0 }
}

test "one tile in the tray can't be painted twice" {
  game = game_with([:house, :sun, :sun, :rain, :rain], [:neighbors, :blue_ridge, :deep_woods])
  expect choose_turn(game, :hard) == Turn { strokes: [far(:house, 1)], notches: 1, points: 0 }
}

// A slow model, which plays every turn of up to this many paints on a copy of the game.
fn every_turn(game: Game, paints: Int) -> List<Turn> {
  seat = game.seat_on_turn()
  var turns = List<Turn>()
  for notches in 1..=3 {
    var after = copy game
    after.crank(seat, notches)
    points = after.standings()[seat].score() - game.standings()[seat].score()
    turns.push(Turn { strokes: [], notches, points })
  }

  if paints == 0 { return turns }
  for scenery in Scenery.all {
    for ahead in 1..=6 {
      for stroke in [far(scenery, ahead), near(scenery, ahead)] {
        var after = copy game
        after.paint(seat, scenery, stroke.layer, ahead) catch _ { continue }
        for rest in every_turn(after, paints - 1) {
          turns.push(Turn { ..rest, strokes: [stroke] + rest.strokes })
        }
      }
    }
  }

  turns
}

data Opening { strokes: [Stroke; 2], notches: Notches }

test "a bot's turn is the best of all that the game accepts" (
  level: Level,
  openings: [Opening; 3],
  already_painted: [Stroke?; 2],
) {
  var game = deal.new_game(["ann", "rex"])
  for opening in openings {
    for stroke in opening.strokes { try_stroke(edit game, stroke) }
    game.crank(game.seat_on_turn(), opening.notches)
  }

  for stroke in already_painted { try_stroke(edit game, stroke else continue) }

  chosen = choose_turn(game, level)
  turns = every_turn(game, if level is :easy { 1 } else { 2 })
  expect turns.has(chosen)
  expect turns.all(turn => turn.points <= chosen.points)
  expect chosen.strokes.map(stroke => (stroke.layer is :near, stroke.ahead)).is_sorted()
  if chosen.points > 0 {
    ties = turns.filter(turn => turn.points == chosen.points)
    expect ties.all(tie => (chosen.strokes.size, chosen.notches) <= (tie.strokes.size, tie.notches))
  } else {
    expect chosen.notches == 1 and chosen.strokes.all(stroke => stroke.layer is :far)
  }
}

fn try_stroke(edit game: Game, stroke: Stroke) {
  game.paint(game.seat_on_turn(), stroke.scenery, stroke.layer, stroke.ahead) catch _ {}
}
