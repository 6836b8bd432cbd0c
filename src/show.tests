import ./fixtures { stacked_game }
import ./scenery { Layer }
import ./scroll { Notches, reach }
import ./wishes { Wish }

test "the show has every notch, and lingers where a wish came true" {
  var game = stacked_game([:picnic], [])
  game.paint(0, :sun, :near, 1)
  game.crank(0, 1)
  while not game.is_over() { game.crank(game.seat_on_turn(), 2) }

  frames = List.filled_by(50, index => index).filter_map(index => frame(game, index))
  expect frames.size == 41
  expect frames[0].text.starts_with("\nScene 1 of 40\n.===") and frames[0].time == 1s
  expect frames[1].text.starts_with("\nScene 2 of 40\n* Ann +3 Picnic") and frames[1].time == 3s
  expect frames[1].text.contains(" far hill = near tree == near sun ")
  expect frames[40].text.starts_with("\n~ The End ~\nScores: Ann 3, Bo 0\nAnn wins!\n")
}

type Ahead = Int where 1 <= it <= reach
data Turn { strokes: [(Layer, Ahead); 2], notches: Notches }

fn captions(text: Str) -> List<Str> { text.lines().filter(line => line.starts_with("* ")) }

test "each scene has the captions that its players saw" (hand: [Wish; 3], turns: [Turn; 20]) {
  var game = stacked_game(hand, Wish.all), tables = Map<Int, Text>()
  for turn in turns {
    seat = game.seat_on_turn()
    for (layer, ahead) in turn.strokes {
      game.paint(seat, game.tray[0], layer, ahead) catch :already_painted {}
    }

    game.crank(seat, turn.notches)
    tables[game.scroll.position] = screen.table_for(game, seat)
  }

  for position in 0..=game.scroll.position {
    scene = frame(game, position) else panic("each position has a scene")
    expect captions(scene.text) == captions(tables.get(position) else "")
  }
}
