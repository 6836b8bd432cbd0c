import ./fixtures { stacked_game }

test "the show has every notch, and lingers where a wish came true" {
  var game = stacked_game([:picnic], [])
  game.paint(0, :sun, :near, 1)
  game.crank(0, 1)
  while not game.is_over() { game.crank(game.seat_on_turn(), 2) }

  frames = List.filled_by(50, index => index).filter_map(index => frame(game, index))
  expect frames.size == 41
  expect frames[0].text.starts_with("\nScene 1 of 40\n.===") and frames[0].time == 1s
  expect frames[1].text.starts_with("\nScene 2 of 40\n* Ann +3 Picnic") and frames[1].time == 3s
  expect frames[1].text.contains(" far hill = near tree == near sun ")
  expect frames[40].text.starts_with("\n~ The End ~\nScores: Ann 3, Bo 0\nAnn wins!\n")
}
