import ./fixtures { view_of }
import ./scenery { Layer }

test "each thing is drawn in its own column, with the walker on the road below" {
  expect draw(view_of("HOUSE . RAIN hill sun TREE"), 0).lines() == [
    `.==========================================================================.`,
    `||        (                 .--..--.                 \ | /       .%%%%.   ||`,
    `||   _____||               (        )      /\       -- O --    .%%%%%%%%. ||`,
    `||  /      \                '------'      /  \/\     / | \     %%%%%%%%%% ||`,
    `|| /________\ ............  / / / / / .../    \ \.............  '%%\/%%'  ||`,
    `|| | []  __ |              / / / / /                               ||     ||`,
    `|| |____|__||             ~~~~~~~~~~~                           ,,/__\,,  ||`,
    `||                             o                                          ||`,
    `||                            /|\                                         ||`,
    `||_______.________,____o______/ \_.________,____o__________.________,____o||`,
    `'= near house ============ near rain == far hill == far sun == near tree =='`,
  ]
}

test "the frame is square whatever is in it" (view: View, position: u8) {
  expect draw(view, position).lines().all(line => line.size == width + 4)
}

test "every sight has a drawing of its own, and changes only its own column" {
  (column, blank) = (each(0..window_width), view_of(". . . . . ."))
  (left, right) = (2 + column * column_width, 2 + (column + 1) * column_width)
  var drawings = Set<Text>()
  for layer in Layer.all {
    for scenery in Scenery.all {
      var view = copy blank
      view[column] = Sight { layer, scenery }
      lines = draw(view, 0).lines().map(line => "{line}")
      for row, line in draw(blank, 0).lines() {
        expect lines[row][..left] == line[..left] and lines[row][right..] == line[right..]
      }

      expect lines[lines.size - 1][left..right].contains(" {layer.name} {scenery.name} ")
      drawings.add(lines[1..=height].map(line => "{line[left..right]}").join("\n"))
    }
  }

  expect drawings.size == Layer.all.size * Scenery.all.size
}
