import ./fixtures { view_of }

test "a near tree overtakes a far house, hides it, and uncovers it again" {
  var scroll = Scroll([])
  scroll.paint(:house, :far, 1)
  scroll.paint(:tree, :near, 3)
  expect scroll.view() == view_of(". . . . . .")
  for expected in [
    ". . . . . house", ". . . . TREE .", ". . TREE house . .", "TREE . house . . .",
  ] {
    scroll.crank(1)
    expect scroll.view() == view_of(expected)
  }
}

test "only a blank panel that's ahead of the window and within reach can be painted" {
  var scroll = Scroll([])
  layer = each(Layer.all)
  scroll.crank(2)
  expect scroll.paint(:sun, layer, each(0, -5, -6, Int.min_value())) fails :entered_window
  expect scroll.paint(:sun, layer, each(7, Int.max_value())) fails :out_of_reach
  scroll.paint(:sun, layer, 6)
  expect scroll.paint(:rain, layer, 6) fails :already_painted
}

test "the longest crank brings all of the near panels within reach into the window" {
  var scroll = Scroll([])
  scroll.paint(:sun, :near, 1)
  scroll.paint(:rain, :near, reach)
  scroll.crank(max_notches)
  expect scroll.view() == view_of("SUN . . . . RAIN")
}
