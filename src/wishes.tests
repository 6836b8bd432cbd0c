import ./scenery { Sight, View, window_width }

test "every wish fits in the window, and needs all that it names" {
  wish = each(Wish.all)
  var view: View = [none; window_width]
  for column, thing in wish.things {
    view[column] = Sight { layer: thing.layer else :far, scenery: thing.scenery }
  }

  expect wish.is_in(view)
  view[each(0..wish.things.size)] = none
  expect not wish.is_in(view)
}

test "no two wishes have the same title or ask for the same view" {
  expect Set.of(Wish.all.map(wish => "{wish.title}")).size == Wish.all.size
  expect Set.of(Wish.all.map(wish => wish.pattern().describe())).size == Wish.all.size
}
