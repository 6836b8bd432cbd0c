import ./fixtures { view_of }

const tree = Thing { scenery: :tree }
const near_tree = Thing { scenery: :tree, layer: :near }
const house = Thing { scenery: :house }
const sun = Thing { scenery: :sun }

test "one tree can't stand for two" {
  pattern = Pattern { layout: :anywhere, things: [tree, near_tree] }
  expect pattern.describe() == "tree, near tree anywhere"
  expect pattern.is_in(view_of(each("TREE . . . . tree", ". TREE . TREE . .")))
  expect not pattern.is_in(view_of(each("TREE . . . . .", "tree tree . . . .", ". . . . . .")))
}

test "a row can face either way and touch either edge, but can't have a gap or wrap around" {
  pattern = Pattern { layout: :row, things: [tree, house, sun] }
  expect pattern.describe() == "tree | house | sun in a row"
  expect pattern.is_in(view_of(each("tree HOUSE sun . . .", ". . . SUN house tree")))
  expect not pattern.is_in(
    view_of(each("tree house . sun . .", "house tree sun . . .", "sun . . . tree house"))
  )
}

// A slow model, which tries every way to give each remaining thing a column of its own.
fn can_place(pattern: Pattern, view: View, columns: List<Int>) -> Bool {
  thing = pattern.things.get(columns.size) else return true
  for column, sight in view {
    seen = sight else continue
    if columns.has(column) or seen.scenery != thing.scenery { continue }
    if thing.layer is some(layer) and layer != seen.layer { continue }
    if pattern.layout is :row and columns.last() is some(last) and (column - last).abs() != 1 {
      continue
    }

    if can_place(pattern, view, columns + [column]) { return true }
  }

  false
}

// With only two kinds of scenery, things often compete for the same sight.
data Draw { is_tree: Bool, layer: Layer? }

fn Draw.scenery(self) -> Scenery {
  if @is_tree { :tree } else { :hill }
}

test "a pattern matches just when each thing can have a column of its own" (
  layout: Layout,
  wanted: [Draw; 4],
  shown: [Draw; window_width],
) {
  var view: View = [none; window_width]
  for column, draw in shown {
    view[column] = draw.layer.map(layer => Sight { layer, scenery: draw.scenery() })
  }

  for size in 0..=wanted.size {
    things = wanted[..size].map(draw => Thing { scenery: draw.scenery(), layer: draw.layer })
    pattern = Pattern { layout, things }
    expect pattern.is_in(view) == can_place(pattern, view, [])
  }
}
