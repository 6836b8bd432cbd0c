// A pattern is what a wish asks to see. It's only ever matched against a View, so hidden scenery
// and scenery outside the window can't count.
part proofs/pattern

import ./scenery { Layer, Scenery, Sight, View, window_width }

// One thing that a pattern names. With no layer, either one will do.
pub data Thing { scenery: Scenery, layer: Layer? = none }

// A row is in neighboring columns, in the order given or its mirror image.
pub type Layout = anywhere | row

pub data Pattern { layout: Layout, things: List<Thing> }

pub fn Thing.fits(self, sight: Sight?) -> Bool {
  sight is some(seen) and seen.scenery == @scenery and (@layer is none or @layer == seen.layer)
}

// Whether every sight that fits `other` also fits this thing.
fn Thing.covers(self, other: Thing) -> Bool {
  other.scenery == @scenery and (@layer is none or @layer == other.layer)
}

// The rule for matching, which shares no code with `is_in`: each thing that's named has a column of
// its own where it's visible, and a row's columns are side by side.
pub spec fn is_wholly_visible(layout: Layout, things: [Thing], view: View) -> Bool {
  any columns: List<Int> {
    is_placement(columns, things, view) and (layout is :anywhere or are_side_by_side(columns))
  }
}

spec fn is_placement(columns: [Int], things: [Thing], view: [Sight?]) -> Bool {
  columns.size == things.size and every index, column in columns {
    0 <= column < view.size
      and shows(view[column], things[index])
      and every earlier in 0..index { columns[earlier] != column }
  }
}

spec fn shows(sight: Sight?, thing: Thing) -> Bool {
  (thing.layer != :far and sight == Sight { layer: :near, scenery: thing.scenery })
    or (thing.layer != :near and sight == Sight { layer: :far, scenery: thing.scenery })
}

spec fn are_side_by_side(columns: [Int]) -> Bool {
  (every index, column in columns { column == columns[0] + index })
    or (every index, column in columns { column == columns[0] - index })
}

pub fn Pattern.is_in(self, view: View) -> Bool {
  claim result == is_wholly_visible(@layout, @things, view)

  match @layout {
    :anywhere => has_enough(view, @things)
    :row => has_row_either_way(view, @things)
  }
}

// Each thing needs a sight of its own. That works out just when each has as many sights that fit it
// as there are things competing for those sights.
fn has_enough(view: View, things: [Thing]) -> Bool {
  claim result == is_wholly_visible(:anywhere, things, view) by { counting_decides(view, things) }

  things.all(thing => {
    view.count(sight => thing.fits(sight)) >= things.count(other => thing.covers(other))
  })
}

fn has_row_either_way(view: View, things: [Thing]) -> Bool {
  claim result == is_wholly_visible(:row, things, view) by { sliding_decides(view, things) }

  has_row(view, things) or has_row(view, things.reversed())
}

fn has_row(view: View, things: [Thing]) -> Bool {
  claim result == has_start(view, things)

  any start in 0..=window_width - things.size {
    every offset, thing in things { thing.fits(view[start + offset]) }
  }
}

pub fn Thing.describe(self) -> Text {
  if @layer is some(layer) { "{layer.name} {@scenery.name}" } else { @scenery.name }
}

pub fn Pattern.describe(self) -> Text {
  names = @things.map(thing => thing.describe())
  match @layout {
    :anywhere => "{names.join(", ")} anywhere"
    :row => "{names.join(" | ")} in a row"
  }
}
