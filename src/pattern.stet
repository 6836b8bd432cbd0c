// A pattern is what a wish asks to see. It's only ever matched against a View, so hidden scenery
// and scenery outside the window can't count.
import ./scenery { Layer, Scenery, Sight, View, window_width }

// One thing that a pattern names. With no layer, either one will do.
pub data Thing { scenery: Scenery, layer: Layer? = none }

// A row is in neighboring columns, in the order given or its mirror image.
pub type Layout = anywhere | row

pub data Pattern { layout: Layout, things: List<Thing> }

pub fn Thing.fits(self, sight: Sight?) -> Bool {
  sight is some(seen) and seen.scenery == @scenery and (@layer is none or @layer == seen.layer)
}

// Whether every sight that fits `other` also fits this thing.
fn Thing.covers(self, other: Thing) -> Bool {
  other.scenery == @scenery and (@layer is none or @layer == other.layer)
}

pub spec fn is_visible(thing: Thing, view: View) -> Bool {
  any column in 0..window_width {
    (thing.layer != :far and view[column] == Sight { layer: :near, scenery: thing.scenery })
      or (thing.layer != :near and view[column] == Sight { layer: :far, scenery: thing.scenery })
  }
}

pub fn Pattern.is_in(self, view: View) -> Bool {
  // A pattern matches only if everything that it names is visible at once.
  claim if result {
    every thing in @things { is_visible(thing, view) }
  }

  match @layout {
    :anywhere => has_enough(view, @things)
    :row => has_row(view, @things) or has_row(view, @things.reversed())
  }
}

// Each thing needs a sight of its own. That works out just when each has as many sights that fit it
// as there are things competing for those sights.
fn has_enough(view: View, things: [Thing]) -> Bool {
  things.all(thing => {
    view.count(sight => thing.fits(sight)) >= things.count(other => thing.covers(other))
  })
}

fn has_row(view: View, things: [Thing]) -> Bool {
  any start in 0..=window_width - things.size {
    every offset, thing in things { thing.fits(view[start + offset]) }
  }
}

pub fn Thing.describe(self) -> Text {
  if @layer is some(layer) { "{layer.name} {@scenery.name}" } else { @scenery.name }
}

pub fn Pattern.describe(self) -> Text {
  names = @things.map(thing => thing.describe())
  match @layout {
    :anywhere => "{names.join(", ")} anywhere"
    :row => "{names.join(" | ")} in a row"
  }
}
