// The scroll: two layers of panels that wind from right to left past the window.
import ./scenery { Layer, Scenery, Sight, View, window_width }

// How many panels ahead of the window a brush can reach.
pub const reach = 6
pub const max_notches = 3

pub type Notches = Int where 1 <= it <= max_notches
pub type Column = Int where 0 <= it < window_width

// Each layer's panels are numbered from 0, at the start of the scroll.
pub data Panel { layer: Layer, number: Int }

pub type PaintRefusal = entered_window | out_of_reach | already_painted

pub type Scroll {
  tiles: Map<Panel, Scenery> = Map(),
  pub readonly position: Size = 0,  // How many notches it has been wound.
}
  // The scroll never winds backward.
  claim every method { @position >= old @position }
  // Nothing can be painted once it has entered the window.
  claim every method {
    every panel: Panel {
      if has_entered(panel, old @position) { @tile(panel) == (old self).tile(panel) }
    }
  }
  // Paint is never removed or painted over.
  claim every method {
    every panel: Panel {
      (old self).tile(panel) is none or @tile(panel) == (old self).tile(panel)
    }
  }

pub spec fn has_entered(panel: Panel, position: Int) -> Bool {
  panel.number - position * panel.layer.speed < window_width
}

// Makes a scroll that's blank apart from an opening scene.
pub fn Scroll.new(opening: [(Panel, Scenery)]) -> Scroll { Scroll { tiles: Map.of_pairs(opening) } }

pub fn Scroll.tile(self, panel: Panel) -> Scenery? { @tiles.get(panel) }

// The panel that lines up with a column, counting from the window's left edge.
fn panel_at(layer: Layer, position: Size, column: Size) -> Panel {
  Panel { layer, number: position * layer.speed + column }
}

// The panel that's `ahead` of the window, where 1 is the next to come in.
pub fn Scroll.panel_ahead(self, layer: Layer, ahead: Int) -> Panel {
  require 1 <= ahead <= reach
  claim not has_entered(result, @position)
  claim result.layer == layer
  claim result.number - @position * layer.speed == window_width - 1 + ahead

  panel_at(layer, @position, window_width - 1 + ahead)
}

// Every blank panel within reach can be painted.
pub spec fn Scroll.can_paint(self, layer: Layer, ahead: Int) -> Bool {
  1 <= ahead <= reach and @tile(@panel_ahead(layer, ahead)) is none
}

// This is the scroll `before` with one more tile, and no other change.
pub spec fn Scroll.has_gained(self, before: Scroll, panel: Panel, scenery: Scenery) -> Bool {
  @position == before.position
    and @tile(panel) == scenery
    and every other: Panel { other == panel or @tile(other) == before.tile(other) }
}

pub fn Scroll.paint(edit self, scenery: Scenery, layer: Layer, ahead: Int) {
  claim succeeds == (old self).can_paint(layer, ahead)
  claim if succeeds { @has_gained(old self, @panel_ahead(layer, ahead), scenery) }
  claim if fails { identical(self, old self) }

  if ahead < 1 { fail PaintRefusal.entered_window }
  if ahead > reach { fail PaintRefusal.out_of_reach }
  panel = @panel_ahead(layer, ahead)
  if @tiles.has(panel) { fail PaintRefusal.already_painted }
  @tiles[panel] = scenery
}

pub fn Scroll.crank(edit self, notches: Notches) { @position += notches }

fn Scroll.sight_at(self, position: Size, column: Column) -> Sight? {
  if @tile(panel_at(:near, position, column)) is some(scenery) {
    return Sight { layer: :near, scenery }
  }

  Sight { layer: :far, scenery: try @tile(panel_at(:far, position, column)) }
}

// What the window shows when the scroll is at a position.
pub fn Scroll.view_at(self, position: Size) -> View {
  // Near scenery is always seen, and far scenery is seen just when nothing is in front of it.
  claim every column in 0..window_width {
    near = @tile(Panel { layer: :near, number: 2 * position + column })
    far = @tile(Panel { layer: :far, number: position + column })
    match result[column] {
      some(Sight { layer: :near, scenery }) => near == scenery
      some(Sight { layer: :far, scenery }) => near is none and far == scenery
      none => near is none and far is none
    }
  }

  var view: View = [none; window_width]
  for column in 0..window_width { view[column] = @sight_at(position, column) }
  view
}

pub fn Scroll.view(self) -> View { @view_at(@position) }
