// Why counting, and sliding a row along the window, find just the patterns that are wholly visible.
part of pattern

// ## Anywhere

spec fn supply(view: [Sight?], scenery: Scenery, layer: Layer) -> Int {
  view.count(sight => sight == Sight { layer, scenery })
}

spec fn demand(things: [Thing], scenery: Scenery, layer: Layer?) -> Int {
  things.count(thing => thing == Thing { scenery, layer })
}

// How many sights on a layer are left once the things that insist on that layer have theirs.
spec fn spare(view: [Sight?], things: [Thing], scenery: Scenery, layer: Layer) -> Int {
  supply(view, scenery, layer) - demand(things, scenery, layer)
}

spec fn is_supplied(view: [Sight?], things: [Thing], scenery: Scenery) -> Bool {
  near = spare(view, things, scenery, :near)
  far = spare(view, things, scenery, :far)
  near >= 0 and far >= 0 and near + far >= demand(things, scenery, none)
}

// The test that `has_enough` makes for each thing.
spec fn passes_count(view: [Sight?], things: [Thing], thing: Thing) -> Bool {
  view.count(sight => thing.fits(sight)) >= things.count(other => thing.covers(other))
}

proof fn counting_decides(view: View, things: [Thing]) {
  claim (every thing in things { passes_count(view, things, thing) })
    == is_wholly_visible(:anywhere, things, view)

  prove every thing in things {
    if is_supplied(view, things, thing.scenery) { passes_count(view, things, thing) }
  } by {
    fits_by_layer(view, thing)
    covers_by_layer(things, thing)
  }

  prove every columns: List<Int> {
    if is_placement(columns, things, view) {
      every scenery: Scenery { is_supplied(view, things, scenery) }
    }
  } by {
    placement_needs_supply(columns, things, view)
  }

  if every thing in things { passes_count(view, things, thing) } {
    supply_gives_placement(view, things)
    is_witness(placement(view, things), :anywhere, things, view)
  }
}

proof fn fits_by_layer(view: [Sight?], thing: Thing) {
  claim view.count(sight => thing.fits(sight))
    == if thing.layer is some(layer) {
      supply(view, thing.scenery, layer)
    } else {
      supply(view, thing.scenery, :near) + supply(view, thing.scenery, :far)
    }
}

proof fn covers_by_layer(things: [Thing], thing: Thing) {
  claim things.count(other => thing.covers(other))
    == demand(things, thing.scenery, thing.layer)
      + if thing.layer is none {
        demand(things, thing.scenery, :near) + demand(things, thing.scenery, :far)
      } else {
        0
      }
}

// A column for the last thing, on a layer where the others can spare one.
spec fn column_for(view: [Sight?], others: [Thing], last: Thing) -> Int {
  layer = last.layer
    else (if spare(view, others, last.scenery, :near) > 0 { Layer.near } else { Layer.far })
  view.find_where(sight => sight == Sight { layer, scenery: last.scenery }) else -1
}

spec fn placement(view: [Sight?], things: [Thing]) -> [Int] {
  decreases things.size

  last = things.last() else return []
  others = things[..things.size - 1]
  column = column_for(view, others, last)
  if column < 0 { return [] }
  placement(view.with_item_at(column, none), others) + [column]
}

// Gives the last thing a column, blanks that column, and places the others in what's left.
proof fn supply_gives_placement(view: [Sight?], things: [Thing]) {
  require every scenery: Scenery { is_supplied(view, things, scenery) }
  claim is_placement(placement(view, things), things, view)
  decreases things.size

  if things.last() is some(last) {
    others = things[..things.size - 1]
    column = column_for(view, others, last)
    prove is_supplied(view, things, last.scenery)
    prove column >= 0 and shows(view[column], last)
    supply_gives_placement(view.with_item_at(column, none), others)
  }
}

proof fn placement_needs_supply(columns: [Int], things: [Thing], view: [Sight?]) {
  require is_placement(columns, things, view)
  claim every scenery: Scenery { is_supplied(view, things, scenery) }
  decreases things.size

  if columns.last() is some(column) {
    others = things[..things.size - 1]
    rest = view.with_item_at(column, none)
    placement_needs_supply(columns[..others.size], others, rest)
  }
}

proof fn is_witness(columns: [Int], layout: Layout, things: [Thing], view: View) {
  require is_placement(columns, things, view), layout is :anywhere or are_side_by_side(columns)
  claim is_wholly_visible(layout, things, view)

  pigeonhole_in_range(columns, column => column, 0, window_width)
}

// ## In a row

spec fn starts_at(view: View, things: [Thing], start: Int) -> Bool {
  0 <= start <= window_width - things.size
    and every offset, thing in things { shows(view[start + offset], thing) }
}

spec fn has_start(view: View, things: [Thing]) -> Bool {
  any start in 0..=window_width { starts_at(view, things, start) }
}

proof fn sliding_decides(view: View, things: [Thing]) {
  claim (has_start(view, things) or has_start(view, things.reversed()))
    == is_wholly_visible(:row, things, view)

  prove every start in 0..=window_width {
    if starts_at(view, things, start) { is_wholly_visible(:row, things, view) }
  } by {
    is_witness(range_list(start, start + things.size), :row, things, view)
  }

  prove every start in 0..=window_width {
    if starts_at(view, things.reversed(), start) { is_wholly_visible(:row, things, view) }
  } by {
    is_witness(range_list(start, start + things.size).reversed(), :row, things, view)
  }

  prove every columns: List<Int> {
    if is_placement(columns, things, view) and are_side_by_side(columns) {
      has_start(view, things) or has_start(view, things.reversed())
    }
  } by {
    prove starts_at(view, things, columns.first() else 0)
      or starts_at(view, things.reversed(), columns.last() else 0)
  }
}
