// Why a search that paints only useful strokes, and only on a view, finds the game's best turn.
part of bot

// ## The search

spec fn Outlook.allows(self, strokes: [Stroke]) -> Bool {
  strokes.size <= @max_paints and match strokes {
    [only] => @can_paint(only)
    [first, second] => @can_paint(first) and @can_paint(second) and @can_follow(first, second)
    else => true
  }
}

spec fn Outlook.is_useful(self, stroke: Stroke, notches: Notches) -> Bool {
  stroke.column(notches) < window_width and @can_paint(stroke)
}

spec fn Outlook.is_candidate(self, strokes: [Stroke], notches: Notches) -> Bool {
  @allows(strokes) and every stroke in strokes { @is_useful(stroke, notches) }
}

spec fn view_after(view: View, strokes: [Stroke], notches: Notches) -> View {
  last = strokes.last() else return view
  with_stroke(view_after(view, strokes[..strokes.size - 1], notches), last, notches)
}

spec fn points_due(hand: [Wish], view: View) -> Int {
  opaque

  claim result >= 0

  hand.sum(wish => if wish.comes_true(view) { wish.points } else { 0 })
}

spec fn Outlook.points_for(self, strokes: [Stroke], notches: Notches) -> Int {
  points_due(@hand, view_after(@scroll.view_at(@scroll.position + notches), strokes, notches))
}

// `best` is as good as every candidate that's tried before those with these paints and notches.
spec fn Outlook.is_best_so_far(self, best: Turn, paints: Int, notches: Int) -> Bool {
  is_tried = best.points == @points_for(best.strokes, best.notches)
    and is_as_good(best, best.points, paints, notches)
  @allows(best.strokes) and (best.points == 0 or is_tried) and every strokes: List<Stroke> {
    every crank: Notches {
      is_earlier = strokes.size < paints or (strokes.size == paints and crank < notches)
      if is_earlier and @is_candidate(strokes, crank) {
        is_as_good(best, @points_for(strokes, crank), strokes.size, crank)
      } else {
        true
      }
    }
  }
}

spec fn Outlook.is_improved(self, best: Turn, before: Turn, paints: Int, notches: Notches) -> Bool {
  best == before
    or (best.points > before.points
      and best.points == @points_for(best.strokes, notches)
      and @allows(best.strokes)
      and best.strokes.size == paints
      and best.notches == notches)
}

spec fn is_selection(picks: [Stroke], strokes: [Stroke]) -> Bool {
  not (picks is [first, second] and first == second) and every pick in picks { strokes.has(pick) }
}

// These are pairs of the strokes, and include all that come before the pair at these two indexes.
spec fn has_pairs(pairs: [List<Stroke>], strokes: [Stroke], index: Int, later: Int) -> Bool {
  (every pair in pairs {
    pair.size == 2 and every pick in pair { strokes.has(pick) }
  })
    and every high, second in strokes {
      every low in 0..high {
        if low < index or (low == index and high < later) { pairs.has([strokes[low], second]) }
      }
    }
}

proof fn pair_needs_two(tray: [Scenery], tiles: [Scenery]) {
  require every kind: Scenery {
    tiles.count(tile => tile == kind) <= tray.count(tile => tile == kind)
  }

  claim if tiles is [first, second, ..] and first == second {
    tray.count(tile => tile == first) >= 2
  }
}

proof fn is_listed(stroke: Stroke) { claim all_strokes.has(stroke) }

proof fn order_is_ignored(outlook: Outlook, strokes: [Stroke], notches: Notches) {
  claim if strokes is [first, second] and outlook.allows(strokes) {
    outlook.allows([second, first])
      and outlook.points_for([second, first], notches) == outlook.points_for(strokes, notches)
  }

  view = outlook.scroll.view_at(outlook.scroll.position + notches)
  if strokes is [first, second] and outlook.allows(strokes) {
    two_strokes(view, first, second, notches)
    two_strokes(view, second, first, notches)
    prove view_after(view, [second, first], notches) == view_after(view, strokes, notches)
  }
}

proof fn two_strokes(view: View, first: Stroke, second: Stroke, notches: Notches) {
  claim view_after(view, [first, second], notches)
    == with_stroke(with_stroke(view, first, notches), second, notches)
}

// A turn scores the same without the strokes that its crank leaves outside the window.
proof fn useful_strokes_suffice(outlook: Outlook, best: Turn, strokes: [Stroke], notches: Notches) {
  require outlook.is_best_so_far(best, outlook.max_paints + 1, 1), outlook.allows(strokes)
  claim is_as_good(best, outlook.points_for(strokes, notches), strokes.size, notches)

  useful = strokes.filter(stroke => stroke.column(notches) < window_width)
  prove outlook.is_candidate(useful, notches)
  prove outlook.points_for(useful, notches) == outlook.points_for(strokes, notches)
}

// ## The game

// The game accepts only turns that the outlook allows, and scores them as it does.
proof fn outlook_is_true(game: Game, level: Level, strokes: [Stroke], notches: Notches) {
  require strokes.size <= level.max_paints
  claim if after_turn(game, strokes, notches) is not none {
    Outlook(game, level).allows(strokes)
      and scores(game, strokes, notches, Outlook(game, level).points_for(strokes, notches))
  }

  crank_is_true(game, notches)
  if strokes.first() is some(first) {
    stroke_is_true(game, first, notches)
    if after_stroke(game, first) is some(next) {
      crank_is_true(next, notches)
      if strokes.get(1) is some(second) {
        two_strokes(game.scroll.view_at(game.scroll.position + notches), first, second, notches)
        stroke_is_true(next, second, notches)
        counts_agree(game.tray, second.scenery)
        counts_agree(next.tray, second.scenery)
        if after_stroke(next, second) is some(last) { crank_is_true(last, notches) }
      }
    }
  }
}

proof fn counts_agree(tray: [Scenery], kind: Scenery) {
  claim tray.count(tile => tile == kind) == tray.count_of(kind)
  claim tray.has(kind) == (tray.count_of(kind) > 0)
}

proof fn stroke_is_true(game: Game, stroke: Stroke, notches: Notches) {
  claim if after_stroke(game, stroke) is some(after) {
    stop = game.scroll.position + notches
    after.scroll.view_at(stop) == with_stroke(game.scroll.view_at(stop), stroke, notches)
  }
}

proof fn crank_is_true(game: Game, notches: Notches) {
  claim if after_crank(game, notches) is not none {
    view = game.scroll.view_at(game.scroll.position + notches)
    scores(game, [], notches, points_due(game.players[game.seat_on_turn()].hand, view))
  }
}
