// How a bot chooses its turn. A hint is the turn that a hard bot would choose.
part proofs/bot

import ./game { Game, actions_per_turn }
import ./player { grants_due, hand_size }
import ./scenery { Layer, Scenery, Sight, View, window_width }
import ./scroll { Notches, Scroll, max_notches, reach }
import ./wishes { Wish }

type PaintCount = Int where 0 <= it <= actions_per_turn
type Ahead = Int where 1 <= it <= reach

pub table Level | max_paints: PaintCount {
  easy          | 1
  hard          | 2
}

// One paint.
pub data Stroke { scenery: Scenery, layer: Layer, ahead: Ahead }

// Some paints and a crank, and what they score for their player.
pub data Turn { strokes: List<Stroke>, notches: Notches, points: Int }

// All that a choice may depend on. It has no rival's wishes, no pile and no bag.
type Outlook {
  hand: [Wish; hand_size],
  max_paints: PaintCount,
  tray: List<Scenery>,
  scroll: Scroll,
}
  // No crank can take the position out of range.
  claim @scroll.position + max_notches <= Size.max_items()

fn Outlook.new(game: Game, level: Level) -> Outlook {
  Outlook {
    hand: game.players[game.seat_on_turn()].hand,
    max_paints: min(level.max_paints, game.actions_left),
    tray: game.tray,
    scroll: game.scroll,
  }
}

// Chooses for the player whose turn it is.
pub fn choose_turn(game: Game, level: Level) -> Turn {
  // It scores just the points that it says.
  claim if after_turn(game, result.strokes, result.notches) is not none {
    scores(game, result.strokes, result.notches, result.points)
  } by {
    outlook_is_true(game, level, result.strokes, result.notches)
    useful_strokes_suffice(Outlook(game, level), result, result.strokes, result.notches)
  }

  claim result.strokes.size <= if level is :easy { 1 } else { 2 }

  Outlook(game, level).best_turn()
}

// The game accepts each of the chosen moves, as it would a person's. Nothing calls this.
pub fn choice_is_legal(edit game: Game, level: Level) {
  proved require not game.is_over()
  claim succeeds

  (seat, turn) = (game.seat_on_turn(), choose_turn(game, level))
  if turn.strokes.get(0) is some(first) {
    game.paint(seat, first.scenery, first.layer, first.ahead)
    if turn.strokes.get(1) is some(second) {
      proof counts_agree((old game).tray, second.scenery)
      game.paint(seat, second.scenery, second.layer, second.ahead)
    }
  }

  game.crank(seat, turn.notches)
}

// No turn that the level allows scores more. Nor does one score as much with fewer paints, or with
// as many paints and fewer notches, unless nothing scores.
pub proof fn choice_is_best(game: Game, level: Level, other: Turn) {
  require other.strokes.size <= if level is :easy { 1 } else { 2 }
  require scores(game, other.strokes, other.notches, other.points)
  claim is_as_good(choose_turn(game, level), other.points, other.strokes.size, other.notches)

  outlook_is_true(game, level, other.strokes, other.notches)
  useful_strokes_suffice(
    Outlook(game, level),
    choose_turn(game, level),
    other.strokes,
    other.notches,
  )
}

spec fn is_as_good(turn: Turn, points: Int, paints: Int, notches: Int) -> Bool {
  is_as_short =
    turn.strokes.size < paints or (turn.strokes.size == paints and turn.notches <= notches)
  turn.points > points or (turn.points == points and (points == 0 or is_as_short))
}

// The game accepts these moves from the player whose turn it is, who gains this many points.
spec fn scores(game: Game, strokes: [Stroke], notches: Notches, points: Int) -> Bool {
  seat = game.seat_on_turn()
  after_turn(game, strokes, notches) is some(after)
    and after.players.get(seat) is some(player)
    and player.points() == game.players[seat].points() + points
}

// The game as a whole turn would leave it, or none if any of its moves is refused.
pub spec fn after_turn(game: Game, strokes: [Stroke], notches: Notches) -> Game? {
  match strokes {
    [] => after_crank(game, notches)
    [only] => after_crank(try after_stroke(game, only), notches)
    [first, second] => after_crank(try after_stroke(try after_stroke(game, first), second), notches)
    else => none
  }
}

// Only claims call this and `after_crank`.
fn after_stroke(game: Game, stroke: Stroke) -> Game? {
  var after = copy game
  after.paint(game.seat_on_turn(), stroke.scenery, stroke.layer, stroke.ahead) catch _ {
    return none
  }

  after
}

fn after_crank(game: Game, notches: Notches) -> Game? {
  var after = copy game
  after.crank(game.seat_on_turn(), notches) catch _ { return none }
  after
}

// Nothing else in a game has any effect on the choice.
pub proof fn choice_is_fair(one: Game, other: Game, level: Level) {
  require one.players[one.seat_on_turn()].hand == other.players[other.seat_on_turn()].hand
  require one.actions_left == other.actions_left, one.tray == other.tray
  require identical(one.scroll, other.scroll)
  claim choose_turn(one, level) == choose_turn(other, level)
}

// A tie goes to the turn that's tried first.
fn Outlook.best_turn(self) -> Turn {
  claim @is_best_so_far(result, @max_paints + 1, 1)

  var best = Turn { strokes: @groundwork(), notches: 1, points: 0 }
  for paints in 0..@max_paints + 1 {
    for notches in 1..max_notches + 1 {
      invariant @is_best_so_far(best, paints, notches)

      @improve(edit best, paints, notches)
    }
  }

  best
}

// What to paint when nothing scores.
fn Outlook.groundwork(self) -> List<Stroke> {
  claim @allows(result)

  tiles = @tray.filter(tile => @hand.any(wish => wish.things.any(thing => thing.scenery == tile)))
  proof pair_needs_two(@tray, tiles)
  var strokes = List<Stroke>()
  for ahead in 1..reach + 1 {
    invariant every index, stroke in strokes {
      stroke.scenery == tiles[index] and stroke.ahead < ahead
    }

    if strokes.size < min(@max_paints, tiles.size) and @is_blank(:far, ahead) {
      strokes.push(Stroke { scenery: tiles[strokes.size], layer: :far, ahead })
    }
  }

  strokes
}

// Tries each turn that has this many paints and notches. Every game waits while this runs, so it
// paints on the view where the crank will stop, and not on a copy of the scroll.
fn Outlook.improve(self, edit best: Turn, paints: PaintCount, notches: Notches) {
  require paints <= @max_paints
  claim @is_improved(best, old best, paints, notches)
  claim every strokes: List<Stroke> {
    if strokes.size == paints and @is_candidate(strokes, notches) {
      @points_for(strokes, notches) <= best.points
    }
  } by {
    order_is_ignored(self, strokes, notches)
  }

  view = @scroll.view_at(@scroll.position + notches)
  choices = selections(@useful_strokes(notches), paints)
  for index, strokes in choices {
    invariant @is_improved(best, old best, paints, notches)
    invariant every tried in choices[..index] {
      if @allows(tried) { @points_for(tried, notches) <= best.points }
    }

    if strokes is [first, second] and not @can_follow(first, second) { continue }
    points = @points_in(painted(view, strokes, notches))
    if points > best.points { best = Turn { strokes, notches, points } }
  }
}

// The legal strokes that a crank would bring into the window.
fn Outlook.useful_strokes(self, notches: Notches) -> List<Stroke> {
  claim every stroke: Stroke { result.has(stroke) == @is_useful(stroke, notches) } by {
    is_listed(stroke)
  }

  all_strokes.filter(stroke => stroke.column(notches) < window_width and @can_paint(stroke))
}

const all_strokes = list_strokes()

// Far before near, and lower panel first.
fn list_strokes() -> List<Stroke> {
  var strokes = List<Stroke>()
  for layer in Layer.all {
    for ahead in 1..=reach {
      for scenery in Scenery.all { strokes.push(Stroke { scenery, layer, ahead }) }
    }
  }

  strokes
}

// Each way to pick this many strokes, keeping their order.
fn selections(strokes: [Stroke], count: PaintCount) -> List<List<Stroke>> {
  claim every picks in result {
    picks.size == count and every pick in picks { strokes.has(pick) }
  }

  claim every picks: List<Stroke> {
    if is_selection(picks, strokes) and picks.size == count {
      result.has(picks) or (picks is [first, second] and result.has([second, first]))
    }
  }

  if count == 0 { return [[]] }
  if count == 1 { return strokes.map(stroke => List.filled(1, stroke)) }

  var pairs = List<List<Stroke>>()
  for index, first in strokes {
    invariant has_pairs(pairs, strokes, index, 0)

    for later in index + 1..strokes.size { pairs.push([first, strokes[later]]) }
  }

  pairs
}

fn Outlook.is_blank(self, layer: Layer, ahead: Ahead) -> Bool {
  @scroll.tile(@scroll.panel_ahead(layer, ahead)) is none
}

fn Outlook.can_paint(self, stroke: Stroke) -> Bool {
  @tray.has(stroke.scenery) and @is_blank(stroke.layer, stroke.ahead)
}

// Two strokes each need a panel and a tile of their own.
fn Outlook.can_follow(self, first: Stroke, second: Stroke) -> Bool {
  (first.layer != second.layer or first.ahead != second.ahead)
    and (first.scenery != second.scenery or @tray.count(tile => tile == first.scenery) >= 2)
}

fn Outlook.points_in(self, view: View) -> Int {
  claim result == points_due(@hand, view)

  @hand.sum(wish => if wish.is_in(view) { wish.points } else { 0 })
}

// Where a crank leaves the stroke, counting from the window's left edge.
fn Stroke.column(self, notches: Notches) -> Size {
  window_width - 1 + @ahead - notches * @layer.speed
}

// What the view after a crank becomes, if these blank panels are painted first.
fn painted(view: View, strokes: [Stroke], notches: Notches) -> View {
  claim result == view_after(view, strokes, notches)

  var after = view
  for stroke in strokes { after = with_stroke(after, stroke, notches) }

  after
}

fn with_stroke(take view: View, stroke: Stroke, notches: Notches) -> View {
  column = stroke.column(notches)
  if column < window_width and (stroke.layer is :near or view[column] is none) {
    view[column] = Sight { layer: stroke.layer, scenery: stroke.scenery }
  }

  view
}
