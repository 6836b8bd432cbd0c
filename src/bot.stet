// How a bot chooses its turn. A hint is the turn that a hard bot would choose.
import ./game { Game, actions_per_turn }
import ./player { hand_size }
import ./scenery { Layer, Scenery, Sight, View, window_width }
import ./scroll { Notches, Scroll, max_notches, reach }
import ./wishes { Wish }

type PaintCount = Int where 0 <= it <= actions_per_turn
type Ahead = Int where 1 <= it <= reach

pub table Level | max_paints: PaintCount {
  easy          | 1
  hard          | 2
}

// One paint.
pub data Stroke { scenery: Scenery, layer: Layer, ahead: Ahead }

// Some paints and a crank, and what they score for their player.
pub data Turn { strokes: List<Stroke>, notches: Notches, points: Int }

// All that a choice may depend on. It has no rival's wishes, no pile and no bag.
data Outlook {
  hand: [Wish; hand_size],
  max_paints: PaintCount,
  tray: List<Scenery>,
  scroll: Scroll,
}

fn Outlook.new(game: Game, level: Level) -> Outlook {
  Outlook {
    hand: game.players[game.seat_on_turn()].hand,
    max_paints: min(level.max_paints, game.actions_left),
    tray: game.tray,
    scroll: game.scroll,
  }
}

// Chooses for the player whose turn it is.
pub fn choose_turn(game: Game, level: Level) -> Turn { Outlook(game, level).best_turn() }

// Nothing else in a game has any effect on the choice.
pub proof fn choice_is_fair(one: Game, other: Game, level: Level) {
  require one.players[one.seat_on_turn()].hand == other.players[other.seat_on_turn()].hand
  require one.actions_left == other.actions_left, one.tray == other.tray
  require identical(one.scroll, other.scroll)
  claim choose_turn(one, level) == choose_turn(other, level)
}

// A tie goes to the turn that's tried first.
fn Outlook.best_turn(self) -> Turn {
  var best = Turn { strokes: @groundwork(), notches: 1, points: 0 }
  for paints in 0..@max_paints + 1 {
    for notches in 1..max_notches + 1 { @improve(edit best, paints, notches) }
  }

  best
}

// What to paint when nothing scores.
fn Outlook.groundwork(self) -> List<Stroke> {
  tiles = @tray.filter(tile => @hand.any(wish => wish.things.any(thing => thing.scenery == tile)))
  var strokes = List<Stroke>()
  for ahead in 1..reach + 1 {
    if strokes.size < min(@max_paints, tiles.size) and @is_blank(:far, ahead) {
      strokes.push(Stroke { scenery: tiles[strokes.size], layer: :far, ahead })
    }
  }

  strokes
}

// Tries each turn that has this many paints and notches. Every game waits while this runs, so it
// paints on the view where the crank will stop, and not on a copy of the scroll.
fn Outlook.improve(self, edit best: Turn, paints: PaintCount, notches: Notches) {
  view = @scroll.view_at(@scroll.position + notches)
  for strokes in selections(@useful_strokes(notches), paints) {
    if strokes is [first, second] and not @can_follow(first, second) { continue }
    points = @points_in(painted(view, strokes, notches))
    if points > best.points { best = Turn { strokes, notches, points } }
  }
}

// The legal strokes that a crank would bring into the window: far before near, lower panel first.
fn Outlook.useful_strokes(self, notches: Notches) -> List<Stroke> {
  all_strokes.filter(stroke => stroke.column(notches) < window_width and @can_paint(stroke))
}

const all_strokes: List<Stroke> = Layer.all.flat_map(layer => {
  List
    .filled_by(reach, index => index + 1)
    .flat_map(ahead => { Scenery.all.map(scenery => Stroke { scenery, layer, ahead }) })
})

// Each way to pick this many strokes, keeping their order.
fn selections(strokes: [Stroke], count: PaintCount) -> List<List<Stroke>> {
  if count == 0 { return [[]] }
  if count == 1 { return strokes.map(stroke => List.filled(1, stroke)) }

  var pairs = List<List<Stroke>>()
  for index, first in strokes {
    for second in strokes[index + 1..] { pairs.push([first, second]) }
  }

  pairs
}

fn Outlook.is_blank(self, layer: Layer, ahead: Ahead) -> Bool {
  @scroll.tile(@scroll.panel_ahead(layer, ahead)) is none
}

fn Outlook.can_paint(self, stroke: Stroke) -> Bool {
  @tray.has(stroke.scenery) and @is_blank(stroke.layer, stroke.ahead)
}

// Two strokes each need a panel and a tile of their own.
fn Outlook.can_follow(self, first: Stroke, second: Stroke) -> Bool {
  (first.layer != second.layer or first.ahead != second.ahead)
    and (first.scenery != second.scenery or @tray.count(tile => tile == first.scenery) >= 2)
}

fn Outlook.points_in(self, view: View) -> Int {
  @hand.sum(wish => if wish.is_in(view) { wish.points } else { 0 })
}

// Where a crank leaves the stroke, counting from the window's left edge.
fn Stroke.column(self, notches: Notches) -> Size {
  window_width - 1 + @ahead - notches * @layer.speed
}

// What the view after a crank becomes, if these blank panels are painted first.
fn painted(view: View, strokes: [Stroke], notches: Notches) -> View {
  var after = view
  for stroke in strokes {
    column = stroke.column(notches)
    if column < window_width and (stroke.layer is :near or after[column] is none) {
      after[column] = Sight { layer: stroke.layer, scenery: stroke.scenery }
    }
  }

  after
}
