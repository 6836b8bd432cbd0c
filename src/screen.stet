// What a player reads during a game.
import ./bot { Turn }
import ./game { Game, Preview }
import ./picture
import ./player { Player, Standing }
import ./scenery { Layer, Sight, window_width }
import ./scroll { Notches, Scroll, reach }

const cell_width = 6

// The whole table, as one player sees it.
pub fn table_for(game: Game, seat: Size) -> Text {
  // It begins with the same picture that the show will have for this position.
  claim result.starts_with(
    picture.draw(game.scroll.view_at(game.scroll.position), game.scroll.position)
  )

  window = picture.draw(game.scroll.view(), game.scroll.position)
  granted = grants_at(game.standings(), game.scroll.position)
  if game.is_over() { return window + granted + outcome(game) }
  window + granted + scores(game.standings()) + "\n" + workbench(game) + hand(game.players[seat])
}

// What a crank would bring if it came now. This is for the player's own eyes only.
pub fn preview(game: Game, seat: Size, notches: Notches) -> Text {
  // It has the same picture that the table would have where that crank stops.
  spec stop = game.scroll.position + notches
  claim result.contains(picture.draw(game.scroll.view_at(stop), stop))

  Preview { position, view, standings } = game.preview(seat, notches)
  heading = "If the crank turned {notches.with_noun("notch", "notches")} now:\n"
  heading + picture.draw(view, position) + grants_at(standings, position) + scores(standings)
}

// The plan of the scroll, and the tiles that can be painted on it.
pub fn workbench(game: Game) -> Text {
  "{plan(game.scroll)}Tray: {game.tray.map(tile => tile.name).join(", ")}\n"
}

fn plan(scroll: Scroll) -> Text {
  numbers = List.filled_by(reach, index => index + 1)
  var text = plan_row("", ["in the window"], numbers.map(ahead => "{ahead}"))
  for layer in Layer.all {
    inside = scroll.view().map(sight => window_cell(sight, layer))
    tiles = numbers.map(ahead => scroll.tile(scroll.panel_ahead(layer, ahead)))
    text.add(plan_row(layer.name, inside, tiles.map(tile => "{tile?.name else "."}")))
  }

  text
}

fn plan_row(title: Str, inside: [Text], ahead: [Text]) -> Text {
  row = "{title.pad_end(5)}{cells(inside).pad_end(window_width * cell_width)}< {cells(ahead)}"
  "{row.trim_end()}\n"
}

fn cells(words: [Text]) -> Text { words.map(word => word.pad_end(cell_width)).join("") }

// The plan doesn't give away what's behind near scenery, or even whether anything is.
fn window_cell(sight: Sight?, layer: Layer) -> Text {
  seen = sight else return "."
  if seen.layer == layer { seen.scenery.name } else if layer is :far { "?" } else { "." }
}

// This is for the player's own eyes only.
pub fn hand(player: Player) -> Text {
  var text = "Your wishes:\n"
  for slot, wish in player.hand {
    text.add(
      "  {slot + 1}. {wish.title.pad_end(17)}{wish.points} points: {wish.pattern().describe()}\n"
    )
  }

  text
}

// The wishes that came true when the scroll stopped at a position.
pub fn grants_at(standings: [Standing], position: Size) -> Text {
  var text = ""
  for player in standings {
    for grant in player.grants.filter(each => each.position == position) {
      wish = grant.wish
      text.add("* {player.name} +{wish.points} {wish.title}: {wish.pattern().describe()}\n")
    }
  }

  text
}

fn scores(standings: [Standing]) -> Text {
  "Scores: {standings.map(player => "{player.name} {player.score()}").join(", ")}\n"
}

pub fn outcome(game: Game) -> Text {
  names = game.leaders().map(player => player.name)
  verdict = if names.size == 1 { "wins" } else { "share the win" }
  "{scores(game.standings())}{names.join(" and ")} {verdict}!\n"
}

// Says whose turn it is, and what they can do.
pub fn prompt(game: Game, seat: Size) -> Text {
  require not game.is_over()

  round = "Round {game.round()} of {game.rounds()}."
  if seat != game.seat_on_turn() {
    "{round} It's {game.players[game.seat_on_turn()].name}'s turn.\n"
  } else if game.actions_left == 0 {
    "{round} Your turn: crank 1, 2 or 3.\n"
  } else {
    "{round} Your turn: paint or swap ({game.actions_left} left), then crank 1, 2 or 3.\n"
  }
}

// Words a turn as the commands that would play it. This is for its player's own eyes only.
pub fn hint(turn: Turn) -> Text {
  var text = "Hint: "
  for stroke in turn.strokes {
    text.add("paint {stroke.scenery.name} {stroke.layer.name} {stroke.ahead}, ")
  }

  "{text}crank {turn.notches} ({turn.points} points).\n"
}

// The table doesn't depend on a rival's wishes.
pub proof fn table_hides_wishes(one: Game, other: Game, owner: Size, seat: Size) {
  require one.differs_only_in_wishes(other, owner), seat != owner, seat < one.players.size
  claim table_for(one, seat) == table_for(other, seat)

  prove one.standings() == other.standings()
  prove one.leaders() == other.leaders()
}

// Nor does a preview, even of a crank that would grant them.
pub proof fn preview_hides_wishes(
  one: Game,
  other: Game,
  owner: Size,
  seat: Size,
  notches: Notches,
) {
  require one.differs_only_in_wishes(other, owner), seat != owner, seat < one.players.size
  claim preview(one, seat, notches) == preview(other, seat, notches)

  prove if one.preview(seat, notches) returns first
      and other.preview(seat, notches) returns second {
    first.standings == second.standings
  }
}
