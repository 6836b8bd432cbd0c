// Helpers that several modules' tests share.
import ./game { Game }
import ./player { Player }
import ./scenery { Scenery, Sight, View, window_width }
import ./wishes { Wish }

// Reads a view such as "TREE . hill . . .", where capitals are near and a dot is empty.
pub fn view_of(text: Str) -> View {
  words = text.words().list()
  expect words.size == window_width
  var view: View = [none; window_width]
  for column, word in words {
    if word == "." { continue }
    scenery = Scenery.from_name(word.lower_ascii()) else panic("no such scenery")
    view[column] = Sight { layer: if word == scenery.name { :far } else { :near }, scenery }
  }

  view
}

// A game for Ann and Bo, with these wishes on top of their decks and one of each tile in the tray.
pub fn stacked_game(ann: [Wish], bo: [Wish]) -> Game {
  filler: List<Wish> = [:avenue, :last_inn, :market_town, :blue_ridge]
  bag = List.filled_by(45, index => Scenery.all[4 - index % 5])
  Game([Player("Ann", ann + filler), Player("Bo", bo + filler)], bag)
}

pub fn word_after(text: Str, label: Str) -> Text {
  rest = text.cut_text(label).1 else panic("the label isn't in the text")
  rest.words().first() else panic("nothing follows the label")
}

// The line that gets a seat back, from the reply to the `join` that took it.
pub fn rejoin_line(reply: Str) -> Text {
  rest = reply.cut_text("To come back mid-game: ").1 else panic("the reply has no key")
  "{rest.lines()[0]}\n"
}

pub fn key_in(rejoin: Str) -> Text { rejoin.words().get(2) else panic("the line has no key") }

// The scores and the winners that a game's last crank printed.
pub fn ending_in(text: Str) -> Text {
  before_show = text.cut_text("The lamp is lit").0
  "{before_show.lines().last_items(2).join("\n")}\n"
}
