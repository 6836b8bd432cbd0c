// Helpers that several modules' tests share.
import ./scenery { Scenery, Sight, View, window_width }

// Reads a view such as "TREE . hill . . .", where capitals are near and a dot is empty.
pub fn view_of(text: Str) -> View {
  words = text.words().list()
  expect words.size == window_width
  var view: View = [none; window_width]
  for column, word in words {
    if word == "." { continue }
    scenery = Scenery.from_name(word.lower_ascii()) else panic("no such scenery")
    view[column] = Sight { layer: if word == scenery.name { :far } else { :near }, scenery }
  }

  view
}
