// The final show: a finished game's scroll from its start, one notch at a time.
import ./game { Game }
import ./picture
import ./screen

pub const overture: Str = "The lamp is lit, and the show begins. Press Enter to stop it.\n"
pub const overture_time = 4s

// `time` is how long the audience gets before the next frame.
pub data Frame { text: Text, time: Duration }

// There's a frame for each position that the scroll has been through, and then one for the credits.
pub fn frame(game: Game, index: Size) -> Frame? {
  claim (result is not none) == (index <= game.scroll.position + 1)

  // Each scene ends with the window as it was at that position.
  claim if index <= game.scroll.position and result is some(scene) {
    scene.text.ends_with(picture.draw(game.scroll.view_at(index), index))
  }

  scenes = game.scroll.position + 1
  if index > scenes { return none }
  if index == scenes { return Frame { text: credits(game), time: 0s } }

  window = picture.draw(game.scroll.view_at(index), index)
  granted = screen.grants_at(game.standings(), index)

  // The captions go first, so that each picture lands at the same place on a scrolling terminal.
  Frame {
    text: "\nScene {index + 1} of {scenes}\n{granted}{window}",
    time: if granted.is_empty() { 1s } else { 3s },
  }
}

fn credits(game: Game) -> Text {
  "\n~ The End ~\n{screen.outcome(game)}Type show to watch it again, or start for a new game.\n"
}

// The show doesn't give away a wish that never came true.
pub proof fn show_hides_wishes(one: Game, other: Game, owner: Size, index: Size) {
  require one.differs_only_in_wishes(other, owner)
  claim frame(one, index) == frame(other, index)

  prove one.standings() == other.standings()
}
