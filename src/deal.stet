// Shuffles the tiles and the wishes for a new game.
import random
import ./game { Game }
import ./player { Player }
import ./scenery { Scenery }
import ./wishes { Wish }

table copies_in_bag(scenery: Scenery) -> Size {
  :hill or :tree or :house => 14
  :sun or :rain            => 8
}

// Each player gets a whole deck of their own, so one hand says nothing about another.
pub fn new_game(names: [Text]) -> Game {
  bag = Scenery.all.flat_map(scenery => List.filled(copies_in_bag(scenery), scenery))
  Game(names.map(name => Player(name, shuffled(Wish.all))), shuffled(bag))
}

// Each pile has a seed of its own, or the tiles that everyone sees could give away the wishes.
fn shuffled<T: Copy>(items: [T]) -> List<T> {
  var pile = copy items, rng = random.new(Random.bytes(8).load_le64(0))
  rng.shuffle(edit pile)
  pile
}
