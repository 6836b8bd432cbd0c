// One player's private wishes, and those that have come true.
import ./scenery { View }
import ./wishes { Wish }

pub const hand_size = 3

pub type Slot = Int where 0 <= it < hand_size

// A wish that came true, and the scroll's position when it did.
pub data Grant { wish: Wish, position: Size }

// All that the others may know of a player.
pub data Standing { name: Text, grants: List<Grant> }

pub fn Standing.score(self) -> Int { @grants.sum(grant => grant.wish.points) }

pub type Player {
  pub readonly name: Text,
  pub readonly hand: [Wish; hand_size],
  pile: List<Wish>,  // Used wishes go to the bottom, so it never runs out.
  pub readonly grants: List<Grant> = [],
}

pub fn Player.new(name: Str, deck: [Wish]) -> Player {
  require deck.size > hand_size

  Player { name, hand: [deck[0], deck[1], deck[2]], pile: deck[hand_size..] }
}

pub spec fn Player.points(self) -> Int { @grants.sum(grant => grant.wish.points) }

pub fn Player.standing(self) -> Standing {
  claim result.name == @name and result.score() == @points()

  Standing { name: @name, grants: @grants }
}

// The wish in a slot has gone to the bottom of the pile, and the top one has taken its place.
pub spec fn Player.has_redrawn(self, before: Player, slot: Slot) -> Bool {
  [@hand[slot]] + @pile == before.pile + [before.hand[slot]]
    and every other in 0..hand_size { other == slot or @hand[other] == before.hand[other] }
}

pub fn Player.replace_wish(edit self, slot: Slot) {
  claim @grants == old @grants
  claim @has_redrawn(old self, slot)

  @pile.push(@hand[slot])
  @hand[slot] = @pile.remove(0)
}

// Scores each wish in the hand that's in view. Its replacement has to wait for the next view.
pub fn Player.grant_wishes(edit self, view: View, position: Size) {
  claim @grants == old @grants + grants_due(old @hand, view, position)
  claim every slot, wish in old @hand { wish.comes_true(view) or @hand[slot] == wish }
  claim @cards() == (old self).cards_after(view, hand_size)

  hand = @hand
  for slot, wish in hand {
    invariant @grants == old @grants + grants_due(hand[..slot], view, position)
    invariant @cards() == (old self).cards_after(view, slot)

    if wish.is_in(view) {
      @grants.push(Grant { wish, position })
      @replace_wish(slot)
    }
  }
}

pub spec fn grants_due(hand: [Wish], view: View, position: Size) -> [Grant] {
  hand.filter(wish => wish.comes_true(view)).map(wish => Grant { wish, position })
}

// The hand and the pile.
pub spec fn Player.cards(self) -> ([Wish], [Wish]) { (@hand, @pile) }

// The cards once each wish that comes true, among the first `count` in the hand, has been replaced.
pub spec fn Player.cards_after(self, view: View, count: Int) -> ([Wish], [Wish]) {
  claim result.0.size == hand_size

  wish = @hand.get(count - 1) else return @cards()
  (hand, pile) = @cards_after(view, count - 1)
  if not wish.comes_true(view) { return (hand, pile) }
  cycled = pile + [wish]
  (hand.with_item_at(count - 1, cycled[0]), cycled[1..])
}
