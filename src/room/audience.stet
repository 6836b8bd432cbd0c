// The last game's show, and who is still watching it.
part of room

fn Room.replay(self, visitor: VisitorId) -> Notice {
  if @last_game is none {
    fail Refusal { reason: "The show comes at the end of a game." }
  }

  Notice { to: visitor, text: show.overture, cue: :play_show }
}

pub fn Room.show_frame(self, index: Size) -> Frame? {
  claim result == if @last_game is some(game) { show.frame(game, index) } else { none }

  show.frame(try @last_game, index)
}

pub fn Room.stop_watching(edit self, visitor: VisitorId) {
  // It ends that visitor's show, and nobody else's.
  claim (old self).visitors().find(visitor) is some(own)
    and @seats == (old @seats).with_item_at(own, Seat { ..(old @seats)[own], is_watching: false })

  @seats[@index_of(visitor)].is_watching = false
}
