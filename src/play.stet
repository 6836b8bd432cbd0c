// Makes a move in a game, or says in a player's words why it can't be made.
import ./game { Game, MoveRefusal }
import ./protocol { Move, Refusal }
import ./scroll { PaintRefusal }

// A move for the `mover` seat. `skipper` is the seat that made it for them, if any.
pub data Play { mover: Size, move: Move, skipper: Size? = none }

pub fn make_move(edit game: Game, mover: Size, move: Move) fails Refusal {
  {
    match move {
      :paint(scenery, layer, ahead) => game.paint(mover, scenery, layer, ahead)
      :swap(slot) => game.swap_wish(mover, slot)
      :crank(notches) => game.crank(mover, notches)
    }
  } catch refusal {
    reason = match refusal {
      MoveRefusal(why) => explain_move(why)
      PaintRefusal(why) => explain_paint(why)
    }

    fail Refusal { reason }
  }
}

pub table explain_move(refusal: MoveRefusal) -> Str {
  :game_over       => "The game is over."
  :not_your_turn   => "It isn't your turn."
  :no_actions_left => "You've taken both of your actions. Now crank 1, 2 or 3."
  :not_in_tray     => "That tile isn't in the tray."
}

table explain_paint(refusal: PaintRefusal) -> Str {
  :entered_window  => "That panel has already entered the window."
  :out_of_reach    => "You can only reach the six panels ahead of the window."
  :already_painted => "That panel is already painted."
}
