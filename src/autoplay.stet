// Plays each bot's turn when it's due. This has a task of its own, so that a bot doesn't wait for a
// connection that's slow or busy.
import shared_state
import tasks
import ./directory { bot_queued }
import ./hall { Shared }

const pause_after_panic = 100ms

// Runs until it's canceled.
pub fn play_bots() {
  while bot_queued.wait_for_item(() => shared_state.read(Shared, hall => hall.next_bot_due()))
      is :ok(due) {
    if tasks.sleep(due - Clock.monotonic()) is not :woke { return }
    tasks.isolated(play_due_bots) catch stop {
      Log.line("a bot's turn failed, and will be tried again: {stop}")
      _ = tasks.sleep(pause_after_panic)
    }
  }
}

// These are two changes, so that a turn that panics is left at the back of the line. It doesn't
// yield between turns, or busy connections could each go ahead of every bot.
fn play_due_bots() {
  now = Clock.monotonic()
  while shared_state.change(Shared, (hall, _) => hall.call_next_bot(now)) is some(room) {
    shared_state.change(Shared, (hall, tx) => hall.play_bot(edit tx, room))
  }
}
