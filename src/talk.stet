// Handles one connection: it reads each line, and sends whatever its visitor has been told.
import net
import rate_limit
import shared_state
import tasks
import server/listener
import ./hall { Shared, mail_key }
import ./outbox { Notice, VisitorId, max_outbox_size }
import ./protocol { Refusal }
import ./show

const max_line_size = 256
const max_silence = 30m
const greeting = "Welcome to The Cranked Landscape.\nType join ROOM NAME to sit down, rules to learn the game, or help.\n"

// Far faster than anyone types. What a rival has to read is limited by pacing.stet.
const pace = rate_limit.BucketLimit { n: 20, per: 1s, burst: 100 }

pub const options: listener.Options = listener.Options {
  idle_timeout: max_silence,
  shutdown_timeout: 4s,
  files_per_connection: 0,
  memory_per_connection: 3 * max_outbox_size,  // One outbox fills while another is being sent.
  limits: tasks.Limits { cpu: :per_slice(10s), memory: 4 << 20 },
}

// However the connection ends, even in a panic, its Visit is dropped, and that runs the cleanup.
unique type Visit { id: VisitorId } cleanup depart(id)

fn depart(id: VisitorId) {
  shared_state.change(Shared, (hall, tx) => hall.depart(edit tx, id))
}

spec fn is_own(id: VisitorId) -> Bool {
  any hall.Hall.arrive(_) returned own { own == id }
}

pub fn handle_connection(edit connection: listener.Connection) {
  // A connection runs commands, and reads mail, only as the visitor that it arrived as.
  claim before hall.Hall.run(_, _, id, _) { is_own(id) }
  claim before hall.Hall.take_mail(_, id) { is_own(id) }

  visit = Visit { id: shared_state.change(Shared, (hall, _) => hall.arrive()) }
  connection.send(greeting)

  // A full listener can evict a newcomer from this wait, and not from those in `converse`.
  connection.mark_idle()
  while not has_line(connection.buffered()) { connection.fill_buffer() }

  // The listener knows nothing of turns, so `converse` times silence.
  connection.idle_timeout = forever
  converse(edit connection, visit.id)
}

// How far a visitor has got through the show. Each watches at their own pace.
data Playhead { next_frame: Size, due: MonotonicTime }

fn converse(edit connection: listener.Connection, id: VisitorId) {
  var playhead: Playhead? = none
  var allowance = rate_limit.Bucket.full(pace, Clock.monotonic())
  var last_input = Clock.monotonic()
  loop {
    mail = shared_state.change(Shared, (hall, _) => hall.take_mail(id))
    connection.send(mail.text)
    match mail.cue {
      :carry_on => {}
      :play_show => playhead = Playhead {
        next_frame: 0,
        due: Clock.monotonic() + show.overture_time,
      }
      :hang_up => return
    }

    connection.mark_idle()
    if playhead is some(current) and current.due <= Clock.monotonic() {
      playhead = send_frame(edit connection, id, current)
      continue
    }

    if has_line(connection.buffered()) {
      line = connection.read_line(max_line_size)
      last_input = Clock.monotonic()
      keep_pace(edit connection, id, edit allowance, edit playhead)
      run_line(edit connection, id, line, edit playhead)
      continue
    }

    // Silence never cuts a show short.
    deadline = playhead?.due else silence_deadline(id, last_input)
    match connection.wait_for_more_input_or(
      mail_key(id),
      deadline - Clock.monotonic(),
      () => has_mail(id),
    ) {
      :input => last_input = Clock.monotonic()
      :condition_met => {}
      // A turn may have begun just as the time ran out.
      :timed_out => if playhead is none and silence_deadline(id, last_input) <= Clock.monotonic() {
        fail listener.EndReason.idle
      }
    }
  }
}

// Whether `read_line` would return a line, or refuse it as too long, without waiting.
fn has_line(input: [u8]) -> Bool { input.has('\n') or input.size >= max_line_size + "\r\n".size }

// A visitor's silence counts from their last input, or from the start of the latest turn in their
// room if that's later.
fn silence_deadline(id: VisitorId, last_input: MonotonicTime) -> MonotonicTime {
  turn_began = shared_state.read(Shared, hall => hall.turn_began(id)) else last_input
  max(last_input, turn_began) + max_silence
}

// Waits until the next line may run. The show goes on meanwhile.
fn keep_pace(
  edit connection: listener.Connection,
  id: VisitorId,
  edit allowance: rate_limit.Bucket,
  edit playhead: Playhead?,
) {
  while allowance.try_take(pace, Clock.monotonic()) is :wait(delay) {
    if playhead is some(current) and current.due <= Clock.monotonic() + delay {
      pause(edit connection, current.due - Clock.monotonic())
      playhead = send_frame(edit connection, id, current)
    } else {
      pause(edit connection, delay)
    }
  }
}

fn pause(edit connection: listener.Connection, time: Duration) {
  connection.flush()
  if tasks.sleep(time) is not :woke { fail listener.EndReason.aborted }
}

// Returns none if the show is over for this visitor.
fn send_frame(
  edit connection: listener.Connection,
  id: VisitorId,
  playhead: Playhead,
) -> Playhead? {
  frame = shared_state.read(Shared, hall => hall.show_frame(id, playhead.next_frame)) else {
    stop_watching(id)
    return none
  }

  connection.send(frame.text)
  connection.flush()
  Playhead { next_frame: playhead.next_frame + 1, due: Clock.monotonic() + frame.time }
}

fn stop_watching(id: VisitorId) {
  shared_state.change(Shared, (hall, _) => hall.stop_watching(id))
}

fn has_mail(id: VisitorId) -> Bool { shared_state.read(Shared, hall => hall.has_mail(id)) }

// People type these lines by hand, so a slip doesn't close the connection. The listener itself
// closes one that a web page has opened.
fn run_line(
  edit connection: listener.Connection,
  id: VisitorId,
  line: [u8],
  edit playhead: Playhead?,
) {
  {
    command = protocol.parse(line)
    if playhead is not none and command.stops_show() {
      playhead = none
      stop_watching(id)
      connection.send("The show stops.\n")
    }

    shared_state.change(Shared, (hall, tx) => hall.run(edit tx, id, command))
  } catch Refusal(refusal) {
    notice = Notice { to: id, text: "! {refusal.reason}\n" }
    shared_state.change(Shared, (hall, tx) => hall.deliver(edit tx, [notice]))
  }
}

// The listener calls this whenever a connection ends, unless handle_connection returned normally.
pub fn send_goodbye(socket: net.Conn, reason: listener.EndReason) {
  match reason {
    :full => _ = Net.write(socket, "! The server is full. Try again later.\n")
    :draining => _ = Net.write(socket, "! The server is shutting down.\n")
    :idle => _ = Net.write(socket, "! You were silent for too long.\n")
    :too_long => _ = Net.write(socket, "! That line is too long.\n")
    :stopped(_) | :closed | :aborted => {}
  }
}
