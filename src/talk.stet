// Handles one connection: it reads each line, and sends whatever its visitor has been told.
import net
import rate_limit
import shared_state
import tasks
import server/listener
import ./hall { Shared, mail_key }
import ./outbox { Cue, Notice, VisitorId, max_outbox_size }
import ./protocol { Refusal }
import ./show

const max_line_size = 256
const greeting = "Welcome to The Cranked Landscape.\nType join ROOM NAME to sit down, rules to learn the game, or help.\n"

// The listener times only the wait for a first line, since it knows nothing of turns. From then on,
// the Session times silence.
const max_silence = 30m
const first_line_timeout = max_silence

// Far faster than anyone types. What a rival has to read is limited by pacing.stet.
const pace = rate_limit.BucketLimit { n: 20, per: 1s, burst: 100 }

pub const options: listener.Options = listener.Options {
  idle_timeout: first_line_timeout,
  shutdown_timeout: 4s,
  files_per_connection: 0,
  memory_per_connection: 3 * max_outbox_size,  // One outbox fills while another is being sent.
  limits: tasks.Limits { cpu: :per_slice(10s), memory: 4 << 20 },
}

// However the connection ends, even in a panic, its Visit is dropped, and that runs the cleanup.
unique type Visit { id: VisitorId } cleanup depart(id)

fn depart(id: VisitorId) {
  shared_state.change(Shared, (hall, tx) => hall.depart(edit tx, id))
}

spec fn is_own(id: VisitorId) -> Bool {
  any hall.Hall.arrive(_) returned own { own == id }
}

pub fn handle_connection(edit connection: listener.Connection) {
  // A connection runs commands, and reads mail, only as the visitor that it arrived as.
  claim before hall.Hall.run(_, _, id, _) { is_own(id) }
  claim before hall.Hall.take_mail(_, id) { is_own(id) }

  visit = Visit { id: shared_state.change(Shared, (hall, _) => hall.arrive()) }
  connection.send(greeting)
  await_first_line(edit connection)
  converse(edit connection, visit.id)
}

// A full listener can evict a newcomer from this wait, and not from a Session's.
fn await_first_line(edit connection: listener.Connection) {
  connection.mark_idle()
  while not has_line(connection.buffered()) { connection.fill_buffer() }
  connection.idle_timeout = forever
}

// Whether `read_line` would return a line, or refuse it as too long, without waiting.
fn has_line(input: [u8]) -> Bool { input.has('\n') or input.size >= max_line_size + "\r\n".size }

// What a connection has to remember from one step to the next.
type Session {
  id: VisitorId,
  allowance: rate_limit.Bucket,
  last_input: MonotonicTime,
  held_line: List<u8>? = none,  // It has been read, and runs as soon as `pace` allows.
  playhead: Playhead? = none,
}

// How far a visitor has got through the show. Each watches at their own pace.
data Playhead { next_frame: Size, due: MonotonicTime }

fn converse(edit connection: listener.Connection, id: VisitorId) {
  now = Clock.monotonic()
  var session = Session { id, allowance: rate_limit.Bucket.full(pace, now), last_input: now }
  loop {
    // Mail waits for a held line, which could otherwise stop a show that began after it was read.
    if session.held_line is none and session.send_mail(edit connection) is :hang_up { return }

    if session.playhead is some(playhead) and playhead.due <= Clock.monotonic() {
      session.send_frame(edit connection, playhead.next_frame)
    } else if session.held_line is not none {
      session.run_at_pace(edit connection)
    } else if has_line(connection.buffered()) {
      session.held_line = connection.read_line(max_line_size)
      session.last_input = Clock.monotonic()
    } else {
      session.wait(edit connection)
    }
  }
}

// ## Mail

fn Session.send_mail(edit self, edit connection: listener.Connection) -> Cue {
  mail = shared_state.change(Shared, (hall, _) => hall.take_mail(@id))
  connection.send(mail.text)
  match mail.cue {
    :carry_on => {}
    :play_show => @playhead = Playhead {
      next_frame: 0,
      due: Clock.monotonic() + show.overture_time,
    }
    :hang_up => return :hang_up
  }

  connection.mark_idle()
  mail.cue
}

fn has_mail(id: VisitorId) -> Bool { shared_state.read(Shared, hall => hall.has_mail(id)) }

// ## The show

fn Session.send_frame(edit self, edit connection: listener.Connection, index: Size) {
  frame = shared_state.read(Shared, hall => hall.show_frame(@id, index)) else return @end_show()
  connection.send(frame.text)
  connection.flush()
  @playhead = Playhead { next_frame: index + 1, due: Clock.monotonic() + frame.time }
}

// The room has to know too, since it starts no game while one of its players is watching.
fn Session.end_show(edit self) {
  @playhead = none
  shared_state.change(Shared, (hall, tx) => hall.stop_watching(edit tx, @id))
}

// ## Lines

// Runs the held line if `pace` allows. Otherwise it waits until it does, or a scene is due.
fn Session.run_at_pace(edit self, edit connection: listener.Connection) {
  if @allowance.try_take(pace, Clock.monotonic()) is :wait(delay) {
    pause = if @playhead is some(playhead) {
      min(delay, playhead.due - Clock.monotonic())
    } else {
      delay
    }

    connection.flush()
    if tasks.sleep(pause) is not :woke { fail listener.EndReason.aborted }
  } else if @held_line.take() is some(line) {
    @run_line(edit connection, line)
  }
}

// People type these lines by hand, so a slip doesn't close the connection. The listener itself
// closes one that a web page has opened.
fn Session.run_line(edit self, edit connection: listener.Connection, line: [u8]) {
  {
    command = protocol.parse(line)
    if @playhead is not none and command.stops_show() {
      @end_show()
      connection.send("The show stops.\n")
    }

    shared_state.change(Shared, (hall, tx) => hall.run(edit tx, @id, command))
  } catch Refusal(refusal) {
    notice = Notice { to: @id, text: "! {refusal.reason}\n" }
    shared_state.change(Shared, (hall, tx) => hall.deliver(edit tx, [notice]))
  }
}

// ## Silence

// Waits for input, mail or the next scene. It fails if the visitor has been silent for too long,
// but never cuts a show short.
fn Session.wait(edit self, edit connection: listener.Connection) {
  time_left = (@playhead?.due else @silence_deadline()) - Clock.monotonic()
  match connection.wait_for_more_input_or(mail_key(@id), time_left, () => has_mail(@id)) {
    :input => @last_input = Clock.monotonic()
    :condition_met => {}
    // A turn may have begun just as the time ran out.
    :timed_out => if @playhead is none and @silence_deadline() <= Clock.monotonic() {
      fail listener.EndReason.idle
    }
  }
}

// A visitor's silence counts from their last input, or from the start of the latest turn in their
// room if that's later.
fn Session.silence_deadline(self) -> MonotonicTime {
  turn_began = shared_state.read(Shared, hall => hall.turn_began(@id)) else @last_input
  max(@last_input, turn_began) + max_silence
}

// ## The end

// The listener calls this whenever a connection ends, unless handle_connection returned normally.
pub fn send_goodbye(socket: net.Conn, reason: listener.EndReason) {
  match reason {
    :full => _ = Net.write(socket, "! The server is full. Try again later.\n")
    :draining => _ = Net.write(socket, "! The server is shutting down.\n")
    :idle => _ = Net.write(socket, "! You were silent for too long.\n")
    :too_long => _ = Net.write(socket, "! That line is too long.\n")
    :stopped(_) | :closed | :aborted => {}
  }
}
