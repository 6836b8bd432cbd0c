// Handles one connection: it reads each line, and sends whatever its visitor has been told.
import net
import tasks
import server/listener

const max_line_size = 256
const greeting = "Welcome to The Cranked Landscape.\n"

pub const options: listener.Options = listener.Options {
  idle_timeout: 30m,  // Long enough to wait through four other players' turns.
  shutdown_timeout: 4s,
  files_per_connection: 0,
  limits: tasks.Limits { cpu: :per_slice(10s), memory: 4 << 20 },
}

pub fn handle_connection(edit connection: listener.Connection) {
  connection.send(greeting)
  loop {
    connection.mark_idle()
    line = connection.read_line(max_line_size)
    if line == "quit" { return connection.send("Goodbye.\n") }
  }
}

// The listener calls this whenever a connection ends, unless handle_connection returned normally.
pub fn send_goodbye(socket: net.Conn, reason: listener.EndReason) {
  match reason {
    :full => _ = Net.write(socket, "! The server is full. Try again later.\n")
    :draining => _ = Net.write(socket, "! The server is shutting down.\n")
    :idle => _ = Net.write(socket, "! You were silent for too long.\n")
    :too_long => _ = Net.write(socket, "! That line is too long.\n")
    :stopped(_) | :closed | :aborted => {}
  }
}
