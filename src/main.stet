// crankie --listen HOST:PORT
//
// The Cranked Landscape: a tile game that players reach with a plain line-by-line client.

import cli
import net
import tasks
import server/listener
import ./autoplay
import ./hall { Hall, Shared }
import ./room { Room }
import ./talk

data Options is cli.Cli {
  listen: net.Address,  // where players connect
}

// There's no way into a room that goes round the claims on these functions.
claim never uses Hall.run except [talk.handle_connection]
claim never uses Room.run except [Hall.run]
claim never uses Room.join except [Hall.run]
claim never uses Room.rejoin except [Hall.run]
claim never uses Room.leave except [Hall.run, Hall.depart]
claim never uses Room.play_bot except [Hall.play_bot]

// The exit code is 2 for a bad option, and 1 for any other failure.
fn main() {
  Options { listen: address } = cli.read<Options>("crankie")
  with Shared = hall.new() {
    has_listened = listener.serve(
      address.host,
      address.port,
      talk.options,
      port => Console.line("listening on {address.line_with_port(port)}"),
      connection => talk.handle_connection(edit connection),
      talk.send_goodbye,
      background: autoplay.play_bots,
    )
    if not has_listened { tasks.quit(1) }
  }
}
