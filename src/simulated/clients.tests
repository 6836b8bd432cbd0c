// The tests in this folder run the real main on a simulated network and clock. These are the
// helpers that they share.
import net
import random
import tasks
import server/scenarios { wait, write_bytes, write_bytes_until }
import ../fixtures { key_in, rejoin_line }
import ../main

const settings: [Str] = ["--listen", "127.0.0.1:8090"]

pub fn with_server(scenario: fn()) { scenarios.run(main.main, settings: settings, scenario) }

// A seed for the bag, found by search, and named for the tray that it deals.
pub const hill_rain_house_house_tree: u64 = 319

// Gives these seeds to the first game's shuffles: each seat's deck in turn, and then the bag.
pub fn with_deal(seeds: [u64], scenario: fn()) {
  scenarios.run(() => stacked_main(seeds), settings: settings, scenario)
}

fn stacked_main(seeds: [u64]) -> u8 {
  with Random = Stacker { seeds } { main.main() }
}

shared type Stacker { seeds: List<u64>, rng: random.Rng = random.new(0) }

Stacker is Random {
  forward below

  fn bytes(edit self, count: Int) -> List<u8> {
    if count == 8 and not @seeds.is_empty() { return @seeds.remove(0).le_bytes() }
    List.filled_by(count, _ => u8(@rng.below(256)))
  }
}

// ## Connections

// Sends text on the named connection, which stays open, and returns what arrives within a second.
pub fn send(connection: Str, text: Str) -> Text {
  write_bytes(connection, text, 1s).bytes().utf8_lossy()
}

pub fn receive(connection: Str) -> Text { send(connection, "") }

pub fn read_until(connection: Str, text: Str) -> Text {
  write_bytes_until(connection, "", 1m, reply => reply.bytes().contains(text)).bytes().utf8_lossy()
}

// Sends each connection's text at the same time, in any order, and returns the replies.
pub fn send_at_once(lines: [(Text, Text)]) -> List<Text> {
  simulate(only: [], () => tasks.map(lines, ((name, text)) => send(name, text)))
}

pub fn wait_until(time: MonotonicTime) { wait(time - Clock.monotonic()) }

// Returns what arrives at this time, once it has checked that nothing came sooner.
pub fn receive_at(connection: Str, time: MonotonicTime) -> Text {
  expect write_bytes(connection, "", time - 10ms - Clock.monotonic()).bytes() == ""
  write_bytes(connection, "", 20ms).bytes().utf8_lossy()
}

// A connection for tests that need exact times. The named ones wait on for 100 ms after any reply.
pub fn dial() -> net.Conn { net.connect("127.0.0.1", 8090) }

// Sends text, and returns all that arrives before this time.
pub fn send_until(socket: net.Conn, text: Str, time: MonotonicTime) -> Text {
  expect Net.write(socket, text) is :sent
  var heard = List<u8>()
  tasks.limit_waits(time - Clock.monotonic(), () => {
    while Net.read(socket, edit heard, 4096) is :ok(_) {}
  })

  heard.utf8_lossy()
}

// ## Games

// Seats a player in the attic, from the connection of that name. Returns their rejoin line.
pub fn sit_down(name: Str) -> Text { rejoin_line(send(name, "join attic {name}\n")) }

// When a game's first turn began, and by name, each person's rejoin line and first screen.
pub data Started { began: MonotonicTime, rejoins: Map<Text, Text>, screens: Map<Text, Text> }

// Starts a game in the attic for these people, and then these bots, such as "rex easy". Nobody has
// anything left to read.
pub fn start_game(people: [Str] = ["ann", "bo"], bots: [Str] = []) -> Started {
  var rejoins = Map<Text, Text>(), screens = Map<Text, Text>(), heard = Map<Text, Text>()
  for name in people {
    heard[name] = send(name, "join attic {name}\n")
    rejoins[name] = rejoin_line(heard[name])
  }

  for bot in bots { heard[people[0]].add(send(people[0], "bot {bot}\n")) }
  for name in people { heard[name].add(receive(name)) }
  began = Clock.monotonic()
  for name in people {
    screens[name] = send(name, if name == people[0] { "start\n" } else { "" })

    // Each has been told their own key, and no other.
    for owner, rejoin in rejoins {
      expect (heard[name] + screens[name]).contains(key_in(rejoin)) == (owner == name)
    }
  }

  Started { began, rejoins, screens }
}

// Has the players take this many turns between them, each of just `crank 1`.
pub fn crank_turns(turns: Int, players: [Str] = ["ann", "bo"]) {
  for turn in 0..turns { _ = send(players[turn % players.size], "crank 1\n") }
}

// ## Refusals that several files expect

pub const too_fast = "! That seat is changing hands too fast. Try again in a moment.\n"

pub fn too_soon(name: Str, time_left: Str) -> Text {
  "! It's {name}'s turn, and they're still here. You can skip them in {time_left}.\n"
}

// ## Noise

// A command that a nuisance might send.
pub type Noise =
  | join
  | rejoin
  | leave
  | bot
  | dismiss
  | start
  | skip
  | swap
  | crank
  | preview
  | show

pub fn Noise.line(self, name: Str, rejoin: Str) -> Text {
  match self {
    :join => "join attic {name}\n"
    :rejoin => rejoin
    :bot => "bot longestname2 hard\n"
    :dismiss => "dismiss longestname2\n"
    :swap | :crank | :preview => "{@name} 1\n"
    else => "{@name}\n"
  }
}
