// All the rooms, and the queues that find one without searching. A room can be edited only through
// `change`, which keeps the queues in step with it.
import shared_state { KeyQueue, Table, Tx }
import tasks
import ./protocol { Name }
import ./room { Room }

const max_rooms_listed = 20
const max_empty_games = 1000
pub const bot_queued = tasks.Notify.new()

pub type Directory {
  pub readonly rooms: Table<Name, Room> = Table(),
  // Those with a free seat, longest open first.
  pub readonly open_rooms: KeyQueue<Name> = KeyQueue(),
  // Those with nobody in them, longest empty first.
  pub readonly empty_games: KeyQueue<Name> = KeyQueue(),
  // Those where a bot is to play, soonest first.
  pub readonly bot_turns: KeyQueue<Name> = KeyQueue(),
}

pub fn Directory.new() -> Directory { Directory {} }

pub fn Directory.visit_tables(edit self, edit pass: shared_state.Visitor) {
  @rooms.visit(edit pass)
  @open_rooms.visit(edit pass)
  @empty_games.visit(edit pass)
  @bot_turns.visit(edit pass)
}

// ## Changing a room

// A new room is in no queue until the change that seats its first player.
pub fn Directory.add_if_new(edit self, name: Name) {
  if not @rooms.has(name) { @rooms.put(name, Room(name)) }
}

// Runs `action` on a room. If that leaves it abandoned, it's dropped.
pub fn Directory.change<T, E>(
  edit self,
  edit tx: Tx,
  name: Name,
  action: fn(edit Room) -> T fails E,
) -> T fails E {
  outcome = action(edit @rooms.at_to_edit(name))
  @requeue(edit tx, name)
  outcome
}

// Puts a room in just the queues that it belongs in. It keeps its place in any that it's in
// already. Every bot waits as long, so the order in which they're queued is the order in which
// they're due.
fn Directory.requeue(edit self, edit tx: Tx, name: Name) {
  room = @rooms.at(name)
  (is_open, is_empty, has_bot_due) =
    (room.has_free_seat(), room.is_empty(), room.bot_due() is not none)
  if has_bot_due and not @bot_turns.has(name) { tx.wake_all(bot_queued) }
  set_queued(edit @open_rooms, name, is_open)
  set_queued(edit @empty_games, name, is_empty)
  set_queued(edit @bot_turns, name, has_bot_due)

  if is_empty { @drop_if_abandoned(name) }
  if @empty_games.size() > max_empty_games and @empty_games.first() is some(oldest) {
    @drop(oldest)
  }
}

fn set_queued(edit queue: KeyQueue<Name>, name: Name, belongs: Bool) {
  if belongs { queue.push_back(name) } else { queue.remove(name) }
}

// An empty game isn't listed, so nobody can tell that its time is up until they name it. So `join`
// and `rejoin` begin with this, and `max_empty_games` bounds those that are never asked for.
pub fn Directory.drop_if_abandoned(edit self, name: Name) {
  if @rooms.get(name)?.is_abandoned(Clock.monotonic()) else false { @drop(name) }
}

fn Directory.drop(edit self, name: Name) {
  @rooms.remove(name)
  @open_rooms.remove(name)
  @empty_games.remove(name)
  @bot_turns.remove(name)
}

// ## Finding a room

// Every game waits while a command runs, so this looks only at the rooms that it lists.
pub fn Directory.list_open(self) -> Text {
  if @open_rooms.is_empty() {
    return "No room has a free seat. Make one with: join ROOM NAME\n"
  }

  var unlisted = copy @open_rooms, names = List<Name>()  // The copy shares its keys.
  while names.size < max_rooms_listed { names.push(unlisted.pop_front() else break) }
  listed = names.sorted().map(name => @rooms.at(name).roll_call()).join("")
  if unlisted.is_empty() { listed } else { "{listed}And {unlisted.size()} more.\n" }
}

pub fn Directory.next_bot_due(self) -> MonotonicTime? {
  @rooms.at(try @bot_turns.first()).bot_due()
}

// Returns the first room in line if its bot is due, and moves it to the back.
pub fn Directory.call_next_bot(edit self, now: MonotonicTime) -> Name? {
  if now < (try @next_bot_due()) { return none }
  room = try @bot_turns.pop_front()
  @bot_turns.push_back(room)
  room
}
