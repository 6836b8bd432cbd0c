// The state that all connections share: the visitors and the rooms. A change runs on a draft, so if
// it fails or panics, the state stays as it was.
import shared_state { KeyQueue, SharedState, Table, Tx }
import tasks
import ./guide
import ./outbox { Notice, Outbox, VisitorId }
import ./protocol { Command, Name, Refusal }
import ./room { Room }
import ./seat { Exit }
import ./show { Frame }

const max_rooms_listed = 20
const max_empty_games = 1000
const mail_added = tasks.Notify.new()
pub const bot_queued = tasks.Notify.new()

pub shared port Shared = SharedState<Hall>

data Visitor { room: Name? = none, outbox: Outbox = Outbox {} }

// The listener's limit on connections bounds the visitors, and so all rooms but the empty games.
pub type Hall {
  visitors: Table<VisitorId, Visitor> = Table(),
  rooms: Table<Name, Room> = Table(),
  open_rooms: KeyQueue<Name> = KeyQueue(),   // Those with a free seat, longest open first.
  empty_games: KeyQueue<Name> = KeyQueue(),  // Longest empty first.
  bot_turns: KeyQueue<Name> = KeyQueue(),    // Those where a bot is to play, soonest first.
  arrivals: Int = 0,
}
  claim every method { @arrivals >= old @arrivals }

fn Hall.visit_tables(edit self, edit pass: shared_state.Visitor) {
  @visitors.visit(edit pass)
  @rooms.visit(edit pass)
  @open_rooms.visit(edit pass)
  @empty_games.visit(edit pass)
  @bot_turns.visit(edit pass)
}

pub fn new() -> SharedState<Hall> { shared_state.new(Hall {}, Hall.visit_tables) }

// ## Connections

pub fn Hall.arrive(edit self) -> VisitorId {
  // No id is given out twice.
  claim Int(result) == @arrivals and @arrivals > old @arrivals

  @arrivals += 1
  id = VisitorId(@arrivals)
  @visitors.put(id, Visitor {})
  id
}

pub fn Hall.depart(edit self, edit tx: Tx, id: VisitorId) {
  claim before Room.leave(_, leaver, exit, _) { leaver == id and exit is :disconnected }

  if @visitors.at(id).room is some(room) {
    @deliver(edit tx, @leave(edit tx, id, room, :disconnected))
  }

  @visitors.remove(id)
}

// When the latest turn began in a visitor's room, if they're in one.
pub fn Hall.turn_began(self, id: VisitorId) -> MonotonicTime? {
  @rooms.at(try @visitors.at(id).room).turn_began
}

// ## Mail

pub fn mail_key(id: VisitorId) -> tasks.Notify { mail_added.derive(Int(id)) }

pub fn Hall.has_mail(self, id: VisitorId) -> Bool { not @visitors.at(id).outbox.text.is_empty() }

pub fn Hall.take_mail(edit self, id: VisitorId) -> Outbox {
  claim result == (old @visitors).at(id).outbox

  replace(edit @visitors.at_to_edit(id).outbox, Outbox {})
}

pub fn Hall.deliver(edit self, edit tx: Tx, notices: [Notice]) {
  // A notice reaches nobody but the visitor that it's for.
  claim every id: VisitorId {
    notices.any(notice => notice.to == id) or @visitors.get(id) == (old @visitors).get(id)
  }

  // Even in a batch for several visitors, each gets all of their own notices, and no others.
  claim every id: VisitorId { @has_received(old self, id, notices) }

  for index, notice in notices {
    invariant every id: VisitorId { @has_received(old self, id, notices[..index]) }

    @visitors.at_to_edit(notice.to).outbox.add(notice)
    tx.wake_all(mail_key(notice.to))
  }
}

spec fn Hall.has_received(self, before: Hall, id: VisitorId, notices: [Notice]) -> Bool {
  earlier = before.visitors.get(id) else return true
  @visitors.get(id) is some(visitor)
    and visitor.outbox.contents() == earlier.outbox.contents_after(id, notices)
}

pub fn Hall.show_frame(self, id: VisitorId, index: Size) -> Frame? {
  @rooms.at(try @visitors.at(id).room).show_frame(index)
}

pub fn Hall.stop_watching(edit self, id: VisitorId) {
  if @visitors.at(id).room is some(room) { @rooms.at_to_edit(room).stop_watching(id) }
}

// ## Commands

pub fn Hall.run(edit self, edit tx: Tx, id: VisitorId, command: Command) fails Refusal {
  // A room is always told the real sender, and what they really asked for.
  claim before Room.run(_, sender, request, _) { sender == id and command == :in_room(request) }
  claim before Room.join(_, sender, _, _) { sender == id }
  claim before Room.leave(_, sender, exit, _) {
    sender == id and command is :leave and exit is :typed_leave
  }

  // A turn is timed by the real clock.
  claim before Room.run(_, _, _, now) { last Clock.monotonic() returned time and now == time }
  claim before Room.rejoin(_, _, _, now) { last Clock.monotonic() returned time and now == time }

  // A seat changes hands only for its key.
  claim before Room.rejoin(room, sender, index, _) {
    sender == id and command is :rejoin(_, key) and room.index_for_key(key) == index
  }

  notices: List<Notice> = match command {
    :nothing => []
    :help => [Notice { to: id, text: guide.commands }]
    :rules => [Notice { to: id, text: guide.rules }]
    :quit => [Notice { to: id, text: "Goodbye.\n", cue: :hang_up }]
    :rooms => [Notice { to: id, text: @list_rooms() }]
    :join(room, name) => {
      @check_unseated(id)
      @drop_if_abandoned(room)
      @visitors.at_to_edit(id).room = room
      news = @rooms.get_or_insert(room, Room(room)).join(id, name, Clock.monotonic())
      @relist(room)
      news
    }
    :rejoin(room, key) => @rejoin(edit tx, id, room, key)
    :leave => @leave(edit tx, id, @room_of(id), :typed_leave)
      + [Notice { to: id, text: "You leave the room.\n" }]
    :in_room(request) => {
      room = @room_of(id)
      news = @rooms.at_to_edit(room).run(id, request, Clock.monotonic())
      @relist(room)
      @requeue_bot(edit tx, room)
      news
    }
  }

  @deliver(edit tx, notices)
}

// Every game waits while a command runs, so this looks only at the rooms that it lists.
fn Hall.list_rooms(self) -> Text {
  if @open_rooms.is_empty() {
    return "No room has a free seat. Make one with: join ROOM NAME\n"
  }

  var unlisted = copy @open_rooms, names = List<Name>()  // The copy shares its keys.
  while names.size < max_rooms_listed { names.push(unlisted.pop_front() else break) }
  listed = names.sorted().map(name => @rooms.at(name).roll_call()).join("")
  if unlisted.is_empty() { listed } else { "{listed}And {unlisted.size()} more.\n" }
}

// Call this after anything that may fill, free or remove a room.
fn Hall.relist(edit self, room: Name) {
  if not (@rooms.get(room)?.has_free_seat() else false) {
    @open_rooms.remove(room)
  } else if not @open_rooms.has(room) {
    @open_rooms.push_back(room)
  }
}

fn Hall.room_of(self, id: VisitorId) -> Name {
  @visitors.at(id).room else fail Refusal { reason: "First sit down, with: join ROOM NAME" }
}

fn Hall.check_unseated(self, id: VisitorId) {
  if @visitors.at(id).room is not none {
    fail Refusal { reason: "First leave the room that you're in." }
  }
}

fn Hall.rejoin(edit self, edit tx: Tx, id: VisitorId, room: Name, key: Str) -> List<Notice> {
  @drop_if_abandoned(room)
  verdict = @rooms.get(room)?.check_key(id, key) else :wrong
  if verdict is not :already_seated(_) { @check_unseated(id) }
  match verdict {
    :already_seated(text) | :result_only(text) => [Notice { to: id, text }]
    :seat(index, displaced) => @take_seat(edit tx, id, room, index, displaced)
    :wrong => [Notice { to: id, text: "! No seat is being kept for that key.\n", cue: :hang_up }]
  }
}

fn Hall.take_seat(
  edit self,
  edit tx: Tx,
  id: VisitorId,
  room: Name,
  index: Size,
  displaced: VisitorId?,
) -> List<Notice> {
  // The player's old connection may be dead without the server having noticed yet.
  var notices = List<Notice>()
  if displaced is some(previous) {
    @visitors.at_to_edit(previous).room = none
    notices.push(Notice {
      to: previous,
      text: "! You've rejoined from elsewhere.\n",
      cue: :hang_up,
    })
  }

  @visitors.at_to_edit(id).room = room
  @empty_games.remove(room)
  notices.append(@rooms.at_to_edit(room).rejoin(id, index, Clock.monotonic()))
  @requeue_bot(edit tx, room)
  notices
}

fn Hall.leave(edit self, edit tx: Tx, id: VisitorId, room: Name, exit: Exit) -> List<Notice> {
  @visitors.at_to_edit(id).room = none
  notices = @rooms.at_to_edit(room).leave(id, exit, Clock.monotonic())
  @requeue_bot(edit tx, room)
  if @rooms.at(room).is_empty() { @empty_games.push_back(room) }
  @drop_if_abandoned(room)
  if @empty_games.size() > max_empty_games and @empty_games.first() is some(oldest) {
    @drop(oldest)
  }

  @relist(room)
  notices
}

// An empty game isn't listed, so nobody can tell that its time is up until they name it. Call this
// before going into a room by name. `max_empty_games` bounds those that are never asked for.
fn Hall.drop_if_abandoned(edit self, room: Name) {
  if @rooms.get(room)?.is_abandoned(Clock.monotonic()) else false { @drop(room) }
}

fn Hall.drop(edit self, room: Name) {
  @rooms.remove(room)
  @empty_games.remove(room)
}

// ## Bots

// Call this after anything that may begin a turn, or empty a game or bring someone back to it.
// Every bot waits as long, so the order in which they're queued is the order in which they're due.
fn Hall.requeue_bot(edit self, edit tx: Tx, room: Name) {
  if @rooms.at(room).bot_due() is none {
    @bot_turns.remove(room)
  } else if not @bot_turns.has(room) {
    @bot_turns.push_back(room)
    tx.wake_all(bot_queued)
  }
}

pub fn Hall.next_bot_due(self) -> MonotonicTime? { @rooms.at(try @bot_turns.first()).bot_due() }

// Returns the first room in line if its bot is due, and moves it to the back.
pub fn Hall.call_next_bot(edit self, now: MonotonicTime) -> Name? {
  if now < (try @next_bot_due()) { return none }
  room = try @bot_turns.pop_front()
  @bot_turns.push_back(room)
  room
}

pub fn Hall.play_bot(edit self, edit tx: Tx, room: Name) {
  claim before Room.play_bot(_, now) { last Clock.monotonic() returned time and now == time }

  @deliver(edit tx, @rooms.at_to_edit(room).play_bot(Clock.monotonic()))
  @relist(room)
  @requeue_bot(edit tx, room)
}
