// The state that all connections share: the visitors and the rooms. A change runs on a draft, so if
// it fails or panics, the state stays as it was.
import shared_state { SharedState, Table, Tx }
import tasks
import ./directory { Directory }
import ./guide
import ./outbox { Notice, Outbox, VisitorId }
import ./protocol { Command, Name, Refusal }
import ./room { Room }
import ./seat { Exit }
import ./show { Frame }

const mail_added = tasks.Notify.new()

pub shared port Shared = SharedState<Hall>

data Visitor { room: Name? = none, outbox: Outbox = Outbox {} }

// The listener's limit on connections bounds the visitors, and so all rooms but the empty games.
pub type Hall {
  visitors: Table<VisitorId, Visitor> = Table(),
  directory: Directory = Directory(),
  arrivals: Int = 0,
}
  claim every method { @arrivals >= old @arrivals }

fn Hall.visit_tables(edit self, edit pass: shared_state.Visitor) {
  @visitors.visit(edit pass)
  @directory.visit_tables(edit pass)
}

pub fn new() -> SharedState<Hall> { shared_state.new(Hall {}, Hall.visit_tables) }

// ## Connections

pub fn Hall.arrive(edit self) -> VisitorId {
  // No id is given out twice.
  claim Int(result) == @arrivals and @arrivals > old @arrivals

  @arrivals += 1
  id = VisitorId(@arrivals)
  @visitors.put(id, Visitor {})
  id
}

pub fn Hall.depart(edit self, edit tx: Tx, id: VisitorId) {
  claim before Room.leave(_, leaver, exit, _) { leaver == id and exit is :disconnected }

  if @visitors.at(id).room is some(room_name) {
    @deliver(edit tx, @leave(edit tx, id, room_name, :disconnected))
  }

  @visitors.remove(id)
}

// When the latest turn began in a visitor's room, if they're in one.
pub fn Hall.turn_began(self, id: VisitorId) -> MonotonicTime? {
  @directory.rooms.at(try @visitors.at(id).room).turn_began
}

// ## Mail

pub fn mail_key(id: VisitorId) -> tasks.Notify { mail_added.derive(Int(id)) }

pub fn Hall.has_mail(self, id: VisitorId) -> Bool { not @visitors.at(id).outbox.text.is_empty() }

pub fn Hall.take_mail(edit self, id: VisitorId) -> Outbox {
  claim result == (old @visitors).at(id).outbox

  replace(edit @visitors.at_to_edit(id).outbox, Outbox {})
}

pub fn Hall.deliver(edit self, edit tx: Tx, notices: [Notice]) {
  // A notice reaches nobody but the visitor that it's for.
  claim every id: VisitorId {
    notices.any(notice => notice.to == id) or @visitors.get(id) == (old @visitors).get(id)
  }

  // Even in a batch for several visitors, each gets all of their own notices, and no others.
  claim every id: VisitorId { @has_received(old self, id, notices) }

  for index, notice in notices {
    invariant every id: VisitorId { @has_received(old self, id, notices[..index]) }

    @visitors.at_to_edit(notice.to).outbox.add(notice)
    tx.wake_all(mail_key(notice.to))
  }
}

spec fn Hall.has_received(self, before: Hall, id: VisitorId, notices: [Notice]) -> Bool {
  earlier = before.visitors.get(id) else return true
  @visitors.get(id) is some(visitor)
    and visitor.outbox.contents() == earlier.outbox.contents_after(id, notices)
}

pub fn Hall.show_frame(self, id: VisitorId, index: Size) -> Frame? {
  @directory.rooms.at(try @visitors.at(id).room).show_frame(index)
}

pub fn Hall.stop_watching(edit self, edit tx: Tx, id: VisitorId) {
  room_name = @visitors.at(id).room else return
  @directory.change(edit tx, room_name, room => room.stop_watching(id))
}

// ## Commands

pub fn Hall.run(edit self, edit tx: Tx, id: VisitorId, command: Command) fails Refusal {
  // A room is always told the real sender, and what they really asked for.
  claim before Room.run(_, sender, request, _) { sender == id and command == :in_room(request) }
  claim before Room.join(_, sender, _, _) { sender == id }
  claim before Room.leave(_, sender, exit, _) {
    sender == id and command is :leave and exit is :typed_leave
  }

  // A turn is timed by the real clock.
  claim before Room.run(_, _, _, now) { last Clock.monotonic() returned time and now == time }
  claim before Room.rejoin(_, _, _, now) { last Clock.monotonic() returned time and now == time }

  // A seat changes hands only for its key.
  claim before Room.rejoin(room, sender, index, _) {
    sender == id and command is :rejoin(_, key) and room.index_for_key(key) == index
  }

  notices: List<Notice> = match command {
    :nothing => []
    :help => [Notice { to: id, text: guide.commands }]
    :rules => [Notice { to: id, text: guide.rules }]
    :quit => [Notice { to: id, text: "Goodbye.\n", cue: :hang_up }]
    :rooms => [Notice { to: id, text: @directory.list_open() }]
    :join(room_name, name) => @join(edit tx, id, room_name, name)
    :rejoin(room_name, key) => @rejoin(edit tx, id, room_name, key)
    :leave => @leave(edit tx, id, @room_of(id), :typed_leave)
      + [Notice { to: id, text: "You leave the room.\n" }]
    :in_room(request) =>
      @directory.change(edit tx, @room_of(id), room => room.run(id, request, Clock.monotonic()))
  }

  @deliver(edit tx, notices)
}

fn Hall.room_of(self, id: VisitorId) -> Name {
  @visitors.at(id).room else fail Refusal { reason: "First sit down, with: join ROOM NAME" }
}

fn Hall.check_unseated(self, id: VisitorId) {
  if @visitors.at(id).room is not none {
    fail Refusal { reason: "First leave the room that you're in." }
  }
}

fn Hall.join(edit self, edit tx: Tx, id: VisitorId, room_name: Name, name: Name) -> List<Notice> {
  @check_unseated(id)
  @directory.drop_if_abandoned(room_name)
  @directory.add_if_new(room_name)
  @visitors.at_to_edit(id).room = room_name
  @directory.change(edit tx, room_name, room => room.join(id, name, Clock.monotonic()))
}

fn Hall.rejoin(edit self, edit tx: Tx, id: VisitorId, room_name: Name, key: Str) -> List<Notice> {
  @directory.drop_if_abandoned(room_name)
  verdict = @directory.rooms.get(room_name)?.check_key(id, key) else :wrong
  if verdict is not :already_seated(_) { @check_unseated(id) }
  match verdict {
    :already_seated(text) | :result_only(text) => [Notice { to: id, text }]
    :seat(index, displaced) => {
      @visitors.at_to_edit(id).room = room_name
      @unseat(displaced)
        + @directory.change(edit tx, room_name, room => room.rejoin(id, index, Clock.monotonic()))
    }
    :wrong => [Notice { to: id, text: "! No seat is being kept for that key.\n", cue: :hang_up }]
  }
}

// A returning player's old connection may be dead without the server having noticed yet.
fn Hall.unseat(edit self, displaced: VisitorId?) -> List<Notice> {
  id = displaced else return []
  @visitors.at_to_edit(id).room = none
  [Notice { to: id, text: "! You've rejoined from elsewhere.\n", cue: :hang_up }]
}

fn Hall.leave(edit self, edit tx: Tx, id: VisitorId, room_name: Name, exit: Exit) -> List<Notice> {
  @visitors.at_to_edit(id).room = none
  @directory.change(edit tx, room_name, room => room.leave(id, exit, Clock.monotonic()))
}

// ## Bots

pub fn Hall.next_bot_due(self) -> MonotonicTime? { @directory.next_bot_due() }

pub fn Hall.call_next_bot(edit self, now: MonotonicTime) -> Name? { @directory.call_next_bot(now) }

pub fn Hall.play_bot(edit self, edit tx: Tx, room_name: Name) {
  claim before Room.play_bot(_, now) { last Clock.monotonic() returned time and now == time }

  notices = @directory.change(edit tx, room_name, room => room.play_bot(Clock.monotonic()))
  @deliver(edit tx, notices)
}
