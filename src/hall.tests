// These tests drive a hall with no network, in one of two ways.
//
// A Party owns its hall as a plain value. So a test can look inside it, copy it to try a command
// without changing it, and play two halls side by side. That suits a few guests and a model.
//
// The tests from "The shared hall" on go through the `Shared` port by `run_line`, as the server
// does. They need any number of visitors, a change that costs what a real one does, or the bots'
// task.
import random
import sim
import ./autoplay
import ./fixtures { ending_in, rejoin_line }
import ./outbox { max_outbox_size }
import ./protocol { RoomCommand }
import ./scenery { Scenery }

// ## A party of four

type Guest = Int where 0 <= it < 4

type Step =
  | join(is_attic: Bool)
  | rejoin(key_of: Guest)
  | leave
  | rooms
  | reconnect
  | hurry
  | watch
  | ask(RoomCommand)

// Four guests in a hall, and what each has read.
data Party { hall: Hall, ids: List<VisitorId>, rejoins: List<Command>, heard: List<Text> }

fn Party.new() -> Party {
  var hall = Hall {}
  ids = List.filled_by(4, _ => hall.arrive())
  Party { hall, ids, rejoins: List.filled(4, Command.nothing), heard: ["", "", "", ""] }
}

// Runs a command as a connection would, and returns what its sender is told.
fn Party.attempt(edit self, guest: Guest, command: Command) -> Text {
  var draft = copy @hall, tx = Tx.for_test()
  draft.run(edit tx, @ids[guest], command) catch refusal {
    @heard[guest].add("! {refusal.reason}\n")
    return refusal.reason
  }

  @hall = draft
  @read_mail(guest)
}

fn Party.is_seated(self, guest: Guest) -> Bool { @hall.visitors.at(@ids[guest]).room is not none }

fn Party.read_mail(edit self, guest: Guest) -> Text {
  mail = @hall.take_mail(@ids[guest])
  @heard[guest].add("{mail.text}({mail.cue.name})\n")
  mail.text
}

fn Party.take_step(edit self, guest: Guest, step: Step) {
  match step {
    :join(is_attic) => {
      room: Name = if is_attic { "attic" } else { "barn" }
      reply = @attempt(guest, protocol.parse("join {room} p{guest}"))

      // There's no key for a visitor who was refused, or who is being hung up on.
      if reply.contains("rejoin {room} ") { @rejoins[guest] = protocol.parse(rejoin_line(reply)) }
    }
    :rejoin(owner) => _ = @attempt(guest, @rejoins[owner])
    :leave => _ = @attempt(guest, :leave)
    :rooms => _ = @attempt(guest, :rooms)
    :reconnect => {
      var tx = Tx.for_test()
      @hall.depart(edit tx, @ids[guest])
      @ids[guest] = @hall.arrive()
    }
    :hurry => for turn in 0..20 {
      _ = @attempt(turn % 4, :in_room(:move(:crank(1))))
      _ = @attempt(guest, :in_room(:skip))
    }
    :watch => {
      for index in 0..80 {
        @heard[guest].add(@hall.show_frame(@ids[guest], index)?.text else break)
      }

      var tx = Tx.for_test()
      @hall.stop_watching(edit tx, @ids[guest])
    }
    :ask(command) => _ = @attempt(guest, :in_room(command))
  }
}

test "whatever visitors do, only empty games are left once they've all gone" (
  steps: List<(Guest, Step)>,
) {
  var party = Party(), tx = Tx.for_test()
  opening: List<(Guest, Step)> = [(0, :join(true)), (1, :join(true)), (0, :ask(:start))]
  for (guest, step) in opening + steps { party.take_step(guest, step) }

  for id in party.ids { party.hall.depart(edit tx, id) }
  expect party.hall.visitors.is_empty() and party.hall.directory.open_rooms.is_empty()
  expect party.hall.directory.bot_turns.is_empty()
  expect party.hall.directory.rooms.keys().sorted()
    == party.hall.directory.empty_games.keys().sorted()

  _ = tasks.sleep(30m)
  for room in ["attic", "barn"] {
    party.hall.run(edit tx, party.hall.arrive(), :rejoin(room, "0"))
  }

  expect party.hall.directory.rooms.is_empty() and party.hall.directory.empty_games.is_empty()
}

test "the list always has just the rooms with a free seat" (
  is_crowded: Bool,
  steps: List<(Guest, Step)>,
) {
  var party = Party(), tx = Tx.for_test()
  opening: List<(Guest, Step)> = [(0, :join(true)), (1, :join(true)), (0, :ask(:start))]

  // Four guests can't fill a room by themselves.
  if is_crowded {
    for i in 0..4 {
      party.hall.run(edit tx, party.hall.arrive(), :join("barn", "extra{i}"))
    }

    party.take_step(2, :join(false))
  }

  for (guest, step) in opening + steps {
    party.take_step(guest, step)
    rooms = party.hall.directory.rooms
    open = rooms.keys_where((_, room) => room.has_free_seat()).sorted()
    if open.is_empty() {
      expect party.hall.directory.list_open().starts_with("No room has a free seat.")
    } else {
      expect party.hall.directory.list_open()
        == open.map(name => rooms.at(name).roll_call()).join("")
    }
  }
}

test "after every step, each queue has just the rooms that belong in it" (
  steps: List<(Guest, Step)>,
) {
  var party = Party()
  opening: List<(Guest, Step)> = [
    (0, :join(true)),
    (0, :ask(:add_bot("rex", :easy))),
    (1, :join(true)),
    (0, :ask(:start)),
    (0, :ask(:move(:crank(1)))),
  ]
  for (guest, step) in opening + steps {
    party.take_step(guest, step)
    Directory { rooms, open_rooms, empty_games, bot_turns } = party.hall.directory
    expect Set.of(open_rooms.keys()) == Set.of(rooms.keys_where((_, room) => room.has_free_seat()))
    expect Set.of(empty_games.keys()) == Set.of(rooms.keys_where((_, room) => room.is_empty()))
    expect Set.of(bot_turns.keys())
      == Set.of(rooms.keys_where((_, room) => room.bot_due() is not none))
  }
}

test "a visitor who falls too far behind is told so, and gets nothing more" {
  var hall = Hall {}, tx = Tx.for_test()
  id = hall.arrive()
  backlog = "x".repeat(max_outbox_size)
  hall.deliver(edit tx, [Notice { to: id, text: backlog }])
  for _ in 0..2 {
    hall.deliver(edit tx, [Notice { to: id, text: "more", cue: :play_show }])
  }

  expect hall.take_mail(id)
    == Outbox { text: "{backlog}! You fell too far behind.\n", cue: :hang_up }
}

// ## Keys

// What a command would get from a new connection. The party doesn't change.
fn Party.probe(self, command: Command) -> Outbox {
  var hall = copy @hall, tx = Tx.for_test()
  id = hall.arrive()
  hall.run(edit tx, id, command)
  hall.take_mail(id)
}

fn check_keys(during: [(Guest, Step)], after: [(Guest, Step)]) {
  opening: List<(Guest, Step)> = [
    (0, :join(true)),
    (1, :join(true)),
    (2, :join(true)),
    (0, :ask(:start)),
  ]
  finish: List<(Guest, Step)> = [(0, :hurry), (0, :hurry), (1, :hurry), (2, :hurry)]

  // Whose each key is, which were in the room's latest game, and what that printed at its end.
  var owners = Map<Text, Guest>(), played = List<Text>(), ending: Text? = none
  var party = Party()
  for (guest, step) in opening + during + finish + after {
    party.take_step(guest, step)
    _ = tasks.sleep(1s)  // So that `seat_pace` never refuses a probe.
    if party.rejoins[guest] is :rejoin("attic", key) { owners[key] = guest }
    room = party.hall.directory.rooms.get("attic")
    seated = owners.keys().filter(key => room?.index_for_key(key) is not none)
    if room is none { played.clear() }

    for reader in 0..4 { _ = party.read_mail(reader) }
    for reader, text in replace(edit party.heard, ["", "", "", ""]) {
      if party.hall.visitors.at(party.ids[reader]).room != "attic" { continue }
      if text.contains("starts the game.") { (played, ending) = (copy seated, none) }
      if ending is none and text.contains("The lamp is lit") { ending = ending_in(text) }
    }

    for key, owner in owners {
      reply = party.probe(:rejoin("attic", key))
      if seated.has(key) {
        expect reply.text.starts_with("p{owner} is back.\n") and reply.cue is :carry_on
        hint = "Type show to watch it, or start for a new game.\n"
        result = if played.has(key) { ending.map(text => "{text}{hint}") } else { none }
        expect reply.text.cut_text("That game is over.\n").1 == result
      } else if played.has(key) {
        hint = "Type join attic NAME, and then show, to watch it.\n"
        expect reply == Outbox { text: "That game is over.\n{ending else ""}{hint}" }
      } else {
        expect reply == Outbox { text: "! No seat is being kept for that key.\n", cue: :hang_up }
      }
    }
  }
}

test "a player's key gets their seat while it's kept, and the result while the room has their show" (
  during: List<(Guest, Step)>,
  after: List<(Guest, Step)>,
) {
  check_keys(during, after)
}

test "a key that's kept for a second game gets that game's result, and one that isn't is wrong" {
  check_keys(
    [],
    [
      (2, :leave),
      (0, :watch),
      (1, :watch),
      (0, :ask(:start)),
      (0, :hurry),
      (0, :hurry),
      (0, :reconnect),
    ],
  )
}

test "whenever I'm seated, my key only shows me the table, and any other key is refused" (
  steps: List<(Guest, Step)>,
) {
  var party = Party()
  opening: List<(Guest, Step)> = [(0, :join(true)), (1, :join(true)), (0, :ask(:start))]

  // The line that put each guest where they are, if they're seated.
  var own = List.filled(4, Command.nothing)
  for (guest, step) in opening + steps {
    was_seated = party.is_seated(guest)
    party.take_step(guest, step)
    if not was_seated {
      own[guest] = party.rejoins[if step is :rejoin(owner) { owner } else { guest }]
    }

    for reader in 0..4 { _ = party.read_mail(reader) }
    if not party.is_seated(guest) { continue }
    table = party.attempt(guest, :in_room(:look))
    for line in (own + party.rejoins).filter(line => line is :rejoin(_, _)) {
      var trial = copy party
      expect trial.attempt(guest, line)
        == if line == own[guest] {
          "You're already in that seat.\n{table}"
        } else {
          "First leave the room that you're in."
        }

      expect party.ids.all(id => trial.hall.visitors.at(id) == party.hall.visitors.at(id))
      expect trial.attempt(guest, :in_room(:look)) == table
    }
  }
}

// ## Against a model

type Trio = Int where 0 <= it < 3
type Presence = here | left | cut_off
type Act = leave | hang_up | rejoin | swap | crank | skip | everyone_goes

// These add up to each limit exactly, and to just under it. None is short enough for a rejoin to be
// refused by `seat_pace`.
table Pause  | length: Duration {
  moment     | 1001ms
  near_turn  | 5m - 1001ms
  near_limit | 30m - 1001ms
}

// One game's turns and absences, as README.md gives them.
data Model {
  players: [Presence; 3] = [:here; 3],
  turns: Size = 0,
  turn_age: Duration = 0s,
  empty_for: Duration = 0s,
}

fn Model.is_empty(self) -> Bool { not @players.has(:here) }

fn Model.is_gone(self) -> Bool {
  @players.all(player => player is :left) or @empty_for >= 1800s
}

fn Model.end_turn(edit self) {
  @turns += 1
  @turn_age = 0s
}

// Returns how the reply to a player who is here begins.
fn Model.skip(edit self, player: Trio) -> Text {
  on_turn = @turns % 3
  refusal = "It's p{on_turn}'s turn, and they're still here."
  if player == on_turn { return refusal }
  seconds = (300_000 - @turn_age.ms()).ceil_div(1000)
  if @players[on_turn] is :here and seconds > 0 {
    return "{refusal} You can skip them in {seconds} second{if seconds == 1 { "" } else { "s" }}."
  }

  @end_turn()
  "\np{player} cranks 1 notch for p{on_turn}.\n"
}

// What each player would see of the table, without the reminder of who is away.
fn Party.tables(self, keys: [Command]) -> List<Text> {
  keys.map(key => "{@probe(key).text.cut_text("turn.\n").0}")
}

test "skipping and empty games follow a plain model" (steps: List<(Trio, Act, Pause)>) {
  var party = Party(), model = Model {}
  for player in 0..3 { party.take_step(player, :join(true)) }
  party.take_step(0, :ask(:start))
  keys = copy party.rejoins[..3]

  for (player, act, pause) in steps {
    (turns, tables) = (model.turns, party.tables(keys))
    is_here = model.players[player] is :here
    for reader in 0..3 { _ = party.read_mail(reader) }
    match act {
      :leave => if is_here {
        party.take_step(player, :leave)
        model.players[player] = :left
      }
      :hang_up | :everyone_goes => for other in 0..3 {
        if other != player and act is :hang_up { continue }
        party.take_step(other, :reconnect)
        if model.players[other] is :here { model.players[other] = :cut_off }
      }
      :rejoin => {
        // If they're here, this comes from a second connection, while the first is still open.
        party.ids[player] = party.hall.arrive()
        party.take_step(player, :rejoin(player))
        if model.is_empty() { (model.turn_age, model.empty_for) = (0s, 0s) }
        model.players[player] = :here
      }
      :swap => party.take_step(player, :ask(:move(:swap(0))))
      :crank => {
        party.take_step(player, :ask(:move(:crank(2))))
        if is_here and player == model.turns % 3 { model.end_turn() }
      }
      :skip => if is_here {
        reply = party.attempt(player, :in_room(:skip))
        expected = model.skip(player)
        expect if model.turns > turns { reply.starts_with(expected) } else { reply == expected }
      }
    }

    _ = tasks.sleep(pause.length)
    model.turn_age += pause.length
    if model.is_empty() { model.empty_for += pause.length }
    if model.turns == 24 { return }
    if model.is_gone() {
      expect keys.all(key => party.probe(key).cue is :hang_up)
      return
    }

    expect party.tables(keys)[model.turns % 3]
      .contains("Round {model.turns / 3 + 1} of 8. Your turn")
    if model.turns == turns and not (act is :swap and player == turns % 3) {
      expect party.tables(keys) == tables
    }
  }
}

// ## Bots

// Each of two rooms has two people and two bots: guests 0 and 1 are in room0, and 2 and 3 in room1.
type Deed = crank | skip | hint | hang_up | rejoin | pause

// One such game, as README.md gives it. The people have seats 0 and 3.
data BotModel { is_here: [Bool; 2] = [true; 2], turns: Size = 0, turn_age: Duration = 0s }

fn BotModel.is_over(self) -> Bool { @turns == 24 }

fn BotModel.end_turn(edit self) {
  @turns += 1
  @turn_age = 0s
}

fn BotModel.pass_time(edit self, time: Duration) {
  @turn_age = if @is_here.has(true) { @turn_age + time } else { 0s }
  if @turns % 4 is 1 | 2 and @turn_age >= 2s { @end_turn() }
}

test "bots in two rooms keep time as a plain model does, as people come and go" (
  deeds: [(Guest, Deed); 60],
) {
  var party = Party(), models = [BotModel {}; 2], tx = Tx.for_test()
  for guest in 0..4 {
    reply = party.attempt(guest, :join("room{guest / 2}", "p{guest}"))
    party.rejoins[guest] = protocol.parse(rejoin_line(reply))
    lines = if guest % 2 == 0 { "bot b1 easy,bot b2 hard" } else { "start" }
    for line in lines.split(',') { _ = party.attempt(guest, protocol.parse(line)) }
  }

  for (guest, deed) in deeds {
    edit model = models[guest / 2]
    (own, rival) = (guest % 2, 1 - guest % 2)
    match deed {
      :crank => {
        party.take_step(guest, :ask(:move(:crank(1))))
        if model.is_here[own] and model.turns % 4 == 3 * own { model.end_turn() }
      }
      :skip => {
        party.take_step(guest, :ask(:skip))
        is_rival_away = model.is_here[own] and not model.is_here[rival]
        if is_rival_away and model.turns % 4 == 3 * rival { model.end_turn() }
      }
      :hint => party.take_step(guest, :ask(:hint))
      :hang_up => {
        party.take_step(guest, :reconnect)
        model.is_here[own] = false
      }
      :rejoin => {
        party.take_step(guest, :rejoin(guest))
        model.is_here[own] = true
      }
      :pause => {}
    }

    _ = tasks.sleep(1s)
    while party.hall.call_next_bot(Clock.monotonic()) is some(room) {
      party.hall.play_bot(edit tx, room)
    }

    for reader in 0..4 { _ = party.read_mail(reader) }
    for index, edit game in models {
      game.pass_time(1s)
      if game.is_over() { return }
      prompt = ["Your turn", "It's b1", "It's b2", "It's p"][game.turns % 4]
      expect party.probe(party.rejoins[2 * index]).text
        .contains("Round {game.turns / 4 + 1} of 6. {prompt}")
    }
  }
}

// ## Private wishes

type Owner = Int where 0 <= it < 3

// Every world gets the same keys and shuffles, apart from the shuffle of the owner's first deck.
shared type Dealer { owner: Owner, world: u64, draws: u64 = 0, shuffles: Int = 0 }

Dealer is Random {
  forward below

  fn bytes(edit self, count: Int) -> List<u8> {
    is_shuffle = count == 8
    var rng = random.new(if is_shuffle and @shuffles == @owner { @world } else { @draws })
    @draws += 1
    @shuffles += Int(is_shuffle)
    List.filled_by(count, _ => u8(rng.below(256)))
  }
}

// Starts a game for guests 0 to 2. Returns what each guest then reads, at the start and each step.
fn transcript(owner: Owner, world: u64, steps: [(Guest, Step)]) -> List<List<Text>> {
  with Random = Dealer { owner, world } {
    var party = Party()
    for guest in 0..3 { party.take_step(guest, :join(true)) }
    start: List<(Guest, Step)> = [(0, :ask(:start))]
    (start + steps).map(((guest, step)) => {
      party.take_step(guest, step)
      for reader in 0..4 { _ = party.read_mail(reader) }
      replace(edit party.heard, ["", "", "", ""])
    })
  }
}

// Takes the same steps in two worlds, and returns how many it compared before the owner scored.
fn compare_worlds(owner: Owner, steps: [(Guest, Step)]) -> Int {
  (one, other) = (transcript(owner, 1001, steps), transcript(owner, 1002, steps))
  expect one[0][owner] != other[0][owner]
  for index, heard in one {
    if (heard + other[index]).any(text => text.contains("\n* p{owner} +")) { return index - 1 }
    for guest in 0..4 {
      if guest != owner { expect heard[guest] == other[index][guest] }
    }
  }

  steps.size
}

test "nothing that others read depends on my wishes" (owner: Owner, steps: List<(Guest, Step)>) {
  // Whoever is given my key is me, so only the others lend theirs.
  _ = compare_worlds(
    owner,
    steps.filter(((guest, step)) => guest == owner or step != :rejoin(owner)),
  )
}

test "my wishes stay private through every command, on each turn and after the game" {
  paints = Scenery.all.map(scenery => Step.ask(:move(:paint(scenery, :far, 6))))
  var steps = List<(Guest, Step)>()
  for mover in 0..4 {
    if mover == 3 { steps.append([(0, :hurry), (0, :hurry)]) }
    for guest in 0..4 {
      tour: List<Step> = [
        :ask(:look),
        :ask(:hint),
        :ask(:preview(1)),
        :ask(:preview(2)),
        :ask(:preview(3)),
        :ask(:move(:swap(1))),
        :ask(:skip),
        :ask(:show),
        :watch,
        :rooms,
        :leave,
        :rejoin(guest),
        :reconnect,
        :rejoin(guest),
        :join(true),
      ]
      for step in tour + paints { steps.push((guest, step)) }
    }

    steps.append([(mover, :leave), ((mover + 1) % 3, :ask(:skip)), (mover, :rejoin(mover))])
  }

  owner = each(0..3)
  expect compare_worlds(owner, steps) == steps.size
  expect transcript(owner, 1001, steps).any(heard => heard[0].contains("~ The End ~"))
}

// ## The shared hall

// Runs a line as a connection would, and returns its sender's mail, or why it was refused.
fn run_line(id: VisitorId, line: Str) -> Text {
  shared_state.change(Shared, (hall, tx) => {
    hall.run(edit tx, id, protocol.parse(line))
    hall.take_mail(id).text
  }) catch refusal {
    refusal.reason
  }
}

fn newcomer() -> VisitorId { shared_state.change(Shared, (hall, _) => hall.arrive()) }

fn hang_up(id: VisitorId) {
  shared_state.change(Shared, (hall, tx) => hall.depart(edit tx, id))
}

// ## Crowds

test "no command's work grows with the crowd in other rooms" with Shared = new() {
  is_crowded = each(false, true)
  if is_crowded {
    for i in 0..20_000 { _ = run_line(newcomer(), "join room{i} ann") }
    for i in 0..1000 { _ = empty_game("empty{i}") }
  }

  // A test counts this in steps. There are too few for any of these commands to visit every room.
  tasks.isolated(limits: tasks.Limits { cpu: :total(4ms) }, () => {
    for i in 0..10 {
      (ann, bo) = (newcomer(), newcomer())
      rejoin = rejoin_line(run_line(ann, "join attic{i} ann"))
      _ = run_line(bo, "join attic{i} bo")
      tour = "help,rules,rooms,show,bot rex easy,dismiss rex,start,look,hint,preview 3,paint hill far 1,swap 1,crank 1,skip,leave"
      for line in tour.split(',') { _ = run_line(ann, line) }
      expect run_line(ann, rejoin).ends_with("It's bo's turn.\n")
      for id in [ann, bo] { hang_up(id) }
    }
  })
}

// Starts a game whose players then go. Returns the line that gets ann's seat back.
fn empty_game(room: Str, exit: Exit = :disconnected) -> Text {
  (ann, bo) = (newcomer(), newcomer())
  rejoin = rejoin_line(run_line(ann, "join {room} ann"))
  for line in ["join {room} bo", "start"] { _ = run_line(bo, line) }
  for id in [ann, bo] {
    if exit is :typed_leave { _ = run_line(id, "leave") }
    hang_up(id)
  }

  rejoin
}

test "the 1,001st empty game drops the one that has been empty longest" with Shared = new() {
  rejoins = List.filled_by(1000, i => empty_game("room{i}"))

  // A game goes to the back of the line if someone returns, and out of it while they stay.
  (passer, stayer) = (newcomer(), newcomer())
  expect run_line(passer, rejoins[0]).starts_with("ann is back.")
  hang_up(passer)
  expect run_line(stayer, rejoins[1]).starts_with("ann is back.")
  _ = empty_game("thousandth")

  // Rooms that aren't kept push nothing out.
  _ = empty_game("left", :typed_leave)
  loner = newcomer()
  _ = run_line(loner, "join lobby ann")
  hang_up(loner)

  _ = empty_game("onemore")
  for i, rejoin in rejoins {
    expect run_line(newcomer(), rejoin)
      .starts_with(if i == 2 { "! No seat" } else { "ann is back." })
  }
}

// ## Floods

type Prank = sit | leave | hang_up | bot | dismiss | ask(RoomCommand)

// A rival of ann's. Every name is as long as it can be, so that the room's news is too.
data Prankster { id: VisitorId, rejoin: Text = "" }

fn Prankster.play(edit self, number: Guest, prank: Prank) {
  match prank {
    :sit => {
      reply = run_line(@id, "join longestroom1 longestname{number}")
      if reply.contains("mid-game: ") { @rejoin = rejoin_line(reply) }
      _ = run_line(@id, @rejoin)
    }
    :leave => _ = run_line(@id, "leave")
    :hang_up => {
      hang_up(@id)
      @id = newcomer()
    }
    :bot => _ = run_line(@id, "bot longestbot0{number} hard")
    :dismiss => _ = run_line(@id, "dismiss longestbot0{number}")
    :ask(command) => shared_state.change(
      Shared,
      (hall, tx) => hall.run(edit tx, @id, :in_room(command)),
    ) catch _ {}
  }
}

test "whatever four rivals keep doing, one who reads 2 KB a second keeps up with it" (
  pranks: [(Guest, Prank); 12],
) with Shared = new() {
  set_time_limit(120s)
  var rivals = List.filled_by(4, _ => Prankster { id: newcomer() })
  ann = newcomer()
  _ = run_line(ann, "join longestroom1 longestname9")

  // Each prank is followed by its opposite, so that a flood can go on.
  undoing = pranks.map(
    ((number, prank)) => (
      number,
      match prank {
        :sit => Prank.leave
        :leave | :hang_up => :sit
        :bot => :dismiss
        :dismiss => :bot
        :ask(_) => prank
      },
    )
  )

  var sizes = List<Int>(), unread = 0
  for _ in 0..60 {
    for _ in 0..5 {
      for (number, prank) in pranks + undoing { rivals[number].play(number, prank) }
    }

    size = run_line(ann, "").size
    sizes.push(size)
    expect unread + size < max_outbox_size
    unread = max(unread + size - 2000, 0)
    _ = tasks.sleep(1s)
  }

  // Once the bursts are over, she gains on the flood, however long it lasts.
  expect sizes[30..].sum() < 30 * 2000
}

test "wherever I sit, and whatever the others do, my seat's first 20 takings are accepted at once" (
  rivals_ahead: Guest,
  pranks: [(Guest, Prank); 12],
) with Shared = new() {
  var rivals = List.filled_by(4, _ => Prankster { id: newcomer() })
  for number in 0..rivals_ahead { rivals[number].play(number, :sit) }
  rejoin = rejoin_line(run_line(newcomer(), "join longestroom1 ann"))

  // Each rival uses up his own allowance, if he has a seat, before each prank.
  for (number, prank) in pranks {
    for _ in 0..20 {
      id = newcomer()
      if run_line(id, rivals[number].rejoin).contains(" is back.") { rivals[number].id = id }
    }

    rivals[number].play(number, prank)
  }

  for _ in 1..20 {
    expect run_line(newcomer(), rejoin).starts_with("ann is back.\n")
  }
}

// ## Panics

test "a bot's turn that panics holds up no other room, and is tried again" with Shared = new() {
  sim.allow_panics(20)
  (ann, bo) = (newcomer(), newcomer())
  for id in [ann, bo] {
    lines = "join room{Int(id)} me,bot rex hard,start,crank 1"
    for line in lines.split(',') { _ = run_line(id, line) }
  }

  // With no outbox for ann, her bot's turn can't be delivered.
  shared_state.change(Shared, (hall, _) => hall.visitors.remove(ann))
  _ = tasks.within(3s, autoplay.play_bots)
  expect run_line(bo, "").count("rex cranks") == 1

  shared_state.change(Shared, (hall, _) => hall.visitors.put(ann, Visitor {}))
  _ = tasks.within(3s, autoplay.play_bots)
  expect run_line(ann, "").count("rex cranks") == 1
}
