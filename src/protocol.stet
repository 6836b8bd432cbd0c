// The lines that a client sends.
import ./bot { Level }
import ./player { Slot, hand_size }
import ./scenery { Layer, Scenery }
import ./scroll { Notches }

pub type Name = Text
  where 1 <= it.size <= 12 and it.bytes.all(byte => byte is 'a'..='z' | '0'..='9')

pub type Move = paint(scenery: Scenery, layer: Layer, ahead: Int) | swap(Slot) | crank(Notches)

pub type RoomCommand =
  | add_bot(name: Name, level: Level)
  | dismiss(Name)
  | start
  | look
  | hint
  | preview(Notches)
  | skip
  | show
  | move(Move)

pub type Command =
  | nothing
  | help
  | rules
  | quit
  | rooms
  | join(room: Name, name: Name)
  | rejoin(room: Name, key: Text)
  | leave
  | in_room(RoomCommand)

// Any other command is answered between scenes.
pub fn Command.stops_show(self) -> Bool {
  self is :nothing | :leave | :quit | :in_room(:start | :show)
}

// Why a line was turned down, in the words that its sender reads.
pub data Refusal { reason: Text }

const bot_usage = Refusal { reason: "Give a name and a level, as in: bot rex easy" }
const paint_usage = Refusal { reason: "Give a tile, a layer and a panel, as in: paint tree near 2" }
const swap_usage = Refusal { reason: "Give the number of one of your wishes, as in: swap 2" }
const crank_usage = Refusal { reason: "The scroll only winds forward: crank 1, 2 or 3." }
const preview_usage = Refusal { reason: "Give the notches to preview, as in: preview 2" }

pub fn parse(line: [u8]) -> Command fails Refusal {
  text = line.utf8_lossy().lower_ascii()
  words = text.words().list()
  match words {
    [] => :nothing
    ["help"] => :help
    ["rules"] => :rules
    ["quit"] => :quit
    ["rooms"] => :rooms
    ["join", room, name] => :join(parse_name(room), parse_name(name))
    ["join", ..] => fail Refusal { reason: "Give a room and your name, as in: join attic ann" }
    ["rejoin", room, key] => :rejoin(parse_name(room), key)
    ["rejoin", ..] => fail Refusal {
      reason: "Give the room, and the key that you got when you joined.",
    }
    ["leave"] => :leave
    ["bot", name, word] => {
      level = Level.from_name(word) else fail bot_usage
      :in_room(:add_bot(parse_name(name), level))
    }
    ["bot", ..] => fail bot_usage
    ["dismiss", name] => :in_room(:dismiss(parse_name(name)))
    ["dismiss", ..] => fail Refusal { reason: "Give a bot's name, as in: dismiss rex" }
    ["start"] => :in_room(:start)
    ["look"] => :in_room(:look)
    ["hint"] => :in_room(:hint)
    ["preview", ..] => :in_room(:preview(parse_notches(words[1..]) else fail preview_usage))
    ["skip"] => :in_room(:skip)
    ["show"] => :in_room(:show)
    ["paint", ..] => :in_room(:move(parse_paint(words[1..]) else fail paint_usage))
    ["swap", ..] => :in_room(:move(parse_swap(words[1..]) else fail swap_usage))
    ["crank", ..] => :in_room(:move(:crank(parse_notches(words[1..]) else fail crank_usage)))
    else => fail Refusal { reason: "That isn't a command. Type help for the list." }
  }
}

fn parse_name(word: Str) -> Name {
  Name.of(word) else fail Refusal { reason: "A name is 1 to 12 letters (a to z) or digits." }
}

fn parse_paint(details: [Str]) -> Move? {
  [scenery, layer, ahead] = details else return none
  :paint(try Scenery.from_name(scenery), try Layer.from_name(layer), try ahead.to_int())
}

fn parse_swap(details: [Str]) -> Move? {
  [word] = details else return none
  number = try word.to_int()
  if 1 <= number <= hand_size { :swap(number - 1) } else { none }
}

fn parse_notches(details: [Str]) -> Notches? {
  [word] = details else return none
  Notches.of(try word.to_int())
}
