// The lines that a client sends.

pub type Name = Text
  where 1 <= it.size <= 12 and it.bytes.all(byte => byte is 'a'..='z' | '0'..='9')

pub type Command = nothing | help | quit | rooms | join(room: Name, name: Name) | leave

// Why a line was turned down, in the words that its sender reads.
pub data Refusal { reason: Text }

pub const help: Str = """
  rooms               list the rooms that have a free seat
  join ROOM NAME      sit down in a room, which is made if it's new
  leave               leave the room
  quit                hang up

  """

pub fn parse(line: [u8]) -> Command fails Refusal {
  text = line.utf8_lossy().lower_ascii()
  match text.words().list() {
    [] => :nothing
    ["help"] => :help
    ["quit"] => :quit
    ["rooms"] => :rooms
    ["join", room, name] => :join(parse_name(room), parse_name(name))
    ["join", ..] => fail Refusal { reason: "Give a room and your name, as in: join attic ann" }
    ["leave"] => :leave
    else => fail Refusal { reason: "That isn't a command. Type help for the list." }
  }
}

fn parse_name(word: Str) -> Name {
  Name.of(word) else fail Refusal { reason: "A name is 1 to 12 letters (a to z) or digits." }
}
