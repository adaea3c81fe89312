// Turns a client's line into a command.
import ./computer { Level }
import ./game { Plan }
import ./grid { Square }
import ./names { Name, max_name_size }
import ./nets { Height, Mesh }
import ./speech { Message, max_message_size }

pub type Command =
  | join(village: Name, name: Name, password: Name?)
  | rejoin(village: Text, name: Text, key: Text)  // A misspelled word is just a wrong one.
  | act(Action)
  | rules
  | help
  | quit

// What only someone in a village can do.
pub type Action =
  | start
  | string(Plan)
  | pass
  | look
  | invite(Name, Level)
  | dismiss(Name)
  | say(Message)

pub data BadCommand { advice: Text }

const bad_message = "A message has 1 to {max_message_size} plain characters."

pub const help = """
  Commands:
    join VILLAGE NAME            enter a village, or found it
    join VILLAGE NAME PASSWORD   the same, for a village with a password
    rejoin VILLAGE NAME KEY      get your place back after being cut off
    invite NAME easy|hard        give an empty place to a computer, between games
    dismiss NAME                 send a computer away, between games
    start                        begin a game with everyone in the village
    net ROOF ROOF MESH [HEIGHT]  string a net by opposite corners: net C3 F6 wide
    pass                         give up this turn
    look                         show the map, your clue and whose turn it is
    say TEXT                     talk to the village; players don't hear watchers
    rules                        explain the game
    help                         show these commands
    quit                         leave
  """

pub fn parse(line: Str) -> Command {
  lower_case = line.lower_ascii()
  match lower_case.words().list() {
    ["join", village, name] => :join(parse_name(village), parse_name(name), none)
    ["join", village, name, password] => {
      :join(parse_name(village), parse_name(name), parse_password(password))
    }
    ["join", ..] => fail BadCommand { advice: "Write it like this: join cove ann" }
    ["rejoin", village, name, key] => :rejoin(village, name, key)
    ["rejoin", ..] => fail BadCommand { advice: "Write it like this: rejoin VILLAGE NAME KEY" }
    ["invite", name, word] if Level.from_name(word) is some(level) => {
      :act(:invite(parse_name(name), level))
    }
    ["invite", ..] => fail BadCommand { advice: "Write it like this: invite gull hard" }
    ["dismiss", name] => :act(:dismiss(parse_name(name)))
    ["dismiss", ..] => fail BadCommand { advice: "Write it like this: dismiss gull" }
    ["start"] => :act(:start)
    ["net", from, to, mesh] => :act(:string(parse_plan(from, to, mesh)))
    ["net", from, to, mesh, height] => {
      :act(:string(Plan { ..parse_plan(from, to, mesh), height: parse_height(height) }))
    }
    ["net", ..] => fail BadCommand { advice: "Write it like this: net C3 F6 wide" }
    ["pass"] => :act(:pass)
    ["look"] => :act(:look)
    ["say"] => fail BadCommand { advice: "Write it like this: say good luck" }
    ["say", ..] => :act(:say(parse_message(line.trim_start()["say".size..].trim())))
    ["rules"] => :rules
    ["help"] => :help
    ["quit"] => :quit
    else => fail BadCommand { advice: "That isn't a command. Type help to see them." }
  }
}

// The reply to a line that's too long to read, and begins like this.
pub fn refuse_long_line(beginning: Str) -> Text {
  if beginning.lower_ascii().words().first() == "say" {
    bad_message
  } else {
    "That line is too long."
  }
}

fn parse_name(word: Str) -> Name {
  Name.of(word)
    else fail BadCommand { advice: "A name has 1 to {max_name_size} letters or digits." }
}

fn parse_password(word: Str) -> Name {
  Name.of(word)
    else fail BadCommand { advice: "A password has 1 to {max_name_size} letters or digits." }
}

fn parse_message(text: Str) -> Message {
  Message.of(text) else fail BadCommand { advice: bad_message }
}

fn parse_plan(from: Str, to: Str, mesh: Str) -> Plan {
  Plan { from: parse_roof(from), to: parse_roof(to), mesh: parse_mesh(mesh) }
}

fn parse_roof(word: Str) -> Square {
  grid.parse_square(word) else fail BadCommand { advice: "The rooftops run from A1 to J10." }
}

fn parse_mesh(word: Str) -> Mesh {
  Mesh.from_name(word) else fail BadCommand { advice: "The mesh is wide or small." }
}

fn parse_height(word: Str) -> Height {
  if word.to_int() is some(number) and Height.of(number) is some(height) { return height }
  fail BadCommand { advice: "A height is a number from 1 to {nets.max_height}." }
}
