// Turns a client's line into a command.
import ./names { Name, max_name_size }

pub type Command = join(village: Name, name: Name) | help | quit

pub data BadCommand { advice: Text }

pub const help = """
  Commands:
    join VILLAGE NAME   enter a village, or found it
    help                show these commands
    quit                leave
  """

pub fn parse(line: Str) -> Command {
  lower_case = line.lower_ascii()
  match lower_case.words().list() {
    ["join", village, name] => :join(parse_name(village), parse_name(name))
    ["join", ..] => fail BadCommand { advice: "Write it like this: join cove ann" }
    ["help"] => :help
    ["quit"] => :quit
    else => fail BadCommand { advice: "That isn't a command. Type help to see them." }
  }
}

fn parse_name(word: Str) -> Name {
  Name.of(word)
    else fail BadCommand { advice: "A name has 1 to {max_name_size} letters or digits." }
}
