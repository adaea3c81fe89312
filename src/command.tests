import ./samples { square }

expect parse("  JOIN  Cove Ann2 ") == :join("cove", "ann2", none)
expect parse("join cove abcdefghijklmnop") == :join("cove", "abcdefghijklmnop", none)
expect parse("join cove ann Kelp7") == :join("cove", "ann", "kelp7")

expect parse("join cove ann kelp 7") fails BadCommand {
  advice: "Write it like this: join cove ann",
}

expect parse("Rejoin Cove Ann K3Y") == :rejoin("cove", "ann", "k3y")

expect parse("rejoin cove ann") fails BadCommand {
  advice: "Write it like this: rejoin VILLAGE NAME KEY",
}

expect parse("invite Gull HARD") == :act(:invite("gull", :hard))
expect parse("invite easy easy") == :act(:invite("easy", :easy))
expect parse("Dismiss Gull") == :act(:dismiss("gull"))

test "a wrong form of invite or dismiss gets an example, even if its name is bad too" {
  words = each("", "tern", "tern clever", "zoë clever", "tern easy now")
  expect parse("invite {words}") fails BadCommand { advice: "Write it like this: invite gull hard" }
  expect parse(each("dismiss", "dismiss gull tern")) fails BadCommand {
    advice: "Write it like this: dismiss gull",
  }
}

test "a name or a password is short, and can't hold punctuation or control characters" {
  name = each("abcdefghijklmnopq", "ann:", "a\u{1b}[2J", "zoë")
  expect parse(each("join cove {name}", "invite {name} easy", "dismiss {name}")) fails BadCommand {
    advice: "A name has 1 to 16 letters or digits.",
  }

  expect parse("join cove ann {name}") fails BadCommand {
    advice: "A password has 1 to 16 letters or digits.",
  }
}

expect parse(" \tSay\t It's  in the NORTH! \t\r") == :act(:say("It's  in the NORTH!"))
expect parse("say say") == :act(:say("say"))
expect parse("say  {"~".repeat(200)}  ") == :act(:say("~".repeat(200)))

expect parse(each("say", " SAY \t ")) fails BadCommand {
  advice: "Write it like this: say good luck",
}

test "a message can hold the characters from the space to ~, and no others" {
  code = each(0..256)
  text = "a{Char(u8(code))}b"
  if 32 <= code <= 126 {
    expect parse("say {text}") == :act(:say(text))
  } else {
    expect parse("say {text}") fails BadCommand {
      advice: "A message has 1 to 200 plain characters.",
    }
  }
}

test "any text after say is kept as typed, or refused" (text: Text) {
  parsed = parse("say {text}") catch _ { return }
  expect parsed is :act(:say(message)) and message == text.trim()
}

test "a long line is refused as a message just if its first word is say" {
  expect refuse_long_line(each("say hello", " \tSAY\thello", "  say"))
    == "A message has 1 to 200 plain characters."
  expect refuse_long_line(each("sayhello", "pass say", "  sa", "   ")) == "That line is too long."
}

test "any line is read or refused, without a panic" (line: Text) {
  _ = parse(line) catch _ { :help }
}

test "a net's height is optional" {
  plan = Plan { from: square("C3"), to: square("F10"), mesh: :wide }
  expect parse("net c3 F10 Wide") == :act(:string(plan))
  expect parse("net c3 F10 wide 6") == :act(:string(Plan { ..plan, height: 6 }))
}

test "each part of a net has its own advice" {
  expect parse("net c3 f6") fails BadCommand { advice: "Write it like this: net C3 F6 wide" }
  expect parse("net c3 k6 wide") fails BadCommand { advice: "The rooftops run from A1 to J10." }
  expect parse("net c3 f6 silk") fails BadCommand { advice: "The mesh is wide or small." }
  height = each("0", "7", "-1", "high", "99999999999999999999")
  expect parse("net c3 f6 wide {height}") fails BadCommand {
    advice: "A height is a number from 1 to 6.",
  }
}
