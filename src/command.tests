expect parse("  JOIN  Cove Ann2 ") == :join("cove", "ann2")
expect parse("join cove abcdefghijklmnop") == :join("cove", "abcdefghijklmnop")

test "a name is short, and can't hold punctuation or control characters" {
  name = each("abcdefghijklmnopq", "ann:", "a\u{1b}[2J", "zoë")
  expect parse("join cove {name}") fails BadCommand {
    advice: "A name has 1 to 16 letters or digits.",
  }
}

test "any line is read or refused, without a panic" (line: Text) {
  _ = parse(line) catch _ { :help }
}
