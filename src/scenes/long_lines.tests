// Lines of over 256 bytes, from villagers and from strangers.
import server/scenarios { close, send_sigterm, wait, write_bytes }
import ../main { with_server }
import ../replies {
  clear_sky, greeting, masked, name_taken, not_a_command, not_plain, rejoined_elsewhere,
  shutdown_goodbye, silent_goodbye, too_long, too_long_goodbye, welcome,
}
import ./clients { gather, receive, send, start_game }

test "a line may have 256 bytes, and no more" with scenarios {
  with_server(() => {
    has_joined = each(false, true)
    if has_joined { _ = gather(["ann"]) } else { _ = receive("ann") }
    expect send("ann", "help".pad_end(256) + each("", "\r")) == ""
    expect send("ann", "\n").starts_with("Commands:\n")

    (line, refusal) = each(("help", too_long), ("say hi", not_plain))
    reply = write_bytes("ann", line.pad_end(257) + "\n", 1s)
    expect reply.bytes().utf8_lossy() == if has_joined { refusal } else { too_long_goodbye }
    expect reply.is_closed() != has_joined
  })
}

test "an endless line ends a stranger's connection" with scenarios {
  with_server(() => {
    expect receive("ann") == greeting
    reply = write_bytes("ann", "x".repeat(1000), 1s)
    expect reply.bytes().utf8_lossy() == too_long_goodbye and reply.is_closed()
  })
}

test "a long line in the same write as a join is refused only if the join worked" with scenarios {
  with_server(() => {
    opening = "join cove ann\n{"x".repeat(300)}\n"
    heard = send("ann", "{opening}{" ".repeat(256)}\nlook\n")
    seen = "In the village: ann.\n{clear_sky}"
    expect heard.ends_with(too_long + seen)
    expect masked(heard.trim_suffix(too_long + seen)) == greeting + welcome("cove", "ann", "ann")

    reply = write_bytes("other", "{opening}look\n", 1s)
    expect reply.bytes().utf8_lossy() == greeting + name_taken + too_long_goodbye
    expect reply.is_closed() and send("ann", "look\n") == seen
  })
}

test "a pasted paragraph is refused, and costs neither a place nor a message" with scenarios {
  with_server(() => {
    [ann, _] = gather(["ann", "bob"])
    for size in [253, 100_000] { expect send("ann", "say {"x".repeat(size)}\n") == not_plain }
    expect send("ann", "x".repeat(257) + "\n") == too_long
    expect send("ann", "x".repeat(256) + "\n") == not_a_command
    expect receive("bob") == ""

    five = List.filled_by(5, i => "ann says: {i + 1}\n").join("")
    expect send("ann", "say 1\nsay 2\nsay 3\nsay 4\nsay 5\n") == five
    expect receive("bob") == five
    expect send("new", ann.rejoin_line).contains("Welcome back, ann.")
  })
}

test "neither end of a line that's too long is obeyed, even if it's never finished" with scenarios {
  with_server(() => {
    [first, second] = start_game(gather(["ann", "bob"]))
    seen = send(first.name, "look\n")
    expect seen.contains("Your clue") and seen.contains("Your turn (1 of 3).")
    spaces = " ".repeat(300)
    expect send(first.name, "pass{spaces}\n{spaces}quit\nlook\n") == too_long + too_long + seen
    expect receive(second.name) == ""

    expect send(first.name, "say {"x".repeat(400)}") == ""
    close(first.name)
    expect receive(second.name) == ""
    expect send("new", first.rejoin_line) == "{greeting}Welcome back, {first.name}.\n{seen}"
  })
}

type Word = say | start | pass | quit | help
type Run = Int where 0 <= it <= 600
type Piece = word(Word) | shouted(Word) | spaces(Run) | letters(Run) | byte(u8)

fn spell(pieces: [Piece]) -> List<u8> {
  pieces.flat_map(piece => match piece {
    :word(word) => concat([word.name, " "])
    :shouted(word) => concat([word.name.upper_ascii()])
    :spaces(count) => List.filled(count, u8(' '))
    :letters(count) => List.filled(count, u8('x'))
    :byte(byte) => List.filled(if byte == '\n' { 0 } else { 1 }, byte)
  })
}

// The line arrives in two parts, and has spaces in its middle if it would be too short without.
test "whatever a long line holds, its sender gets one refusal and nothing else happens" (
  opening: List<Piece>,
  closing: List<Piece>,
  split: Run,
  is_crlf: Bool,
  is_in_game: Bool,
) with scenarios {
  (front, back) = (spell(opening), spell(closing))
  line = concat([front, " ".repeat(max(257 - front.size - back.size, 0)), back])
  sent = concat([line, if is_crlf or line.ends_with("\r") { "\r\n" } else { "\n" }])
  is_message = line[..256].words().first() is some(word) and word.equals_no_case_ascii("say")
  at = min(split, sent.size - 1)

  with_server(() => {
    villagers = gather(["ann", "bob"])
    [sender, other] = if is_in_game { start_game(villagers) } else { villagers }
    seen = send(sender.name, "look\n")
    expect write_bytes(sender.name, sent[..at], 1s).bytes().is_empty()
    expect write_bytes(sender.name, sent[at..], 1s).bytes().utf8_lossy()
      == if is_message { not_plain } else { too_long }
    expect send(sender.name, "look\n") == seen and receive(other.name) == ""
  })
}

type Interruption = ending | takeover | silence | shutdown

test "a line that's half sent holds nothing up, however long it is" with scenarios {
  with_server(() => {
    [ann, _] = gather(["ann", "bob"])
    expect send("ann", "x".repeat(each(1, 256, 257, 258, 100_000))) == ""
    _ = send("bob", "say hi\n")
    expect receive("ann") == "bob says: hi\n"

    match each(Interruption.all) {
      :ending => {
        last_words = write_bytes("ann", "x".repeat(256) + "\nquit\n", 1s)
        expect last_words.bytes() == too_long.bytes and last_words.is_closed()
      }
      :takeover => {
        _ = send("new", ann.rejoin_line)
        expect receive("ann") == rejoined_elsewhere
      }
      :silence => {
        wait(590s)
        expect receive("ann") == ""
        wait(20s)
        expect receive("ann") == silent_goodbye
      }
      :shutdown => {
        send_sigterm()
        expect receive("ann") == shutdown_goodbye
      }
    }
  })
}
