// The `say` command: who hears a message, and when it's refused.
import tasks
import server/scenarios { checkpoint, close, write_bytes }
import ../main { with_server }
import ../replies {
  greeting, join_first, moves_by, not_a_command, not_plain, only_watchers, play_again, say_example,
  too_fast,
}
import ./clients { gather, receive, send, start_game, wait_until }

test "a message reaches its own village as it was typed, and no other" with scenarios {
  with_server(() => {
    _ = gather(["ann", "bob"])
    _ = send("cy", "join bay cy\n")
    expect receive("stranger") == greeting
    expect send("ann", "SAY   Wait for  Di, OK?  \n") == "ann says: Wait for  Di, OK?\n"
    expect receive("bob") == "ann says: Wait for  Di, OK?\n"
    expect send("bob", "say one more?\r\n") == "bob says: one more?\n"
    expect receive("ann") == "bob says: one more?\n"
    expect receive("cy") == "" and receive("stranger") == ""
  })
}

test "talking neither ends a turn nor extends it" with scenarios {
  with_server(() => {
    [first, second] = start_game(gather(["ann", "bob"]))
    turn_began = checkpoint()
    seen = send(first.name, "look\n")
    (bluff, retort) = ("{second.name} says: It's in the north\n", "{first.name} says: pass\n")
    expect send(second.name, "say It's in the north\n") == bluff
    expect send(first.name, "say pass\n") == bluff + retort
    expect receive(second.name) == retort
    expect send(first.name, "look\n") == seen and seen.contains("Your turn (1 of 3).")

    wait_until(turn_began, 100s)
    expect send(first.name, "say Hmm\n") == "{first.name} says: Hmm\n"
    wait_until(turn_began, 118s)
    expect receive(second.name) == "{first.name} says: Hmm\n"
    wait_until(turn_began, 121s)
    expect receive(second.name).starts_with("{first.name} is out of time.\n")
  })
}

test "a watcher is told that no player heard them, after each message that's heard" with scenarios {
  with_server(() => {
    _ = send("ann", "join cove ann\nstart\n")
    for name in ["eve", "cy"] { _ = gather([name]) }
    line = "eve says: wait for me\n"
    expect send("eve", "say wait for me\n") == line + only_watchers
    expect receive("cy") == line and receive("ann") == ""
    expect send("eve", "say wait for me\n".repeat(5)) == (line + only_watchers).repeat(4) + too_fast
    expect send("eve", "say\nsay café\nsay {"x".repeat(300)}\n")
      == say_example + not_plain.repeat(2)
    expect receive("cy") == line.repeat(4)

    expect send("ann", "say nearly done\n") == "ann says: nearly done\n"
    for name in ["eve", "cy"] { expect receive(name) == "ann says: nearly done\n" }

    _ = send("ann", "pass\n".repeat(3))
    for name in ["eve", "cy"] { _ = receive(name) }
    expect send("cy", "say hello\n") == "cy says: hello\n"
    for name in ["ann", "eve"] { expect receive(name) == "cy says: hello\n" }
  })
}

test "talk isn't kept for someone who's cut off or comes later, and a computer ignores it"
    with scenarios {
  with_server(() => {
    [_, bob] = gather(["ann", "bob"])
    var heard = send("ann", "invite gull hard\nstart\n")
    close("bob")
    expect send("ann", "say Still there?\n") == "ann says: Still there?\n"
    back = send("bob", bob.rejoin_line + "look\n")
    expect back.contains("Welcome back, bob.") and not back.contains("Still there?")
    watching = send("cy", "join cove cy\nlook\n")
    expect watching.contains("You can watch") and not watching.contains("Still there?")
    expect send("ann", "say There you are\n") == "ann says: There you are\n"
    expect receive("bob") == "ann says: There you are\n"

    // A pass that's out of turn is refused, so this gets through either order of play.
    for _ in 0..4 {
      heard.add(send("ann", "pass\n"))
      _ = send("bob", "pass\n")
    }

    heard.add(receive("ann"))
    expect heard.contains(play_again) and moves_by("gull", heard) == 3
    expect not heard.contains("says")
    again = send("new", bob.rejoin_line)
    expect again.contains("The waterspout bursts") and not again.contains("says")
  })
}

test "when everyone talks and moves at once, they all hear it in one order" with scenarios {
  with_server(() => {
    [first, second] = start_game(gather(["ann", "bob"]))
    names: List<Str> = [first.name, second.name]
    lines: List<Str> = ["say before\npass\nsay after\n", "say one\nsay two\nsay three\n"]
    replies = simulate(only: [], () => tasks.map_index(2, i => send(names[i], lines[i])))
    heard = List.filled_by(2, i => {
      (replies[i] + receive(names[i])).lines()
        .filter(line => line.contains(" says: ") or line.ends_with(" passes."))
        .map(line => copy line)
    })

    expect heard[0] == heard[1]
    expect heard[0].filter(line => line.starts_with(first.name))
      == ["{first.name} says: before", "{first.name} passes.", "{first.name} says: after"]
    expect heard[0].filter(line => line.starts_with(second.name))
      == ["{second.name} says: one", "{second.name} says: two", "{second.name} says: three"]
  })
}

test "only its sender hears of a message that's empty, too long or not plain" with scenarios {
  with_server(() => {
    _ = gather(["ann", "bob"])
    expect send("ann", "say\nsay   \n") == say_example.repeat(2)
    for text in ["x".repeat(201), "café", "a\tb", "a\u{1b}b", "a\rb"] {
      expect send("ann", "say {text}\n") == not_plain
    }

    expect write_bytes("ann", concat(["say a", [0x9b], "b\n"]), 1s).bytes() == not_plain.bytes
    expect send("ann", "sayhello\n") == not_a_command
    expect receive("bob") == ""

    longest = "x".repeat(200)
    expect send("ann", "say {longest}\n") == "ann says: {longest}\n"
    expect receive("bob") == "ann says: {longest}\n"
  })
}

test "a stranger's message is checked before they're told to join" with scenarios {
  with_server(() => {
    expect send("ann", "say hello\n") == greeting + join_first
    expect send("ann", "say\nsay café\n") == say_example + not_plain
  })
}

test "a villager is heard five times in ten seconds, even if they rejoin" with scenarios {
  with_server(() => {
    [ann, _] = gather(["ann", "bob"])
    began = checkpoint()
    five = List.filled_by(5, i => "ann says: {i + 1}\n").join("")
    expect send("ann", "say 1\nsay 2\nsay 3\nsay 4\nsay 5\nsay 6\n") == five + too_fast
    expect send("bob", "say hi\n") == "{five}bob says: hi\n"

    expect send("new", ann.rejoin_line).contains("Welcome back, ann.")
    wait_until(began, 5s)
    expect send("new", "say 7\n") == too_fast
    wait_until(began, 12s)
    expect send("new", "say 8\n") == "ann says: 8\n"
    expect receive("bob") == "ann says: 8\n"
  })
}

test "refused messages don't count, and their text is checked before their pace" with scenarios {
  with_server(() => {
    _ = gather(["ann"])
    began = checkpoint()
    (five, heard) = ("say hi\n".repeat(5), "ann says: hi\n".repeat(5))
    expect send("ann", "say\nsay café\n{five}") == say_example + not_plain + heard
    wait_until(began, 9s)
    expect send("ann", "say\nsay café\n{five}") == say_example + not_plain + too_fast.repeat(5)
    wait_until(began, 11s)
    expect send("ann", five) == heard
  })
}

test "neither a new game nor a drop resets the count, and leaving ends a player's voice"
    with scenarios {
  with_server(() => {
    [ann, _] = gather(["ann", "bob"])
    expect send("ann", "say hi\n".repeat(5) + "start\nsay hi\n").ends_with(too_fast)
    close("ann")
    expect send("ann", ann.rejoin_line + "say hi\n").ends_with(too_fast)
    _ = send("ann", "quit\n")
    expect send("new", "join cove ann\nsay hi\n").ends_with("ann says: hi\n{only_watchers}")
    expect receive("bob").count("ann says: hi\n") == 5
  })
}

test "when two connections talk under one key at once, five messages get through" with scenarios {
  with_server(() => {
    [ann, _] = gather(["ann", "bob"])
    flood = "say hi\n".repeat(6)
    (names, lines) = (["ann", "new"], [flood, ann.rejoin_line + flood])
    _ = simulate(only: [], () => tasks.map_index(2, i => send(names[i], lines[i])))
    expect receive("bob") == "ann says: hi\n".repeat(5)
  })
}
