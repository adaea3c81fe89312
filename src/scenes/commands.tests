// Help, the rules, mistakes and quitting, before and after joining.
import server/scenarios { wait, write_bytes }
import ../main { with_server }
import ../replies { already_joined, greeting, join_first, not_a_command, not_your_turn, your_turn }
import ./clients { gather, receive, send, start_game }

test "a mistake is explained, and the connection stays open" with scenarios {
  with_server(() => {
    expect send("ann", "dance\n\n") == greeting + not_a_command
    help = send("ann", "help\n")
    expect help.contains("join VILLAGE NAME  ") and help.contains("join VILLAGE NAME PASSWORD")
    expect help.contains("rejoin VILLAGE NAME KEY")
    expect help.contains("invite NAME easy|hard") and help.contains("dismiss NAME")
    expect help.contains("say TEXT")
    for line in ["start", "invite gull hard", "dismiss gull"] {
      expect send("ann", "{line}\n") == join_first
    }

    _ = gather(["ann"])
    expect send("ann", "dance\n\njoin bay ann\n") == not_a_command + already_joined
  })
}

test "a command with a word too many isn't obeyed" with scenarios {
  with_server(() => {
    [first, second] = start_game(gather(["ann", "bob"]))
    expect receive("cy") == greeting
    for line in ["pass now", "quit now", "look around", "start again", "help me"] {
      for name in [first.name, "cy"] { expect send(name, "{line}\n") == not_a_command }
    }

    expect receive(second.name) == "" and send(first.name, "look\n").ends_with(your_turn(1))
    expect send("cy", "join cove cy\n").starts_with("Welcome, cy.")
  })
}

test "a net's words are checked first, then its sender's turn, and then its size" with scenarios {
  with_server(() => {
    [first, second] = start_game(gather(["ann", "bob"]))
    _ = gather(["eve"])
    expect receive("stranger") == greeting
    for name in [first.name, second.name, "eve", "stranger"] {
      expect send(name, "net K1 C3 silk 9\n") == "The rooftops run from A1 to J10.\n"
    }

    huge = "net A1 J10 small 6\n"
    expect send(first.name, huge) == "That's 100 squares, and a small net covers at most 6.\n"
    for name in [second.name, "eve"] { expect send(name, huge) == not_your_turn }
    expect send("stranger", huge) == join_first
  })
}

test "the rules can be read before or after joining" with scenarios {
  with_server(() => {
    before = send("ann", "rules\n")
    expect before.contains("You get 3 turns of 120 seconds")
    expect before.contains("up to 2 squares from there, and thickest in the middle")
    expect before.contains("invite gull hard adds a computer") and before.contains("dismiss gull")
    limits = before.cut_text("The limits:").1 else panic("no limits")
    for words in ["overloaded server", "can wrap", "can flood", "says their key"] {
      expect limits.contains(words)
    }

    _ = gather(["ann"])
    expect greeting + send("ann", "rules\n") == before
  })
}

test "a stranger can quit" with scenarios {
  with_server(() => {
    expect receive("ann") == greeting
    expect write_bytes("ann", "quit\n", 1s).is_closed()
  })
}

test "a villager who quits still gets the news that came before" with scenarios {
  with_server(() => {
    _ = gather(["ann"])

    // The last of these replies fills her socket, so the server has yet to read her quit.
    reply_count = (64 << 10) / send("ann", "rules\n").size + 1
    _ = write_bytes("ann", "rules\n".repeat(reply_count) + "quit\n", 0s)
    wait(1s)
    expect send("bob", "join cove bob\n").contains("In the village: ann, bob.")
    expect receive("ann").ends_with("bob arrives.\n")
    expect receive("bob") == "ann leaves.\n"
  })
}
