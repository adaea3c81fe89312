// Help, the rules, mistakes and quitting, before and after joining.
import server/scenarios { wait, write_bytes }
import ../main { with_server }
import ../replies { already_joined, greeting, join_first, not_a_command }
import ./clients { gather, receive, send }

test "a mistake is explained, and the connection stays open" with scenarios {
  with_server(() => {
    expect send("ann", "dance\n\n") == greeting + not_a_command
    help = send("ann", "help\n")
    expect help.contains("join VILLAGE NAME  ") and help.contains("join VILLAGE NAME PASSWORD")
    expect help.contains("rejoin VILLAGE NAME KEY")
    expect help.contains("invite NAME easy|hard") and help.contains("dismiss NAME")
    expect help.contains("say TEXT")
    for line in ["start", "invite gull hard", "dismiss gull"] {
      expect send("ann", "{line}\n") == join_first
    }

    _ = gather(["ann"])
    expect send("ann", "dance\n\njoin bay ann\n") == not_a_command + already_joined
  })
}

test "the rules can be read before or after joining" with scenarios {
  with_server(() => {
    before = send("ann", "rules\n")
    expect before.contains("You get 3 turns of 120 seconds")
    expect before.contains("up to 2 squares from there, and thickest in the middle")
    expect before.contains("invite gull hard adds a computer") and before.contains("dismiss gull")
    limits = before.cut_text("The limits:").1 else panic("no limits")
    for words in ["overloaded server", "can wrap", "can flood", "says their key"] {
      expect limits.contains(words)
    }

    _ = gather(["ann"])
    expect greeting + send("ann", "rules\n") == before
  })
}

test "a stranger can quit" with scenarios {
  with_server(() => {
    expect receive("ann") == greeting
    expect write_bytes("ann", "quit\n", 1s).is_closed()
  })
}

test "a villager who quits still gets the news that came before" with scenarios {
  with_server(() => {
    _ = gather(["ann"])

    // The last of these replies fills her socket, so the server has yet to read her quit.
    reply_count = (64 << 10) / send("ann", "rules\n").size + 1
    _ = write_bytes("ann", "rules\n".repeat(reply_count) + "quit\n", 0s)
    wait(1s)
    expect send("bob", "join cove bob\n").contains("In the village: ann, bob.")
    expect receive("ann").ends_with("bob arrives.\n")
    expect receive("bob") == "ann leaves.\n"
  })
}
