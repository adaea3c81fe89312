// These tests run the real main on a simulated network and clock, so a wait takes no time and a
// race can be repeated.
import server/scenarios { checkpoint, close, send_sigterm, wait, write_bytes }
import ./replies {
  already_joined, clear_sky, greeting, join_first, no_place, not_a_command, play_again, report_in,
  shutdown_goodbye, silent_goodbye,
}
import ./scenes/clients { gather, receive, send, start_game }

pub fn with_server(scenario: fn()) {
  scenarios.run(main, settings: ["--listen", "127.0.0.1:8090"], scenario)
}

test "a mistake is explained, and the connection stays open" with scenarios {
  with_server(() => {
    expect send("ann", "dance\n\n") == greeting + not_a_command
    help = send("ann", "help\n")
    expect help.contains("join VILLAGE NAME  ") and help.contains("join VILLAGE NAME PASSWORD")
    expect help.contains("rejoin VILLAGE NAME KEY")
    expect help.contains("invite NAME easy|hard") and help.contains("dismiss NAME")
    expect help.contains("say TEXT")
    for line in ["start", "invite gull hard", "dismiss gull"] {
      expect send("ann", "{line}\n") == join_first
    }

    _ = gather(["ann"])
    expect send("ann", "dance\n\njoin bay ann\n") == not_a_command + already_joined
  })
}

test "the rules can be read before or after joining" with scenarios {
  with_server(() => {
    before = send("ann", "rules\n")
    expect before.contains("You get 3 turns of 120 seconds")
    expect before.contains("up to 2 squares from there, and thickest in the middle")
    expect before.contains("invite gull hard adds a computer") and before.contains("dismiss gull")
    limits = before.cut_text("The limits:").1 else panic("no limits")
    for words in ["overloaded server", "can wrap", "can flood", "says their key"] {
      expect limits.contains(words)
    }

    _ = gather(["ann"])
    expect greeting + send("ann", "rules\n") == before
  })
}

test "a watcher can take over their own connection, but leaves at once if it drops" with scenarios {
  with_server(() => {
    [first, second] = start_game(gather(["ann", "bob"]))
    [cy] = gather(["cy"])
    seen = send("cy", "look\n")
    expect send("new", cy.rejoin_line) == "{greeting}Welcome back, cy.\n{seen}"
    close("new")
    expect receive(first.name) == "" and receive(second.name) == ""
    expect send("new", cy.rejoin_line) == greeting + no_place
  })
}

test "the watchers who are still there are announced after the report, once" with scenarios {
  with_server(() => {
    [ann, _] = gather(["ann", "bob"])
    _ = send("ann", "start\n")
    _ = send("di", "join cove di\nquit\n")
    _ = gather(["eve"])
    expect receive("ann") == ""
    _ = send("bob", "quit\n")
    expect receive("ann").starts_with("bob leaves.\n")
    expect send("newcomer", "join cove bob\n").contains("You can watch")
    expect receive("ann") == ""

    heard = send("ann", "pass\n".repeat(3))
    report = report_in(heard)
    expect heard.ends_with("{report}eve arrives.\nbob arrives.\n")
    expect receive("eve").ends_with("{report}bob arrives.\n")
    expect receive("newcomer").ends_with("{report}eve arrives.\n")
    expect send("new", ann.rejoin_line)
      == "{greeting}Welcome back, ann.\n{report}In the village: ann, eve, bob.\n{clear_sky}"

    _ = send("new", "start\n")
    for _ in 0..4 { wait(5m) }
    for name in ["new", "eve", "newcomer"] { expect receive(name).ends_with(play_again) }
  })
}

test "a player who stops reading doesn't hold up the others" with scenarios {
  with_server(() => {
    [first, second] = start_game(gather(["ann", "bob"]))

    // The first player asks for far more maps than a socket holds, and reads none of them. They're
    // cut off after a minute, and leave after another.
    _ = write_bytes(first.name, "pass\n" + "look\n".repeat(500), 0s)
    wait(30s)
    _ = send(second.name, "pass\n")
    wait(85s)
    expect receive(second.name) == ""
    wait(10s)
    expect receive(second.name).starts_with("{first.name} leaves.\n")
    expect send(second.name, "look\n").contains("Your turn (2 of 3)")
  })
}

test "a villager who falls 32 KB behind on the news is dropped" with scenarios {
  with_server(() => {
    _ = gather(["ann", "bob"])

    // Bob's socket is full, so the news of all these games piles up, well within his minute.
    _ = write_bytes("bob", "rules\n".repeat(100), 0s)
    for round in 0..1100 {
      _ = write_bytes("guest", "join cove guest{round.zero_pad(11)}\nquit\n", 1ms)
      close("guest")
    }

    expect receive("bob").ends_with("You fell too far behind. Goodbye.\n")
    expect receive("ann").ends_with("bob leaves.\n")
  })
}

// News of this many visits would fill a scene's socket and then an outbox.
test "a watcher who keeps coming and going can't get a slow reader thrown out" with scenarios {
  with_server(() => {
    [first, second] = start_game(gather(["ann", "bob"]))
    for _ in 0..2500 {
      _ = write_bytes("guest", "join cove mallorymallory12\nquit\n", 1ms)
      close("guest")
    }

    expect receive("ann") == "" and receive("bob") == ""
    for player in [first, second, first, second, first, second] {
      expect send(player.name, "pass\n").contains("{player.name} passes.\n")
    }

    expect receive(first.name).ends_with(play_again)
    _ = gather(["cy"])
    for name in ["ann", "bob"] { expect receive(name) == "cy arrives.\n" }
  })
}

test "a player who stops in mid-line loses their turns, and later their connection" with scenarios {
  with_server(() => {
    [first, second] = start_game(gather(["ann", "bob"]))
    expect send(first.name, "net c3") == ""
    wait(2m)
    expect receive(second.name).starts_with("{first.name} is out of time.\n")
    wait(8m + 50s)
    expect not receive(second.name).contains("leaves")
    wait(10s)
    expect receive(second.name).contains("{first.name} leaves.\n")
  })
}

test "a stranger can quit" with scenarios {
  with_server(() => {
    expect receive("ann") == greeting
    expect write_bytes("ann", "quit\n", 1s).is_closed()
  })
}

test "a villager who quits still gets the news that came before" with scenarios {
  with_server(() => {
    _ = gather(["ann"])

    // The last of these replies fills her socket, so the server has yet to read her quit.
    reply_count = (64 << 10) / send("ann", "rules\n").size + 1
    _ = write_bytes("ann", "rules\n".repeat(reply_count) + "quit\n", 0s)
    wait(1s)
    expect send("bob", "join cove bob\n").contains("In the village: ann, bob.")
    expect receive("ann").ends_with("bob arrives.\n")
    expect receive("bob") == "ann leaves.\n"
  })
}

test "a silent stranger is dropped, but a villager may wait for friends" with scenarios {
  with_server(() => {
    _ = gather(["ann"])
    expect receive("stranger") == greeting
    wait(590s)
    expect receive("stranger") == ""
    wait(20s)
    expect receive("stranger") == silent_goodbye
    wait(1h)
    _ = gather(["bob"])
    expect receive("ann") == "bob arrives.\n"
  })
}

// The real server takes as many connections as its machine has room for.
fn serve_two_connections() -> u8 {
  with Shared = state.new() {
    _ = listener.serve(
      "127.0.0.1",
      8090,
      listener.Options { ..talk.options, max_connections: 2 },
      _ => {},
      connection => talk.handle_connection(edit connection),
      talk.send_goodbye,
    )
  }

  0
}

test "a full server says so, and never drops a villager to make room" with scenarios {
  scenarios.run(serve_two_connections, () => {
    _ = gather(["ann", "bob"])
    wait(1m)
    expect write_bytes("cy", "", 10s).bytes().utf8_lossy()
      == "The server is full. Try again later.\n"
    expect receive("ann") == "" and receive("bob") == ""

    close("bob")
    close("cy")
    _ = gather(["cy"])
    expect receive("ann") == "bob leaves.\ncy arrives.\n"
  })
}

test "a shutdown doesn't wait for an idle player" with scenarios {
  with_server(() => {
    _ = gather(["ann"])
    since = checkpoint()
    send_sigterm()
    expect since.exit_codes() == [0]
    elapsed_ms = checkpoint().at - since.at
    expect elapsed_ms < 1000
  })
}

test "a shutdown says goodbye to everyone, and declares no winner" with scenarios {
  with_server(() => {
    [first, second] = start_game(gather(["ann", "bob"]))
    expect receive("stranger") == greeting
    send_sigterm()
    for name in [first.name, second.name, "stranger"] { expect receive(name) == shutdown_goodbye }
  })
}
