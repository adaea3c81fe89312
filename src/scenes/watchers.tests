// People who join during a game. What they can say is in talk.tests.
import server/scenarios { close, wait, write_bytes }
import ../main { with_server }
import ../replies { clear_sky, greeting, no_place, play_again, report_in }
import ./clients { finish_game, gather, receive, send, start_game }

test "a watcher can take over their own connection, but leaves at once if it drops" with scenarios {
  with_server(() => {
    [first, second] = start_game(gather(["ann", "bob"]))
    [cy] = gather(["cy"])
    seen = send("cy", "look\n")
    expect send("new", cy.rejoin_line) == "{greeting}Welcome back, cy.\n{seen}"
    close("new")
    expect receive(first.name) == "" and receive(second.name) == ""
    expect send("new", cy.rejoin_line) == greeting + no_place
  })
}

test "the watchers who are still there are announced after the report, once" with scenarios {
  with_server(() => {
    [ann, _] = gather(["ann", "bob"])
    _ = send("ann", "start\n")
    _ = send("di", "join cove di\nquit\n")
    _ = gather(["eve"])
    expect receive("ann") == ""
    _ = send("bob", "quit\n")
    expect receive("ann").starts_with("bob leaves.\n")
    expect send("newcomer", "join cove bob\n").contains("You can watch")
    expect receive("ann") == ""

    heard = send("ann", "pass\n".repeat(3))
    report = report_in(heard)
    expect heard.ends_with("{report}eve arrives.\nbob arrives.\n")
    expect receive("eve").ends_with("{report}bob arrives.\n")
    expect receive("newcomer").ends_with("{report}eve arrives.\n")
    expect send("new", ann.rejoin_line)
      == "{greeting}Welcome back, ann.\n{report}In the village: ann, eve, bob.\n{clear_sky}"

    _ = send("new", "start\n")
    for _ in 0..4 { wait(5m) }
    for name in ["new", "eve", "newcomer"] { expect receive(name).ends_with(play_again) }
  })
}

test "a watcher keeps their place in the order by rejoining, but not by joining again"
    with scenarios {
  with_server(() => {
    players = start_game(gather(["ann"]))
    [eve] = gather(["eve"])
    _ = gather(["cy"])
    is_takeover = each(true, false)
    if is_takeover {
      expect send("new", eve.rejoin_line).contains("Welcome back, eve.")
    } else {
      close("eve")
      _ = gather(["eve"])
    }

    heard = finish_game(players)
    arrivals = if is_takeover {
      "eve arrives.\ncy arrives.\n"
    } else {
      "cy arrives.\neve arrives.\n"
    }

    expect heard.ends_with(report_in(heard) + arrivals) and heard.count(" arrives.") == 2
  })
}

// News of this many visits would fill a scene's socket and then an outbox.
test "a watcher who keeps coming and going can't get a slow reader thrown out" with scenarios {
  with_server(() => {
    [first, second] = start_game(gather(["ann", "bob"]))
    for _ in 0..2500 {
      _ = write_bytes("guest", "join cove mallorymallory12\nquit\n", 1ms)
      close("guest")
    }

    expect receive("ann") == "" and receive("bob") == ""
    for player in [first, second, first, second, first, second] {
      expect send(player.name, "pass\n").contains("{player.name} passes.\n")
    }

    expect receive(first.name).ends_with(play_again)
    _ = gather(["cy"])
    for name in ["ann", "bob"] { expect receive(name) == "cy arrives.\n" }
  })
}
