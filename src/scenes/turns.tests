// Starting a game, taking turns, and running out of time.
import tasks
import server/scenarios { close, wait, write_bytes }
import ../main { with_server }
import ../replies {
  eye_in, greeting, moves_by, no_place, not_your_turn, play_again, report_in, suspects_in,
  your_turn,
}
import ./clients { gather, receive, send, start_game }

test "two players take their turns, get the same report, and play again" with scenarios {
  with_server(() => {
    [first, second] = start_game(gather(["ann", "bob"]))
    expect send(first.name, "net c3 f7 wide 1\n")
      == "Up goes net 1 ({first.name}, wide, C3-F7, height 1).\nIt's {second.name}'s turn (1 of 3).\n"
    expect send(first.name, "pass\n") == not_your_turn
    for name in [second.name, first.name, second.name, first.name] {
      _ = receive(name)
      expect send(name, "pass\n").starts_with("{name} passes.\n")
    }

    expect receive(second.name).contains("Your turn (3 of 3)")
    ending = send(second.name, "pass\n")
    expect ending == "{second.name} passes.\n{report_in(ending)}"
    expect ending.contains("net 1 ({first.name}, wide, C3-F7, height 1) takes ")
    expect receive(first.name) == ending
    expect send(first.name, "start\n").starts_with("A waterspout is coming!")
  })
}

test "README.md's first game runs as shown, in deal after deal" with scenarios {
  with_server(() => {
    for _ in 0..100 {
      heard = send("ann", "join cove ann\nstart\nnet C3 F6 wide\nnet G4 H6 small 1\npass\nquit\n")
      expect moves_by("ann", heard) == 2 and heard.ends_with("ann passes.\n{report_in(heard)}")
      close("ann")
    }
  })
}

test "each connection gets its own clue and no other, and they all come true" with scenarios {
  with_server(() => {
    players = ["ann", "bob", "cy", "di"]
    _ = gather(players)
    _ = write_bytes("ann", "start\n", 0s)
    clues = players.map(name => suspects_in(receive(name)))
    expect Set.of(clues).size == 4

    looks = simulate(only: [], () => tasks.map(players, name => send(name, "look\n")))
    expect looks.map(seen => suspects_in(seen)) == clues

    for _ in 0..5 { wait(5m) }  // In one long wait, the clock would jump over deadlines.
    for i, name in players {
      heard = receive(name)
      expect heard.count("Your clue") == heard.count("one of {clues[i].join(" ")}.")
      expect clues[i].has(eye_in(report_in(heard)))
    }
  })
}

test "when everyone starts at once, there's one game" with scenarios {
  with_server(() => {
    players = ["ann", "bob", "cy"]
    _ = gather(players)
    replies = simulate(only: [], () => tasks.map(players, name => send(name, "start\n")))
    heard = List.filled_by(3, i => replies[i] + receive(players[i]))
    expect heard.all(text => text.count("A waterspout is coming!") == 1)
    expect heard.count(text => text.contains("A game is already under way.")) == 2
  })
}

test "when both players want the same spot at once, the one whose turn it is gets it"
    with scenarios {
  with_server(() => {
    [first, second] = start_game(gather(["ann", "bob"]))
    _ = simulate(
      only: [],
      () => tasks.map([first.name, second.name], name => send(name, "net c3 d4 small 1\n")),
    )
    _ = receive(second.name)
    seen = send(second.name, "look\n")
    expect seen.contains("net 1 ({first.name}, small, C3-D4, height 1)")
      and not seen.contains("net 2")
    expect seen.contains("Your turn (1 of 3)")
  })
}

test "a player who quits hands the turn on at once" with scenarios {
  with_server(() => {
    [first, second] = start_game(gather(["ann", "bob"]))
    _ = send(first.name, "quit\n")
    heard = receive(second.name)
    expect heard.starts_with("{first.name} leaves.\n") and heard.contains("Your turn (1 of 3)")
    expect send("new", first.rejoin_line) == greeting + no_place
  })
}

test "a player has two minutes, which looking and mistakes don't extend" with scenarios {
  with_server(() => {
    [first, second] = start_game(gather(["ann", "bob"]))
    wait(110s)
    expect send(first.name, "look\nnet a1 a1 wide\n")
      .ends_with("A net needs two different rooftops.\n")
    wait(10s)
    expect receive(first.name)
      == "{first.name} is out of time.\n{first.name} passes.\nIt's {second.name}'s turn (1 of 3).\n"

    wait(110s)
    expect send(second.name, "pass\n").contains("Your turn (1 of 3)")
    wait(110s)
    expect not receive(first.name).contains("out of time")
  })
}

test "a game that nobody plays ends by itself, and then the clock stops" with scenarios {
  with_server(() => {
    [first, _] = start_game(gather(["ann", "bob"]))
    wait(20m)
    heard = receive(first.name)
    expect heard.count("is out of time") == 6
    expect heard.ends_with("The gulls win.\n{play_again}")
  })
}

test "every village keeps its own time" with scenarios {
  with_server(() => {
    for name in ["ann", "bob"] { _ = send(name, "join {name} {name}\nstart\n") }
    wait(1m)
    _ = send("cy", "join bay cy\nstart\n")
    wait(61s)
    for name in ["ann", "bob"] { expect receive(name).starts_with("{name} is out of time.\n") }
    expect receive("cy") == ""
  })
}

test "a move that races the deadline ends just the one turn" with scenarios {
  with_server(() => {
    [first, second] = start_game(gather(["ann", "bob"]))
    wait(119s + 100ms * each(0..20))
    _ = send(first.name, "net c3 d4 small 1\n")
    wait(5s)
    heard = receive(second.name)
    expect heard.count("Up goes") + heard.count("is out of time") == 1
    expect heard.ends_with(your_turn(1))
  })
}
