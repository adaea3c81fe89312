// Inviting and dismissing computers, and playing against them.
import tasks
import server/scenarios { checkpoint, close, wait }
import ../main { with_server }
import ../replies {
  clear_sky, greeting, key_in, masked, moves_by, name_taken, needs_password, no_place, play_again,
  rejoin_line, village_full, welcome, with_password_notice, your_turn,
}
import ./clients { finish_game, gather, receive, send, wait_until }

test "anyone may invite or dismiss a computer, and only they hear a refusal" with scenarios {
  with_server(() => {
    _ = gather(["ann", "bob"])
    expect send("ann", "invite Gull HARD\n") == "gull (hard computer) arrives.\n"
    expect receive("bob") == "gull (hard computer) arrives.\n"
    expect send("ann", "look\n") == "In the village: ann, bob, gull (hard computer).\n{clear_sky}"

    for line in ["invite tern", "invite tern clever"] {
      expect send("ann", "{line}\n") == "Write it like this: invite gull hard\n"
    }

    expect send("ann", "invite bob easy\n") == "That name is taken.\n"
    expect send("ann", "dismiss bob\ndismiss tern\n") == "No computer has that name.\n".repeat(2)
    expect receive("bob") == ""

    expect send("ann", "invite tern easy\n") == "tern (easy computer) arrives.\n"
    expect send("ann", "invite auk easy\n") == "The village is full.\n"
    expect send("ann", "invite gull easy\n") == "That name is taken.\n"
    expect send("bob", "dismiss gull\n") == "tern (easy computer) arrives.\ngull leaves.\n"
    expect receive("ann") == "gull leaves.\n"
    expect masked(send("gull", "join cove gull\n"))
      == greeting + welcome("cove", "gull", "ann, bob, tern (easy computer), gull")
  })
}

test "when three invite a computer to the last place at once, one arrives" with scenarios {
  with_server(() => {
    hosts = ["ann", "bob", "cy"]
    _ = gather(hosts)
    replies =
      simulate(only: [], () => tasks.map(hosts, name => send(name, "invite {name}2 easy\n")))
    heard = List.filled_by(3, i => replies[i] + receive(hosts[i]))
    expect heard.all(text => text.count("arrives.") == 1)
    expect heard.count(text => text.contains("The village is full.")) == 2
  })
}

test "between games, a person who can get in takes the latest computer's place" with scenarios {
  with_server(() => {
    _ = send("ann", "join bay ann kelp7\ninvite gull easy\ninvite tern hard\ninvite auk easy\n")
    expect send("bob", "join bay bob\n") == greeting + needs_password
    expect send("bob", "join bay auk kelp7\n").ends_with(name_taken)
    stayers = "ann, gull (easy computer), tern (hard computer)"
    expect send("ann", "look\n") == "In the village: {stayers}, auk (easy computer).\n{clear_sky}"

    expect masked(send("bob", "join bay bob kelp7\n"))
      == with_password_notice(welcome("bay", "bob", "{stayers}, bob"))
    expect receive("ann") == "auk leaves.\nbob arrives.\n"

    _ = send("ann", "start\n")
    expect send("cy", "join bay cy kelp7\n") == greeting + village_full
    expect receive("ann") == ""
  })
}

test "when three ask for two computers' places at once, two get them" with scenarios {
  with_server(() => {
    _ = send("ann", "join cove ann\ninvite tern easy\ninvite gull easy\n")
    _ = send("bob", "join cove bob\ndismiss tern\ninvite tern easy\n")
    _ = receive("ann")
    replies = simulate(only: [], () => tasks.map_index(3, i => send("p{i}", "join cove p{i}\n")))
    expect replies.count(reply => reply.contains("Welcome")) == 2
    expect replies.count(reply => reply.contains(village_full)) == 1
    expect receive("ann").lines().filter(line => line.ends_with("leaves."))
      == ["tern leaves.", "gull leaves."]
  })
}

test "a computer takes its turns unprompted, keeps its clue to itself, and stays for the next game"
    with scenarios {
  with_server(() => {
    [ann] = gather(["ann"])
    _ = send("ann", "invite gull {each("easy", "hard")}\n")
    var orders = Set<Text>()
    for _ in 0..8 {
      began = checkpoint()
      opening = send("ann", "start\n")
      heard = opening + finish_game([ann])
      expect opening.ends_with(your_turn(1)) and heard.ends_with(play_again)
      expect checkpoint().at - began.at < 2000 and moves_by("gull", heard) == 3
      orders.add(heard.cut('\n').0.trim_prefix("A waterspout is coming! Order of play: "))

      clues = heard.lines().filter(line => line.starts_with("The spout will burst over"))
      expect clues.size >= 3 and Set.of(clues).size == 1
      catch_line = heard.cut_text("The catch: ").1 else panic("no catch")
      expect catch_line.contains("ann 0 kg") and catch_line.contains("gull ")
    }

    expect orders == Set.of<Text>(["ann, gull.", "gull, ann."])
  })
}

test "computers in several villages all move, while their people act at once" with scenarios {
  with_server(() => {
    hosts = ["ann", "bob", "cy"].map(name => gather([name], village: name)[0])
    for host in hosts {
      _ = send(host.name, "invite gull hard\ninvite tern easy\ninvite auk easy\n")
    }

    games = simulate(
      only: [],
      () => tasks.map(hosts, host => (send(host.name, "start\n"), finish_game([host]))),
    )
    for (opening, rest) in games {
      expect opening.ends_with(your_turn(1)) and rest.ends_with(play_again)
      heard = opening + rest
      expect ["gull", "tern", "auk"].all(name => moves_by(name, heard) == 3)
    }
  })
}

test "a computer plays on for a watcher, and vanishes with them" with scenarios {
  with_server(() => {
    expect send("ann", "join reef ann\ninvite gull hard\nstart\n").contains("Your turn (1 of 3)")
    _ = send("bob", "join reef bob\n")
    expect send("bob", "invite tern easy\ndismiss gull\n")
      == "A game is already under way.\n".repeat(2)
    expect send("cy", "join reef gull\n").ends_with(name_taken)
    expect receive("ann") == ""

    _ = send("ann", "quit\n")
    heard = receive("bob")
    expect heard.starts_with("ann leaves.\n") and not heard.contains("clue")
    expect heard.contains("It's gull's turn (3 of 3).\nUp goes net 3 (gull, ")
    expect heard.ends_with(play_again)

    _ = send("bob", "quit\n")
    expect masked(send("cy", "join reef cy\n")) == welcome("reef", "cy", "cy")
  })
}

test "a computer moves as soon as a person's turn runs out" with scenarios {
  with_server(() => {
    _ = send("ann", "join cove ann\ninvite gull easy\nstart\n")
    wait(121s)
    heard = receive("ann")
    expect heard.starts_with("ann is out of time.\n") and moves_by("gull", heard) == 1
    expect heard.contains("Your turn (2 of 3)")
  })
}

test "no key opens a computer's seat, and a held seat keeps its village alive" with scenarios {
  with_server(() => {
    line = rejoin_line(send("ann", "join dune ann kelp7\n"))
    expect send("ann", "invite gull hard\nstart\n").contains("Your turn (1 of 3)")
    close("ann")
    dropped = checkpoint()
    expect receive("new") == greeting
    for key in [key_in(line), "none", "hard"] {
      expect send("new", "rejoin dune gull {key}\n") == no_place
    }

    if each(true, false) {
      wait_until(dropped, 59s)
      expect send("new", line).contains("Your turn (1 of 3)")
    } else {
      wait_until(dropped, 62s)
      expect masked(send("new", "join dune gull\n")) == welcome("dune", "gull", "gull")
    }
  })
}

test "computers don't keep a village alive" with scenarios {
  with_server(() => {
    _ = send("ann", "join cove ann kelp7\ninvite gull easy\n")
    if each(true, false) { close("ann") } else { _ = send("ann", "quit\n") }
    expect masked(send("cy", "join cove cy\n")) == greeting + welcome("cove", "cy", "cy")
  })
}
