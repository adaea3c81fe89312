// Keys, held seats, and coming back after a drop.
import tasks
import server/scenarios { checkpoint, close, wait, write_bytes }
import ../main { with_server }
import ../replies {
  already_joined, clear_sky, greeting, key_in, masked, name_taken, needs_password, no_place,
  not_your_turn, rejoin_line, rejoined_elsewhere, report_in, village_full, welcome,
}
import ./clients { finish_game, gather, receive, send, start_game, wait_until }

test "a player's own key takes over from a connection that still seems alive" with scenarios {
  with_server(() => {
    [first, second] = start_game(gather(["ann", "bob"]))
    (name, key) = (first.name, key_in(first.rejoin_line))
    seen = send(name, "look\n")
    expect receive("new") == greeting
    wrong_ways = [
      "cove {name} {key_in(second.rejoin_line)}",
      "cove {second.name} {key}",
      "cove cy {key}",
      "bay {name} {key}",
      "cove {name} {key[..11]}",
      "cove {name} {key}{key}",
      "c.ove {name} {key}",
      "cove zoë {key}",
    ]
    for words in wrong_ways { expect send("new", "rejoin {words}\n") == no_place }
    expect send(second.name, first.rejoin_line) == already_joined
    expect receive(name) == ""

    expect send("new", first.rejoin_line.upper_ascii()) == "Welcome back, {name}.\n{seen}"
    last_words = write_bytes(name, "", 1s)
    expect last_words.bytes() == rejoined_elsewhere.bytes and last_words.is_closed()
    close(name)
    wait(90s)
    expect receive(second.name) == ""
    expect send("new", "pass\n").starts_with("{name} passes.\n")
  })
}

test "a key works between games and needs no password, until its villager leaves" with scenarios {
  with_server(() => {
    line = rejoin_line(send("ann", "join cove ann kelp7\n"))
    _ = send("bob", "join cove bob kelp7\n")
    expect receive("ann") == "bob arrives.\n"
    expect send("new", line)
      == "{greeting}Welcome back, ann.\nIn the village: ann, bob.\n{clear_sky}"
    expect receive("ann") == rejoined_elsewhere

    _ = send("new", "quit\n")
    expect receive("bob") == "ann leaves.\n"
    expect send("newer", line) == greeting + no_place
    expect rejoin_line(send("newer", "join cove ann kelp7\n")) != line
    expect send("newest", line) == greeting + no_place
  })
}

test "an old connection's lines don't count, even once its name is someone else's" with scenarios {
  with_server(() => {
    [ann] = gather(["ann"])

    // Her socket is full, so the server has yet to read her last two lines.
    _ = write_bytes("ann", "rules\n".repeat(200) + "start\nquit\n", 0s)
    wait(1s)
    expect send("new", ann.rejoin_line + "quit\n").contains("Welcome back, ann.")
    expect send("other", "join cove ann\n").contains("In the village: ann.")
    expect receive("ann").ends_with(rejoined_elsewhere)
    expect send("other", "look\n") == "In the village: ann.\n{clear_sky}"
  })
}

test "when three rejoin with one key at once, one is left with the seat" with scenarios {
  with_server(() => {
    [first, second] = start_game(gather(["ann", "bob"]))
    replies = simulate(only: [], () => tasks.map_index(3, i => send("p{i}", first.rejoin_line)))
    heard = List.filled_by(3, i => replies[i] + receive("p{i}"))
    expect heard.count(text => text.contains(rejoined_elsewhere)) == 2
    expect receive(first.name) == rejoined_elsewhere and receive(second.name) == ""

    last = heard.find_where(text => not text.contains(rejoined_elsewhere)) else panic("no seat")
    expect send("p{last}", "pass\n").starts_with("{first.name} passes.\n")
  })
}

test "a player who's cut off comes back to the same clue, and the same deadline" with scenarios {
  with_server(() => {
    [first, second] = start_game(gather(["ann", "bob"]))
    turn_began = checkpoint()
    seen = send(first.name, "look\n")
    expect seen.contains("Your clue") and seen.contains("Your turn (1 of 3).")
    wait_until(turn_began, 10s)
    close(first.name)
    expect send("new", "join cove {first.name}\n").ends_with(name_taken)

    // The second drop lasts past the end of the first one's 60 seconds.
    for back_at in [40s, 95s] {
      wait_until(turn_began, back_at)
      expect send(first.name, first.rejoin_line) == "{greeting}Welcome back, {first.name}.\n{seen}"
      if back_at == 40s { close(first.name) }
    }

    wait_until(turn_began, 118s)
    expect receive(second.name) == ""
    wait_until(turn_began, 121s)
    expect receive(second.name).starts_with("{first.name} is out of time.\n")
  })
}

test "a player who doesn't come back leaves after 60 seconds, and hands the turn on"
    with scenarios {
  with_server(() => {
    [first, second] = start_game(gather(["ann", "bob"]))
    close(first.name)
    wait(58s)
    expect receive(second.name) == ""
    wait(2s)
    heard = receive(second.name)
    expect heard.starts_with("{first.name} leaves.\n") and heard.contains("Your turn (1 of 3)")

    expect send("new", first.rejoin_line) == greeting + no_place
    again = send("new", "join cove {first.name}\n")
    expect again.contains("You can watch") and rejoin_line(again) != first.rejoin_line
    expect not send("new", "look\n").contains("clue")
  })
}

test "a return that races the 60 seconds either keeps the seat or loses it" with scenarios {
  with_server(() => {
    [first, second] = start_game(gather(["ann", "bob"]))
    close(first.name)
    wait(59s + 250ms * each(0..10))
    is_back = send("new", first.rejoin_line).contains("Welcome back")
    wait(5s)
    expect receive(second.name).contains("{first.name} leaves.\n") != is_back
  })
}

test "a cut-off player's turn runs out as usual" with scenarios {
  with_server(() => {
    [first, second] = start_game(gather(["ann", "bob"]))
    wait(100s)
    close(first.name)
    wait(25s)
    expect receive(second.name).starts_with("{first.name} is out of time.\n")
    expect send("new", first.rejoin_line + "pass\n")
      .ends_with("It's {second.name}'s turn (1 of 3).\n{not_your_turn}")
  })
}

test "a village lasts, password and all, while its only player is cut off" with scenarios {
  with_server(() => {
    line = rejoin_line(send("ann", "join bay ann kelp7\n"))
    _ = send("ann", "start\nnet c3 d4 small 1\n")
    close("ann")
    wait(58s)
    expect send("bob", "join bay bob\n") == greeting + needs_password
    if each(true, false) {
      seen = send("ann", line)
      expect seen.contains("net 1 (ann, small, C3-D4, height 1)\n")
      expect seen.contains("Your turn (2 of 3).")
    } else {
      wait(3s)
      expect masked(send("bob", "join bay bob\n")) == welcome("bay", "bob", "bob")
      expect send("ann", line) == greeting + no_place
    }
  })
}

test "a player who was cut off when the fish fell gets the report" with scenarios {
  with_server(() => {
    [first, second] = start_game(gather(["ann", "bob"]))
    heard = finish_game([first, second], cut_off: first)
    report = report_in(heard)
    expect heard.ends_with("{second.name} passes.\n{report}")
    wait(20s)
    (welcome_back, roll) =
      ("{greeting}Welcome back, {first.name}.\n", "In the village: ann, bob.\n")
    expect send("new", first.rejoin_line) == welcome_back + report + roll + clear_sky
    expect send("newer", first.rejoin_line) == welcome_back + report + roll + clear_sky
    expect receive(second.name) == ""

    // Their game ended over ten seconds ago, so this drop is a leaving.
    close("newer")
    expect receive(second.name) == "{first.name} leaves.\n"
  })
}

test "between games, rejoin shows the last report, even if no drop was noticed" with scenarios {
  with_server(() => {
    line = gather(["ann"])[0].rejoin_line
    (welcome_back, roll) = ("{greeting}Welcome back, ann.\n", "In the village: ann.\n{clear_sky}")
    expect send("early", line) == welcome_back + roll

    var connection = "early"
    for round in 1..=2 {
      _ = send(connection, "start\npass\npass\n")
      seen = send(connection, "look\n")
      expect send("during{round}", line) == welcome_back + seen

      ending = send("during{round}", "pass\n")
      report = report_in(ending)
      expect ending == "ann passes.\n{report}"
      connection = "after{round}"
      expect send(connection, line) == welcome_back + report + roll
    }
  })
}

test "a new game starts without anyone who's still cut off" with scenarios {
  with_server(() => {
    [first, second] = start_game(gather(["ann", "bob"]))
    _ = finish_game([first, second], cut_off: first)
    expect send(second.name, "start\n")
      .starts_with("{first.name} leaves.\nA waterspout is coming! Order of play: {second.name}.\n")
    expect send("new", first.rejoin_line) == greeting + no_place
  })
}

type Sequel = comes_back | stays_away | new_game

test "a player who's cut off just after the report keeps their place" with scenarios {
  with_server(() => {
    [ann, bob] = gather(["ann", "bob"])
    report = report_in(finish_game(start_game([ann, bob])))
    close("bob")
    dropped = checkpoint()
    roll = "In the village: ann, bob.\n{clear_sky}"
    expect receive("ann") == "" and send("ann", "look\n") == roll
    expect send("other", "join cove bob\n") == greeting + name_taken

    wait_until(dropped, 30s)
    match each(Sequel.all) {
      :comes_back => {
        expect send("new", bob.rejoin_line) == "{greeting}Welcome back, bob.\n{report}{roll}"
        wait(1m)
        expect receive("ann") == ""
      }
      :stays_away => {
        wait_until(dropped, 58s)
        expect receive("ann") == ""
        wait_until(dropped, 61s)
        expect receive("ann") == "bob leaves.\n"
      }
      :new_game => {
        expect send("ann", "start\n")
          .starts_with("bob leaves.\nA waterspout is coming! Order of play: ann.\n")
      }
    }
  })
}

test "a second drop within ten seconds of the report has its own 60 seconds" with scenarios {
  with_server(() => {
    [ann, bob] = gather(["ann", "bob"])
    _ = finish_game(start_game([ann, bob]))
    reported = checkpoint()
    wait_until(reported, 1s)
    close("bob")
    wait_until(reported, 5s)
    expect send("bob", bob.rejoin_line).contains("Welcome back, bob.")
    wait_until(reported, 8s)
    close("bob")

    expect write_bytes("ann", "", 59_800ms).bytes().is_empty()
    expect write_bytes("ann", "", 1200ms).bytes().utf8_lossy() == "bob leaves.\n"
    expect send("bob", bob.rejoin_line) == greeting + no_place
  })
}

test "a held seat keeps its name and its place, though a computer gives way" with scenarios {
  with_server(() => {
    [ann, bob, cy] = gather(["ann", "bob", "cy"])
    _ = send("ann", "invite gull easy\n")
    report = report_in(finish_game(start_game([ann, bob, cy])))
    wait(1s)
    close("bob")
    expect send("ann", "dismiss bob\n") == "No computer has that name.\n"
    expect send("ann", "invite bob easy\n") == "That name is taken.\n"

    roll = "ann, bob, cy, di"
    expect masked(send("di", "join cove di\n")) == greeting + welcome("cove", "di", roll)
    expect receive("ann") == "gull leaves.\ndi arrives.\n"
    expect send("ed", "join cove ed\n") == greeting + village_full
    expect send("bob", bob.rejoin_line)
      == "{greeting}Welcome back, bob.\n{report}In the village: {roll}.\n{clear_sky}"
  })
}

test "a village's only person can drop just after the report, and come back to its computer"
    with scenarios {
  with_server(() => {
    [ann] = gather(["ann"])
    _ = send("ann", "invite gull easy\n")
    report = report_in(finish_game(start_game([ann])))
    close("ann")
    wait(30s)
    roll = "In the village: ann, gull (easy computer).\n{clear_sky}"
    expect send("new", ann.rejoin_line) == "{greeting}Welcome back, ann.\n{report}{roll}"
  })
}

test "a quit just after the report is a leaving at once, and so is a later drop" with scenarios {
  with_server(() => {
    [ann, bob, cy] = gather(["ann", "bob", "cy"])
    _ = finish_game(start_game([ann, bob, cy]))
    _ = send("bob", "quit\n")
    expect receive("ann") == "bob leaves.\n"
    wait(10s)
    close("cy")
    expect receive("ann") == "cy leaves.\n"
    expect send("new", bob.rejoin_line + cy.rejoin_line) == greeting + no_place + no_place
  })
}
