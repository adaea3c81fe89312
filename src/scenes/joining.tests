// Founding, joining and leaving a village, with a password or without.
import tasks
import server/scenarios { close, write_bytes }
import ../main { with_server }
import ../replies {
  clear_sky, closed_village, greeting, masked, name_taken, needs_password, rejoin_line,
  village_full, welcome, with_password_notice,
}
import ./clients { gather, receive, send }

test "villagers hear of each other, and other villages don't" with scenarios {
  with_server(() => {
    expect receive("ann") == greeting
    expect masked(send("ann", "join cove ann\r\n")) == welcome("cove", "ann", "ann")
    expect masked(send("cy", "join bay ann\n")) == greeting + welcome("bay", "ann", "ann")
    expect masked(send("bob", "join cove bob\n")) == greeting + welcome("cove", "bob", "ann, bob")
    expect receive("ann") == "bob arrives.\n"

    expect write_bytes("bob", "quit\n", 1s).is_closed()
    expect receive("ann") == "bob leaves.\n"
    expect receive("cy") == ""
  })
}

test "a name is free again once its connection drops" with scenarios {
  with_server(() => {
    _ = gather(["ann", "bob"])
    expect send("other", "join cove ann\n").ends_with(name_taken)
    close("ann")
    expect receive("bob") == "ann leaves.\n"
    expect masked(send("other", "join cove ann\n")) == welcome("cove", "ann", "bob, ann")
  })
}

test "when three ask for the last place at once, one gets it" with scenarios {
  with_server(() => {
    _ = gather(["ann", "bob", "cy"])
    replies = simulate(only: [], () => tasks.map_index(3, i => send("p{i}", "join cove p{i}\n")))
    expect replies.count(reply => reply.contains("Welcome")) == 1
    expect replies.count(reply => reply.contains(village_full)) == 2
  })
}

test "only its password gets anyone into a closed village, until it vanishes" with scenarios {
  with_server(() => {
    founding = send("ann", "join cove ann Kelp7\n")
    expect receive("bob") == greeting
    for line in ["join cove bob", "join cove bob kelp8", "join cove ann"] {
      expect send("bob", "{line}\n") == needs_password
    }

    expect receive("ann") == ""
    entering = send("bob", "join cove bob KELP7\n")
    expect entering.starts_with("Welcome, bob. In the village: ann, bob.\n")
    expect receive("ann") == "bob arrives.\n"
    expect not (founding + entering).lower_ascii().contains("kelp7")
    for name in ["ann", "bob"] { expect write_bytes(name, "quit\n", 1s).is_closed() }

    _ = gather(["cy"])
    expect send("di", "join cove di kelp7\n") == "{greeting}That village has no password.\n"
    expect receive("cy") == ""
    expect send("di", "join cove di\n").starts_with("Welcome, di. In the village: cy, di.\n")
  })
}

test "every welcome to a closed village says that it's closed, and nothing else does"
    with scenarios {
  with_server(() => {
    founding = send("mary", "join cove mary ann\n")
    expect masked(founding) == greeting + with_password_notice(welcome("cove", "mary", "mary"))
    expect masked(send("cy", "join bay cy\n")) == greeting + welcome("bay", "cy", "cy")

    roll = "In the village: mary.\n{clear_sky}"
    expect send("new", rejoin_line(founding) + "look\n")
      == "{greeting}Welcome back, mary.\n{roll}{roll}"
    if each(false, true) { _ = send("new", "start\n") }
    expect masked(send("bob", "join cove bob ann\n"))
      .ends_with("{closed_village}If you're cut off, type: rejoin cove bob KEY\n")
    expect not receive("new").contains("closed")
  })
}

test "the password outlasts its founder, and is asked for before there's any word of room"
    with scenarios {
  with_server(() => {
    _ = send("ann", "join cove ann kelp7\n")
    for name in ["bob", "cy", "di"] { _ = send(name, "join cove {name} kelp7\n") }
    expect send("ed", "join cove ed\n") == greeting + needs_password
    expect send("ed", "join cove ed kelp7\n") == village_full
    _ = send("ann", "quit\n")
    expect send("ed", "join cove ann\n") == needs_password
  })
}

test "when three found a village at once, only one of their passwords counts" with scenarios {
  with_server(() => {
    passwords: List<Str> = ["", "kelp", "reed"]
    replies = simulate(
      only: [],
      () => tasks.map_index(3, i => send("p{i}", "join cove p{i} {passwords[i]}\n")),
    )
    expect replies.count(reply => reply.contains("Welcome")) == 1
    expect replies.count(reply => reply.ends_with(" password.\n")) == 2
  })
}
