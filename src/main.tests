// These tests run the real main on a simulated network and clock, so a wait takes no time and a
// race can be repeated.
import tasks
import server/scenarios { checkpoint, close, send_sigterm, wait, write_bytes }

const greeting = "Nets Over the Village. Type join VILLAGE NAME to play, or help.\n"

fn with_server(scenario: fn()) {
  scenarios.run(main, settings: ["--listen", "127.0.0.1:8090"], scenario)
}

// Sends text on the named connection, which stays open, and returns what arrives within a second.
fn send(connection: Str, text: Str) -> Text {
  write_bytes(connection, text, 1s).bytes().utf8_lossy()
}

fn receive(connection: Str) -> Text { send(connection, "") }

// Each player's connection has their name.
fn gather(names: [Str]) {
  for name in names { expect send(name, "join cove {name}\n").contains("Welcome") }
  for name in names { _ = receive(name) }
}

test "villagers hear of each other, and other villages don't" with scenarios {
  with_server(() => {
    expect receive("ann") == greeting
    expect send("ann", "join cove ann\r\n") == "Welcome, ann. In the village: ann.\n"
    expect send("cy", "join bay ann\n") == "{greeting}Welcome, ann. In the village: ann.\n"
    expect send("bob", "join cove bob\n") == "{greeting}Welcome, bob. In the village: ann, bob.\n"
    expect receive("ann") == "bob arrives.\n"

    expect write_bytes("bob", "quit\n", 1s).is_closed()
    expect receive("ann") == "bob leaves.\n"
    expect receive("cy") == ""
  })
}

test "a mistake is explained, and the connection stays open" with scenarios {
  with_server(() => {
    advice = "That isn't a command. Type help to see them.\n"
    expect send("ann", "dance\n\n") == greeting + advice
    expect send("ann", "help\n").contains("join VILLAGE NAME")
    gather(["ann"])
    expect send("ann", "dance\n\njoin bay ann\n") == "{advice}You're already in a village.\n"
  })
}

test "a name is free again once its connection drops" with scenarios {
  with_server(() => {
    gather(["ann", "bob"])
    expect send("other", "join cove ann\n").ends_with("has that name. Pick another.\n")
    close("ann")
    expect receive("bob") == "ann leaves.\n"
    expect send("other", "join cove ann\n") == "Welcome, ann. In the village: bob, ann.\n"
  })
}

test "when three ask for the last place at once, one gets it" with scenarios {
  with_server(() => {
    gather(["ann", "bob", "cy"])
    replies = simulate(only: [], () => tasks.map_index(3, i => send("p{i}", "join cove p{i}\n")))
    expect replies.count(reply => reply.contains("Welcome")) == 1
    expect replies.count(reply => reply.contains("That village is full.")) == 2
  })
}

test "an endless line or a long silence ends the connection" with scenarios {
  with_server(() => {
    gather(["ann", "bob"])
    expect send("ann", "x".repeat(1000)) == "That line is too long. Goodbye.\n"
    expect receive("bob") == "ann leaves.\n"
    wait(30m)
    expect receive("bob") == "You've been silent too long. Goodbye.\n"
  })
}

test "a shutdown doesn't wait for an idle player" with scenarios {
  with_server(() => {
    gather(["ann"])
    since = checkpoint()
    send_sigterm()
    expect since.exit_codes() == [0]
    elapsed_ms = checkpoint().at - since.at
    expect elapsed_ms < 1000
  })
}
