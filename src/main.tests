// The server's options, its limit on connections and its shutdown. These tests and those in scenes/
// run the real main on a simulated network and clock, so a wait takes no time and a race can be
// repeated.
import server/scenarios { checkpoint, close, run_command, send_sigterm, wait, write_bytes }
import ./replies { greeting, shutdown_goodbye }
import ./scenes/clients { gather, receive, start_game }

pub fn with_server(scenario: fn()) {
  scenarios.run(main, settings: ["--listen", "127.0.0.1:8090"], scenario)
}

test "a missing or bad address is a mistake in the options" with scenarios {
  scenarios.run(main, autostart: false, () => {
    ended = run_command(each("", "--listen nonsense"))
    expect ended.exit_code == 2 and ended.stdout == "" and ended.stderr.contains("--listen")
  })
}

// The real server takes as many connections as its machine has room for.
fn serve_two_connections() -> u8 {
  with Shared = state.new() {
    _ = listener.serve(
      "127.0.0.1",
      8090,
      listener.Options { ..session.options, max_connections: 2 },
      _ => {},
      connection => session.handle_connection(edit connection),
      session.send_goodbye,
    )
  }

  0
}

test "a full server says so, and never drops a villager to make room" with scenarios {
  scenarios.run(serve_two_connections, () => {
    _ = gather(["ann", "bob"])
    wait(1m)
    expect write_bytes("cy", "", 10s).bytes().utf8_lossy()
      == "The server is full. Try again later.\n"
    expect receive("ann") == "" and receive("bob") == ""

    close("bob")
    close("cy")
    _ = gather(["cy"])
    expect receive("ann") == "bob leaves.\ncy arrives.\n"
  })
}

test "a shutdown doesn't wait for an idle player" with scenarios {
  with_server(() => {
    _ = gather(["ann"])
    since = checkpoint()
    send_sigterm()
    expect since.exit_codes() == [0]
    elapsed_ms = checkpoint().at - since.at
    expect elapsed_ms < 1000
  })
}

test "a shutdown says goodbye to everyone, and declares no winner" with scenarios {
  with_server(() => {
    [first, second] = start_game(gather(["ann", "bob"]))
    expect receive("stranger") == greeting
    send_sigterm()
    for name in [first.name, second.name, "stranger"] { expect receive(name) == shutdown_goodbye }
  })
}
