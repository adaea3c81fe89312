// nets --listen HOST:PORT
//
// Serves Nets Over the Village to line-by-line clients, such as netcat.

import cli
import net
import tasks
import server/listener
import ./session
import ./state { Shared }

data Options is cli.Cli {
  listen: net.Address,  // where players connect
}

// The exit code is 2 for a bad option, and 1 for any other failure.
fn main() {
  Options { listen: address } = cli.read<Options>("nets")
  with Shared = state.new() {
    has_listened = listener.serve(
      address.host,
      address.port,
      session.options,
      port => Console.line("listening on {address.line_with_port(port)}"),
      connection => session.handle_connection(edit connection),
      session.send_goodbye,
      background: () => { _ = tasks.all(state.enforce_deadlines, state.move_computers) },
    )
    if not has_listened { tasks.quit(1) }
  }
}
