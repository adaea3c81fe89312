// Tries the built server on real sockets. Its path is in PROGRAM, and a free port is in PORT.
import exec
import net
import settings
import unix

const village_count = 50

// Reads until `marker` has arrived, and returns all that was read.
fn read_past(client: net.Conn, marker: Str) -> Text {
  var text = ""
  while not text.contains(marker) {
    text.add((client.next() else panic("no \"{marker}\" in: {text}")).utf8_lossy())
  }

  text
}

fn gather(port: net.Port, village: Int) -> List<net.Conn> {
  var clients = List<net.Conn>()
  for seat in 0..4 {
    client = net.connect("127.0.0.1", port)
    client.add("join v{village} p{seat}\n".bytes)
    _ = read_past(client, "Welcome, p{seat}.")
    clients.push(client)
  }

  clients
}

fn main() {
  program = Env.get("PROGRAM") else panic("PROGRAM isn't set")
  port = settings.port("PORT") else panic("PORT isn't set")
  command = exec.any_program(program, ["--listen", "127.0.0.1:{port}"])
  :started(server) = exec.start(command, exec.Start { output: :pipe, error: :inherit })
    else panic("the server didn't start")
  if Exec.stream(server, :output)?.next() is none { panic("the server didn't start") }

  villages = List.filled_by(village_count, village => gather(port, village))
  for clients in villages { _ = read_past(clients[0], "p3 arrives.") }

  // On Windows, :term is a kill.
  stopped = exec.stop(server, :term, 10s)
  if stopped is not :exited(0) and Process.system() is not :windows {
    panic("the server didn't stop cleanly")
  }
}
