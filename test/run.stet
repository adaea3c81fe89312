// Tries the largest cases against the built server on real sockets. Its path is in PROGRAM, and a
// free port is in PORT.
import exec
import net
import settings
import tasks
import unix

const village_count = 100
const seat_count = 4
const shower_kilograms = 190
const visit_count = 30_000
const max_held_seats = 1000
const game_count = 1000

// Reads until `marker` has arrived, and returns all that was read.
fn read_past(client: net.Conn, marker: Str) -> Text {
  var text = ""
  while not text.contains(marker) {
    text.add((client.next() else panic("no \"{marker}\" in: {text}")).utf8_lossy())
  }

  text
}

fn gather(port: net.Port, village: Str, size: Size) -> List<net.Conn> {
  var clients = List<net.Conn>()
  for seat in 0..size {
    client = net.connect("127.0.0.1", port)
    client.add("join {village} p{seat}\n".bytes)
    _ = read_past(client, "Welcome, p{seat}.")
    clients.push(client)
  }

  clients
}

// Strings three nets, and returns the report. The villagers' twelve nets tile B3-I8 at height 1,
// which every pole allows, so none of them is refused.
fn play(client: net.Conn, seat: Int) -> Text {
  (left, right) = [("b", "c"), ("d", "e"), ("f", "g"), ("h", "i")][seat]
  for round in 1..=3 {
    _ = read_past(client, "Your turn ({round} of 3)")
    mesh = if round == 2 { "wide" } else { "small" }
    client.add("net {left}{2 * round + 1} {right}{2 * round + 2} {mesh} 1\n".bytes)
  }

  read_past(client, "Type start to play again.").cut_text("The waterspout bursts").1
    else panic("no report")
}

// Adds up the kilograms on the ground and in each player's catch.
fn kilograms_accounted_for(report: Str) -> Int {
  totals = report.lines()
    .filter(line => line.starts_with("On the ground") or line.starts_with("The catch"))
  totals.sum(line => line.cut('(').0.words().filter_map(word => word.to_int()).sum())
}

fn play_village(clients: [net.Conn]) {
  clients[0].add("start\n".bytes)
  reports = tasks.map_index(seat_count, seat => play(clients[seat], seat))
  report = reports[0]
  if reports.any(other => other != report) { panic("the players got different reports") }
  if report.count(" takes ") != 12 { panic("a net is missing from: {report}") }
  if kilograms_accounted_for(report) != shower_kilograms { panic("fish were lost in: {report}") }
}

// Everyone sends six of the longest messages at once, each of which names their village and seat.
fn talk_in_village(village: Int, clients: [net.Conn]) {
  messages = List.filled_by(seat_count, seat => "Seat {seat} of v{village}".pad_end(200, '!'))
  transcripts = tasks.map_index(seat_count, seat => {
    clients[seat].add("say {messages[seat]}\n".repeat(6).bytes)
    read_past(clients[seat], "Give the others a chance to speak.\n")
  })

  for seat, client in clients {
    client.add("look\n".bytes)
    heard = transcripts[seat] + read_past(client, "The sky is clear.")
    if heard.count(" says: ") != 5 * seat_count { panic("the wrong messages were heard: {heard}") }
    for speaker, message in messages {
      if heard.count("p{speaker} says: {message}\n") != 5 { panic("a message was lost: {heard}") }
    }
  }
}

// The players read nothing during the visits, and then play their game out.
fn pester_players(port: net.Port) {
  clients = gather(port, "reef", 2)
  clients[0].add("start\n".bytes)
  openings = clients.map(client => read_past(client, "turn (1 of 3)"))
  for _ in 0..visit_count {
    visitor = net.connect("127.0.0.1", port)
    visitor.add("join reef mallorymallory12\nsay Look out!\nquit\n".bytes)
    _ = read_past(visitor, "You can watch")
    while visitor.next() is not none {}
  }

  _ = tasks.map_index(2, seat => {
    var heard = copy openings[seat]
    for round in 1..=3 {
      prompt = "Your turn ({round} of 3)"
      if not heard.contains(prompt) { heard.add(read_past(clients[seat], prompt)) }
      clients[seat].add("pass\n".bytes)
    }

    heard.add(read_past(clients[seat], "Type start to play again."))
    if heard.contains("mallory") { panic("a player heard of the visitor") }
    clients[seat].add("quit\n".bytes)  // A drop would use up a held seat.
    while clients[seat].next() is not none {}
  })
}

// The line has 100 MB, which is far more than a connection's memory could hold.
fn paste_a_book(port: net.Port) {
  clients = gather(port, "library", 1)
  client = clients[0]
  page = "say ".repeat(16 << 10)
  for _ in 0..1600 { client.add(page.bytes) }
  client.add("\nsay Sorry\n".bytes)
  heard = read_past(client, "p0 says: Sorry\n")
  if heard.count("A message has 1 to 200") != 1 { panic("a long line got: {heard}") }
}

// Starts a game alone, and hangs up. Waiting for the server to close its end too keeps the drops in
// order. Returns the line to rejoin with.
fn start_and_drop(port: net.Port, village: Str) -> Text {
  client = net.connect("127.0.0.1", port)
  client.add("join {village} ann kelp7\nstart\n".bytes)
  heard = read_past(client, "Your turn (1 of 3)")
  Net.shutdown(client)
  while client.next() is not none {}
  rejoin_line(heard)
}

fn rejoin_line(heard: Str) -> Text {
  (heard.cut_text("If you're cut off, type: ").1 else panic("no key")).cut('\n').0
}

fn hold_too_many_seats(port: net.Port) {
  lines = List.filled_by(max_held_seats + 1, i => start_and_drop(port, "lone{i}"))
  for i, line in reverse lines {
    client = net.connect("127.0.0.1", port)
    client.add("{line}\nquit\n".bytes)
    _ = read_past(
      client,
      if i < max_held_seats { "Your turn (1 of 3)" } else { "No place is kept" },
    )
  }
}

// Like a router that has forgotten the connection, this resets it when the report arrives.
fn reset_at_report(port: net.Port) {
  client = net.connect("127.0.0.1", port)
  client.add("join shoal ann\nstart\npass\npass\npass\n".bytes)
  line = rejoin_line(read_past(client, "The waterspout bursts"))
  net.reset(client)
  _ = tasks.sleep(200ms)

  again = net.connect("127.0.0.1", port)
  again.add("{line}\nquit\n".bytes)
  _ = read_past(again, "The catch: ann 0 kg.")
}

// Each guest is a name and a level.
fn host_computers(port: net.Port, village: Str, guests: [Str]) -> net.Conn {
  client = net.connect("127.0.0.1", port)
  client.add("join {village} ann\n".bytes)
  _ = read_past(client, "If you're cut off")
  for guest in guests {
    client.add("invite {guest}\n".bytes)
    _ = read_past(client, "computer) arrives.")
  }

  client
}

// Starts a game, passes each turn as it comes, and returns the report. All of the computers' moves
// between two of hers must fit in the two seconds that each is allowed.
fn pass_through_game(client: net.Conn) -> Text {
  var heard = ""
  for i, awaited in [
    "turn (1 of 3). Type",
    "turn (2 of 3). Type",
    "turn (3 of 3). Type",
    "again.",
  ] {
    began = Clock.monotonic()
    client.add(if i == 0 { "start\n".bytes } else { "pass\n".bytes })
    heard = read_past(client, awaited)
    if Clock.monotonic() - began > 2s { panic("the computers were too slow") }
  }

  heard
}

fn catch_of(name: Str, report: Str) -> Int {
  scores = report.cut_text("The catch:").1 else panic("no catch in: {report}")
  (scores.cut_text(" {name} ").1 else panic("no {name} in: {scores}")).cut(' ').0.to_int()
    else panic("no number in: {scores}")
}

fn judge_hard_computer(port: net.Port) {
  duel = host_computers(port, "duel", ["gull hard"])
  total = List.filled_by(game_count, _ => catch_of("gull", pass_through_game(duel))).sum()
  if total < 65 * game_count { panic("the hard computer caught only {total} kg") }

  contest = host_computers(port, "contest", ["gull hard", "tern easy"])
  var wins = 0
  for _ in 0..game_count {
    report = pass_through_game(contest)
    if catch_of("gull", report) > catch_of("tern", report) { wins += 1 }
  }

  if wins < game_count * 3 / 4 {
    panic("the hard computer beat the easy one only {wins} times")
  }
}

fn crowd_with_computers(port: net.Port) {
  guests: List<Str> = ["gull hard", "tern hard", "auk hard"]
  hosts = List.filled_by(village_count, i => host_computers(port, "crowd{i}", guests))
  bystander = host_computers(port, "quiet", [])
  reports = tasks.cancel_when(
    () => tasks.map(hosts, client => pass_through_game(client)),
    () => keep_looking(bystander) catch why { panic("a look went unanswered: {why}") },
  )
  for report in reports {
    if kilograms_accounted_for(report) != shower_kilograms { panic("fish were lost in: {report}") }
    if report.count(" takes ") != 9 { panic("a net is missing from: {report}") }
  }
}

// Runs until it's canceled.
fn keep_looking(client: net.Conn) {
  while tasks.sleep(5ms) is :woke {
    asked = Clock.monotonic()
    tasks.uncanceled(10s, () => {
      client.add("look\n".bytes)
      _ = read_past(client, "In the village: ann.\nThe sky is clear.")
    })

    if Clock.monotonic() - asked > 1s { panic("a look took over a second") }
  }
}

fn main() {
  program = Env.get("PROGRAM") else panic("PROGRAM isn't set")
  port = settings.port("PORT") else panic("PORT isn't set")
  command = exec.any_program(program, ["--listen", "127.0.0.1:{port}"])
  :started(server) = exec.start(command, exec.Start { output: :pipe, error: :inherit })
    else panic("the server didn't start")
  if Exec.stream(server, :output)?.next() is none { panic("the server didn't start") }

  rival = exec.run(command, timeout: 30s)
  if rival.status is not :exited(1) { panic("a second server on the same port didn't fail") }

  villages = List.filled_by(village_count, village => gather(port, "v{village}", seat_count))
  _ = tasks.map(villages, clients => play_village(clients))
  _ = tasks.map_index(village_count, village => talk_in_village(village, villages[village]))
  pester_players(port)
  paste_a_book(port)
  hold_too_many_seats(port)
  reset_at_report(port)
  judge_hard_computer(port)
  crowd_with_computers(port)

  // On Windows, :term is a kill.
  stopped = exec.stop(server, :term, 10s)
  if stopped is not :exited(0) and Process.system() is not :windows {
    panic("the server didn't stop cleanly")
  }
}
