// What the clients in a scene can do.
import server/scenarios { Checkpoint, checkpoint, close, wait, write_bytes }
import ../replies { rejoin_line, your_turn }

// Each player's connection has their name.
pub data Player { name: Text, rejoin_line: Text }

// Sends text on the named connection, which stays open, and returns what arrives within a second.
pub fn send(connection: Str, text: Str) -> Text {
  write_bytes(connection, text, 1s).bytes().utf8_lossy()
}

pub fn receive(connection: Str) -> Text { send(connection, "") }

// Waits until this long after the checkpoint.
pub fn wait_until(since: Checkpoint, elapsed: Duration) {
  wait(elapsed - Duration.from_ms(checkpoint().at - since.at))
}

// These people join the village in turn, and read the news of each other's arrival.
pub fn gather<n>(names: [Str; n], village: Str = "cove") -> [Player; n] {
  var players = [Player { name: "", rejoin_line: "" }; n]
  for i, name in names {
    heard = send(name, "join {village} {name}\n")
    expect heard.contains("Welcome")
    players[i] = Player { name, rejoin_line: rejoin_line(heard) }
  }

  for name in names[..n - 1] { _ = receive(name) }
  players
}

// Starts a game for the people who were gathered, and returns them in their order of play.
pub fn start_game<n>(take players: [Player; n]) -> [Player; n] {
  starter = players[0].name
  opening = send(starter, "start\n")
  listed = opening.cut_text("Order of play: ").1 else panic("no game in: {opening}")
  order = listed.cut('.').0.split_text(", ")
  players.sort_by(player => order.find(player.name) else panic("{player.name} has no seat"))
  for seat, player in players {
    heard = if player.name == starter { opening } else { receive(player.name) }
    expect heard.contains("Your turn (1 of 3)") == (seat == 0)
  }

  players
}

// Passes every turn of a game that has just started, and returns all that the last player hears
// meanwhile. The players are in their order of play. Each one's next turn must have come by the
// time that the server falls silent. `cut_off` loses their connection just before the last turn.
pub fn finish_game(players: [Player], cut_off: Player? = none) -> Text {
  var heard = List<Text>.filled(players.size, "")
  for round in 1..=3 {
    for seat, player in players {
      is_last_turn = round == 3 and seat == players.size - 1
      if is_last_turn and cut_off is some(absent) { close(absent.name) }
      if players.size > 1 { heard[seat].add(receive(player.name)) }
      if round > 1 { expect heard[seat].ends_with(your_turn(round)) }
      reply = send(player.name, "pass\n")
      expect reply.starts_with("{player.name} passes.\n")
      heard[seat].add(reply)
    }
  }

  for player in players[..players.size - 1] {
    if player != cut_off { _ = receive(player.name) }
  }

  heard[players.size - 1]
}
