// Tells the story of a storm: each net from the top down, each collapse, and who won.
import ./chart
import ./fish { Fish, Species }
import ./names { Name }
import ./nets { Net }
import ./rain { Aftermath, Haul }

pub fn story(after: Aftermath, players: [Name]) -> Text {
  var lines = List<Text>()
  for at in 0..after.hauls.size { lines.append(net_story(after, at)) }
  lines.push("On the ground: {describe_load(after.ground)}.")
  lines.append(standings(after, players))
  lines.join("\n")
}

fn net_story(after: Aftermath, at: Size) -> List<Text> {
  haul = after.hauls[at]
  var lines: List<Text> = ["{chart.describe(haul.net)} takes {describe_load(haul.load)}."]
  slipped = slipped_through(after, at)
  if not slipped.is_empty() { lines.push("  Through the mesh: {describe_load(slipped)}.") }

  if haul.is_torn {
    lines.push("  It TEARS, since it can bear only {haul.net.mesh.strength} kg!")
    for spill in spills(after.hauls, at) { lines.push("  {describe_spill(spill)}") }
  } else if not haul.load.is_empty() {
    lines.push("  It holds for {haul.net.owner}.")
  }

  lines
}

// The fish that met the net at this position, but were too small for it.
fn slipped_through(after: Aftermath, at: Size) -> List<Fish> {
  net = after.hauls[at].net
  held_below = after.hauls[at + 1..].filter(haul => not haul.is_torn).flat_map(haul => haul.load)
  (held_below + after.ground).filter(one => net.area.covers(one.square) and not net.can_stop(one))
}

// A part of what a torn net dumped, and the net that it hit next, or none for the ground.
data Spill { load: List<Fish>, onto: Net? }

// Divides the load of the torn net at this position among the nets below it and the ground.
fn spills(hauls: [Haul], torn_at: Size) -> List<Spill> {
  var falling = copy hauls[torn_at].load, parts = List<Spill>()
  for below in hauls[torn_at + 1..] {
    parts.push(Spill { load: falling.filter(one => below.net.can_stop(one)), onto: below.net })
    falling.retain(one => not below.net.can_stop(one))
  }

  parts.push(Spill { load: falling, onto: none })
  parts.filter(part => not part.load.is_empty())
}

fn describe_spill(spill: Spill) -> Text {
  place = match spill.onto {
    some(net) => "into {net.owner}'s net {net.number}"
    none => "to the ground"
  }

  "-> {place}: {describe_load(spill.load)}"
}

// As in "21 kg (1 tuna, 3 herring)".
fn describe_load(load: [Fish]) -> Text {
  if load.is_empty() { return "nothing" }
  var counts = List<Text>()
  for species in Species.all {
    count = load.count(one => one.species == species)
    if count > 0 { counts.push(count.with_noun(species.name, species.plural)) }
  }

  "{fish.weight(load)} kg ({counts.join(", ")})"
}

fn standings(after: Aftermath, players: [Name]) -> List<Text> {
  ranked = players.sorted_by(player => -after.score(player))
  scores = ranked.map(player => "{player} {after.score(player)} kg")
  verdict = match winners(after, players) {
    [] => "Nobody caught a thing. The gulls win."
    [winner] => "{winner} wins!"
    several => "{several.join(" and ")} share the win!"
  }

  ["The catch: {scores.join(", ")}.", verdict]
}

// Those with the heaviest catch, unless that's nothing.
fn winners(after: Aftermath, players: [Name]) -> List<Name> {
  players.filter(player => {
    score = after.score(player)
    score > 0 and players.all(rival => after.score(rival) <= score)
  })
}
