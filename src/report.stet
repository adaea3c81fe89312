// Tells the story of a storm: each net from the top down, each collapse, and who won.
import ./chart
import ./fish { Fish, Species }
import ./names { Name }
import ./nets { Net }
import ./rain { Aftermath, Haul }

pub fn story(after: Aftermath, players: [Name]) -> Text {
  var lines = List<Text>()
  for at in 0..after.hauls.size { lines.append(net_story(after, at)) }
  lines.push("On the ground: {describe_load(after.ground)}.")
  lines.append(standings(after, players))
  lines.join("\n")
}

fn net_story(after: Aftermath, at: Size) -> List<Text> {
  haul = after.hauls[at]
  var lines: List<Text> = ["{chart.describe(haul.net)} takes {describe_load(haul.load)}."]
  slipped = slipped_through(after, at)
  if not slipped.is_empty() { lines.push("  Through the mesh: {describe_load(slipped)}.") }

  if haul.is_torn {
    lines.push("  It TEARS, since it can bear only {haul.net.mesh.strength} kg!")
    for spill in spills(after, at) { lines.push("  {describe_spill(spill)}") }
  } else if not haul.load.is_empty() {
    lines.push("  It holds for {haul.net.owner}.")
  }

  lines
}

// The fish that met the net at this position, but were too small for it.
fn slipped_through(after: Aftermath, at: Size) -> List<Fish> {
  require at < after.hauls.size
  claim result == after.shower.filter(one => {
    net = after.hauls[at].net
    net.area.covers(one.square)
      and not net.can_stop(one)
      and rain.falls_to(after.hauls, net.height, one)
  })

  net = after.hauls[at].net
  after.shower.filter(one => {
    is_held_above = after.hauls[..at].any(above => not above.is_torn and above.net.can_stop(one))
    net.area.covers(one.square) and not net.can_stop(one) and not is_held_above
  })
}

// A part of what a torn net dumped, and the net that it hit next, or none for the ground.
data Spill { load: List<Fish>, onto: Net? }

// A fish that fell from this height reached this net or the ground, and no net in between.
spec fn went_next_to(after: Aftermath, from_height: Int, one: Fish, onto: Net?) -> Bool {
  to_height = onto?.height else 0
  has_arrived = match onto {
    some(net) => any haul in after.hauls { haul.net == net and haul.load.has(one) }
    none => after.ground.has(one)
  }

  has_arrived and to_height < from_height and every haul in after.hauls {
    if to_height < haul.net.height < from_height { not haul.load.has(one) }
  }
}

// Divides the load of the torn net at this position among the nets below it and the ground.
fn spills(after: Aftermath, torn_at: Size) -> List<Spill> {
  require torn_at < after.hauls.size and after.hauls[torn_at].is_torn
  spec torn = after.hauls[torn_at]

  // Every dumped fish is reported once, and is found where the report says that it went.
  claim every one: Fish {
    result.sum(part => part.load.count_of(one)) == torn.load.count_of(one)
  }

  claim every part in result {
    every one in part.load { went_next_to(after, torn.net.height, one, part.onto) }
  }

  var falling = copy after.hauls[torn_at].load, parts = List<Spill>()
  for at in torn_at + 1..after.hauls.size {
    invariant every one: Fish {
      parts.sum(part => part.load.count_of(one)) + falling.count_of(one) == torn.load.count_of(one)
    }

    invariant every one in falling {
      torn.load.has(one) and every i in torn_at + 1..at { not after.hauls[i].net.can_stop(one) }
    }

    invariant every part in parts {
      every one in part.load { went_next_to(after, torn.net.height, one, part.onto) }
    }

    below = after.hauls[at].net
    parts.push(Spill { load: falling.filter(one => below.can_stop(one)), onto: below })
    falling.retain(one => not below.can_stop(one))
  }

  parts.push(Spill { load: falling, onto: none })
  parts.filter(part => not part.load.is_empty())
}

fn describe_spill(spill: Spill) -> Text {
  place = match spill.onto {
    some(net) => "into {net.owner}'s net {net.number}"
    none => "to the ground"
  }

  "-> {place}: {describe_load(spill.load)}"
}

// As in "21 kg (1 tuna, 3 herring)".
fn describe_load(load: [Fish]) -> Text {
  if load.is_empty() { return "nothing" }
  var counts = List<Text>()
  for species in Species.all {
    count = load.count(one => one.species == species)
    if count > 0 { counts.push(count.with_noun(species.name, species.plural)) }
  }

  "{fish.weight(load)} kg ({counts.join(", ")})"
}

fn standings(after: Aftermath, players: [Name]) -> List<Text> {
  scores = ranking(after, players).map(player => "{player} {after.score(player)} kg")
  verdict = match winners(after, players) {
    [] => "Nobody caught a thing. The gulls win."
    [winner] => "{winner} wins!"
    several => "{several.join(" and ")} share the win!"
  }

  ["The catch: {scores.join(", ")}.", verdict]
}

// Every player, from the heaviest catch down.
fn ranking(after: Aftermath, players: [Name]) -> List<Name> {
  claim is_permutation(result, players)
  claim every i in 1..result.size { after.score(result[i - 1]) >= after.score(result[i]) }

  players.sorted_by(player => -after.score(player))
}

// Those with the heaviest catch, unless that's nothing.
fn winners(after: Aftermath, players: [Name]) -> List<Name> {
  claim every name: Name {
    result.has(name)
      == (players.has(name)
        and after.score(name) > 0
        and not any rival in players { after.score(rival) > after.score(name) })
  }

  // Nobody wins without a fish in an intact net of their own.
  claim every winner in result {
    any haul in after.hauls {
      haul.net.owner == winner and not haul.is_torn and not haul.load.is_empty()
    }
  }

  players.filter(player => {
    score = after.score(player)
    score > 0 and players.all(rival => after.score(rival) <= score)
  })
}
