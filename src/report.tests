import random
import ./grid { Area, Square }
import ./nets { Mesh, Rigging }
import ./samples { net, rigging, shoal }
import ./spout

test "the story follows a collapse through two nets to the one that holds" {
  strung = rigging([
    net(1, "ann", "A1-C1", :wide, 3),
    net(2, "bob", "A1-B1", :small, 2),
    net(3, "cy", "B1-C1", :wide, 1),
    net(4, "ann", "H8-J8", :small, 1),
  ])
  shower = shoal(4, :tuna, "A1") + shoal(2, :cod, "B1") + shoal(1, :cod, "C1")
  expect story(rain.fall(shower + shoal(2, :sprat, "B1"), strung), ["ann", "bob", "cy"]) == """
    net 1 (ann, wide, A1-C1, height 3) takes 75 kg (4 tuna, 3 cod).
      Through the mesh: 2 kg (2 sprats).
      It TEARS, since it can bear only 45 kg!
      -> into bob's net 2: 70 kg (4 tuna, 2 cod)
      -> into cy's net 3: 5 kg (1 cod)
    net 2 (bob, small, A1-B1, height 2) takes 72 kg (4 tuna, 2 cod, 2 sprats).
      It TEARS, since it can bear only 60 kg!
      -> into cy's net 3: 10 kg (2 cod)
      -> to the ground: 62 kg (4 tuna, 2 sprats)
    net 3 (cy, wide, B1-C1, height 1) takes 15 kg (3 cod).
      Through the mesh: 2 kg (2 sprats).
      It holds for cy.
    net 4 (ann, small, H8-J8, height 1) takes nothing.
    On the ground: 62 kg (4 tuna, 2 sprats).
    The catch: cy 15 kg, ann 0 kg, bob 0 kg.
    cy wins!
    """
}

test "only fish that got as far as a net slip through it" {
  strung = rigging([
    net(1, "ann", "A1-A2", :small, 3),
    net(2, "bob", "A1-C1", :wide, 2),
    net(3, "cy", "B1-B2", :small, 1),
  ])
  shower = shoal(1, :sprat, "A1") + shoal(2, :herring, "B1") + shoal(3, :sprat, "B2")
  expect slipped_through(rain.fall(shower, strung), 1) == shoal(2, :herring, "B1")
}

test "equal catches share the win, unless they're empty" {
  strung = rigging([net(1, "ann", "A1-B1", :small, 1), net(2, "bob", "A2-B2", :small, 1)])
  tied = rain.fall(shoal(1, :cod, "A1") + shoal(5, :sprat, "A2"), strung)
  expect story(tied, ["ann", "bob", "cy"]).ends_with("\nann and bob share the win!")
  expect story(rain.fall([], strung), ["ann", "bob"]).ends_with("The gulls win.")
}

const owners: List<Name> = ["ann", "bob", "cy"]

// The nets are piled near the eye, so that many of them tear.
fn pile_of_nets(eye: Square, edit rng: random.Rng) -> Rigging {
  var strung = Rigging.new()
  for number in 1..=12 {
    corners = List.filled_by(2, _ => Square {
      column: eye.column + rng.between(-2, 2),
      row: eye.row + rng.between(-2, 2),
    })

    area = Area.between(corners[0], corners[1])
    mesh = Mesh.all[rng.below(2)]
    owner = owners[rng.below(owners.size)]
    strung.string(Net { number, owner, area, height: rng.between(1, 6), mesh }) catch _ {}
  }

  strung
}

test "every dumped fish is reported once, and is found where the report says it went" (seed: Int) {
  var rng = random.new(seed)
  brewed = spout.brew(edit rng)
  after = rain.fall(brewed.shower, pile_of_nets(brewed.eye, edit rng))
  for at, haul in after.hauls {
    if not haul.is_torn { continue }
    parts = spills(after, at)
    expect parts.sum(part => part.load.size) == haul.load.size
    for part in parts {
      for one in part.load {
        reached =
          after.hauls.filter(other => other.net.height < haul.net.height and other.load.has(one))
        expect part.onto == reached.max_by(other => other.net.height)?.net
        expect part.onto is not none or after.ground.has(one)
      }
    }
  }
}

// The proofs end at the lists that the story is written from. This model checks its words. It
// lowers all of the fish a height at a time, and uses none of the game's code but a net's title.
data Tracked { fish: Fish, dumped_by: Int? = none }

fn model_kilograms(load: [Tracked]) -> Int {
  load.sum(one => match one.fish.species {
    :tuna => 15
    :cod => 5
    :herring => 2
    :sprat => 1
  })
}

fn model_load(load: [Tracked]) -> Text {
  kinds = [Species.tuna, :cod, :herring, :sprat].filter_map(species => {
    count = load.count(one => one.fish.species == species)
    if count == 0 { return none }
    some("{count} {species.name}{if species is :sprat and count > 1 { "s" } else { "" }}")
  })

  if load.is_empty() { "nothing" } else { "{model_kilograms(load)} kg ({kinds.join(", ")})" }
}

// Adds to each torn net's lines the part of this load that came from it.
fn note_arrivals(edit told: Map<Int, List<Text>>, load: [Tracked], place: Str) {
  for number, edit lines in told {
    part = load.filter(one => one.dumped_by == number)
    if not part.is_empty() { lines.push("  -> {place}: {model_load(part)}") }
  }
}

fn model_story(shower: [Fish], all_nets: [Net]) -> Text {
  var falling = shower.map(fish => Tracked { fish })
  var told = Map<Int, List<Text>>(), catches = Map.of(owners, owner => (owner, 0))
  for one_net in all_nets.sorted_by(each => (-each.height, each.number)) {
    Net { number, owner, area, mesh, .. } = one_net
    var load = List<Tracked>(), slipped = List<Tracked>(), missed = List<Tracked>()
    for one in falling {
      Square { column, row } = one.fish.square
      if not (area.left <= column <= area.right and area.top <= row <= area.bottom) {
        missed.push(one)
      } else if mesh is :wide and one.fish.species is :herring | :sprat {
        slipped.push(one)
      } else {
        load.push(one)
      }
    }

    note_arrivals(edit told, load, "into {owner}'s net {number}")
    falling = missed + slipped
    var lines: List<Text> = ["{chart.describe(one_net)} takes {model_load(load)}."]
    if not slipped.is_empty() { lines.push("  Through the mesh: {model_load(slipped)}.") }
    strength = if mesh is :wide { 45 } else { 60 }
    if model_kilograms(load) > strength {
      lines.push("  It TEARS, since it can bear only {strength} kg!")
      falling.append(load.map(one => Tracked { ..one, dumped_by: number }))
    } else if not load.is_empty() {
      lines.push("  It holds for {owner}.")
      catches.get_or_insert(owner, 0) += model_kilograms(load)
    }

    told[number] = lines
  }

  note_arrivals(edit told, falling, "to the ground")
  ranked = catches.entry_list().sorted_by(entry => -entry.value)
  best = ranked.filter(entry => entry.value == ranked[0].value).map(entry => entry.key)
  verdict = if ranked[0].value == 0 {
    "Nobody caught a thing. The gulls win."
  } else {
    best.join(" and ") + if best.size == 1 { " wins!" } else { " share the win!" }
  }

  ending: List<Text> = [
    "On the ground: {model_load(falling)}.",
    "The catch: {ranked.map(entry => "{entry.key} {entry.value} kg").join(", ")}.",
    verdict,
  ]
  (told.values().flat_map(lines => lines) + ending).join("\n")
}

test "the story is word for word what a plain model tells" (seed: Int) {
  var rng = random.new(seed)
  brewed = spout.brew(edit rng)
  strung = pile_of_nets(brewed.eye, edit rng)
  expect story(rain.fall(brewed.shower, strung), owners) == model_story(brewed.shower, strung.nets)
}
