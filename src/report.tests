import random
import ./grid { Area, Square }
import ./nets { Mesh, Rigging }
import ./samples { net, rigging, shoal }
import ./spout

test "the story follows a collapse through two nets to the one that holds" {
  strung = rigging([
    net(1, "ann", "A1-C1", :wide, 3),
    net(2, "bob", "A1-B1", :small, 2),
    net(3, "cy", "B1-C1", :wide, 1),
    net(4, "ann", "H8-J8", :small, 1),
  ])
  shower = shoal(4, :tuna, "A1") + shoal(2, :cod, "B1") + shoal(1, :cod, "C1")
  expect story(rain.fall(shower + shoal(2, :sprat, "B1"), strung), ["ann", "bob", "cy"]) == """
    net 1 (ann, wide, A1-C1, height 3) takes 75 kg (4 tuna, 3 cod).
      Through the mesh: 2 kg (2 sprats).
      It TEARS, since it can bear only 45 kg!
      -> into bob's net 2: 70 kg (4 tuna, 2 cod)
      -> into cy's net 3: 5 kg (1 cod)
    net 2 (bob, small, A1-B1, height 2) takes 72 kg (4 tuna, 2 cod, 2 sprats).
      It TEARS, since it can bear only 60 kg!
      -> into cy's net 3: 10 kg (2 cod)
      -> to the ground: 62 kg (4 tuna, 2 sprats)
    net 3 (cy, wide, B1-C1, height 1) takes 15 kg (3 cod).
      Through the mesh: 2 kg (2 sprats).
      It holds for cy.
    net 4 (ann, small, H8-J8, height 1) takes nothing.
    On the ground: 62 kg (4 tuna, 2 sprats).
    The catch: cy 15 kg, ann 0 kg, bob 0 kg.
    cy wins!
    """
}

test "only fish that got as far as a net slip through it" {
  strung = rigging([
    net(1, "ann", "A1-A2", :small, 3),
    net(2, "bob", "A1-C1", :wide, 2),
    net(3, "cy", "B1-B2", :small, 1),
  ])
  shower = shoal(1, :sprat, "A1") + shoal(2, :herring, "B1") + shoal(3, :sprat, "B2")
  expect slipped_through(rain.fall(shower, strung), 1) == shoal(2, :herring, "B1")
}

test "equal catches share the win, unless they're empty" {
  strung = rigging([net(1, "ann", "A1-B1", :small, 1), net(2, "bob", "A2-B2", :small, 1)])
  tied = rain.fall(shoal(1, :cod, "A1") + shoal(5, :sprat, "A2"), strung)
  expect story(tied, ["ann", "bob", "cy"]).ends_with("\nann and bob share the win!")
  expect story(rain.fall([], strung), ["ann", "bob"]).ends_with("The gulls win.")
}

// The nets are piled near the eye, so that many of them tear.
fn pile_of_nets(eye: Square, edit rng: random.Rng) -> Rigging {
  var strung = Rigging.new()
  for number in 1..=12 {
    corners = List.filled_by(2, _ => Square {
      column: eye.column + rng.between(-2, 2),
      row: eye.row + rng.between(-2, 2),
    })

    area = Area.between(corners[0], corners[1])
    mesh = Mesh.all[rng.below(2)]
    strung.string(Net { number, owner: "ann", area, height: rng.between(1, 6), mesh }) catch _ {}
  }

  strung
}

test "every dumped fish is reported once, and is found where the report says it went" (seed: Int) {
  var rng = random.new(seed)
  brewed = spout.brew(edit rng)
  after = rain.fall(brewed.shower, pile_of_nets(brewed.eye, edit rng))
  for at, haul in after.hauls {
    if not haul.is_torn { continue }
    parts = spills(after, at)
    expect parts.sum(part => part.load.size) == haul.load.size
    for part in parts {
      for one in part.load {
        reached =
          after.hauls.filter(other => other.net.height < haul.net.height and other.load.has(one))
        expect part.onto == reached.max_by(other => other.net.height)?.net
        expect part.onto is not none or after.ground.has(one)
      }
    }
  }
}
