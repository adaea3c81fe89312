import ./fish { Species }
import ./grid { Area, Square }
import ./nets { Mesh }
import ./samples { net, rigging, shoal }

test "with no nets, every fish lands on the ground" {
  shower = shoal(2, :cod, "A1")
  expect fall(shower, rigging([])) == Aftermath { shower, hauls: [], ground: shower }
}

test "the high net catches first, and small fish slip through to the one below" {
  strung = rigging([net(1, "ann", "A1-B2", :small, 1), net(2, "bob", "A1-B2", :wide, 2)])
  after = fall(shoal(2, :cod, "A1") + shoal(3, :herring, "B2") + shoal(1, :tuna, "C3"), strung)
  expect (after.score("bob"), after.score("ann")) == (10, 6)
  expect after.ground == shoal(1, :tuna, "C3")
}

test "a net holds exactly its strength, and one more sprat tears it" {
  strung = rigging([net(1, "ann", "A1-B2", :small, 1)])
  full_load = shoal(Mesh.small.strength, :sprat, "A1")
  expect fall(full_load, strung).score("ann") == Mesh.small.strength

  overloaded = fall(full_load + shoal(1, :sprat, "A1"), strung)
  expect overloaded.score("ann") == 0
  expect overloaded.ground.size == full_load.size + 1
}

test "one tear sets off the next, and the lowest net keeps what falls its way" {
  strung = rigging([
    net(1, "ann", "A1-C1", :wide, 3),
    net(2, "bob", "A1-B1", :small, 2),
    net(3, "cy", "B1-C1", :wide, 1),
  ])
  after = fall(shoal(4, :tuna, "A1") + shoal(2, :cod, "B1") + shoal(1, :cod, "C1"), strung)
  expect after.hauls.map(haul => (fish.weight(haul.load), haul.is_torn))
    == [(75, true), (70, true), (15, false)]
  expect after.ground == shoal(4, :tuna, "A1")
}

// Three squares and three heights, so that generated nets and fish often meet.
type Few = Int where 0 <= it <= 2
data Plan { from: Few, to: Few, height: Few, mesh: Mesh }

fn in_first_row(column: Few) -> Square { Square { column, row: 0 } }

// The model drops the fish afresh, cuts the highest overloaded net, and repeats until none is.
fn model_stop(intact: [Net], one: Fish) -> Int? {
  beneath = intact.filter(each => each.area.left <= one.square.column <= each.area.right)
  fine_enough = beneath.filter(each => each.mesh is :small or one.species is :tuna | :cod)
  fine_enough.max_by(each => each.height)?.number
}

fn model_intact(all_nets: [Net], shower: [Fish]) -> List<Net> {
  var intact = copy all_nets
  loop {
    overloaded = intact.filter(each => {
      load = shower.filter(one => model_stop(intact, one) == each.number)
      load.sum(one => Int(one.species.kilograms)) > each.mesh.strength
    })

    highest = overloaded.max_by(each => each.height) else return intact
    intact.retain(each => each.number != highest.number)
  }
}

test "agrees with cutting one net at a time" (plans: List<Plan>, drops: List<(Species, Few, Few)>) {
  var strung = Rigging.new()
  for number, plan in plans {
    area = Area.between(in_first_row(plan.from), in_first_row(plan.to))
    strung.string(Net {
      number,
      owner: "ann",
      area,
      height: plan.height + 1,
      mesh: plan.mesh,
    }) catch _ {}
  }

  shower = drops.flat_map(((species, column, extra)) => {
    List.filled(1 + extra, Fish { species, square: in_first_row(column) })
  })

  after = fall(shower, strung)
  intact = model_intact(strung.nets, shower)
  expect after.ground == shower.filter(one => model_stop(intact, one) is none)
  for haul in after.hauls {
    expect haul.is_torn == not intact.has(haul.net)
    if not haul.is_torn {
      expect haul.load == shower.filter(one => model_stop(intact, one) == haul.net.number)
    }
  }
}
