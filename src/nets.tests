import ./samples { net, rigging, shoal }

test "a wide net stops only big fish, and a small one stops them all" {
  species = each(fish.Species.all)
  falling = shoal(1, species, "B2")[0]
  expect net(1, "ann", "A1-B2", :wide, 1).can_stop(falling) == (species is :tuna | :cod)
  expect net(1, "ann", "A1-B2", :small, 1).can_stop(falling)
  expect not net(1, "ann", "A1-C1", :small, 1).can_stop(falling)
}

test "nets may cross at different heights, or lie side by side at the same one" {
  strung = rigging([
    net(1, "ann", "A1-B2", :wide, 2),
    net(2, "bob", "A1-B2", :wide, 5),
    net(3, "ann", "C1-D2", :wide, 2),
    net(4, "bob", "A1-D2", :wide, 3),
  ])
  expect strung.nets.map(one => one.number) == [2, 4, 1, 3]
}

test "a net that shares even one square at the same height is refused" {
  first = net(1, "ann", "B1-B3", :wide, 2)
  var strung = rigging([first])
  expect strung.string(net(2, "bob", each("A2-C2", "B3-D5"), :small, 2)) fails Tangled {
    other: first,
  }

  expect strung.nets == [first]
}
