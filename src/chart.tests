import ./samples { net, rigging, shoal, terraces }

fn two_nets() -> Rigging {
  rigging([net(1, "ann", "C3-E4", :small, 2), net(2, "bob", "D4-G7", :wide, 4)])
}

test "the map shows the poles, the player's clue and the nets from the top down" {
  clue = Clue { bearing: :north_south, first_line: 3 }
  expect before_the_storm(terraces(), two_nets(), clue) == """
        Pole heights (? fits your clue)        Highest net
        A  B  C  D  E  F  G  H  I  J           A  B  C  D  E  F  G  H  I  J
     1  1  1  1  1  1  1  1  1  1  1        1  .  .  .  .  .  .  .  .  .  .
     2  2  2  2  2  2  2  2  2  2  2        2  .  .  .  .  .  .  .  .  .  .
     3  3  3  3 ?3 ?3  3  3  3  3  3        3  .  .  1  1  1  .  .  .  .  .
     4  4  4  4 ?4 ?4  4  4  4  4  4        4  .  .  1  2  2  2  2  .  .  .
     5  5  5  5 ?5 ?5  5  5  5  5  5        5  .  .  .  2  2  2  2  .  .  .
     6  6  6  6 ?6 ?6  6  6  6  6  6        6  .  .  .  2  2  2  2  .  .  .
     7  6  6  6 ?6 ?6  6  6  6  6  6        7  .  .  .  2  2  2  2  .  .  .
     8  6  6  6 ?6 ?6  6  6  6  6  6        8  .  .  .  .  .  .  .  .  .  .
     9  6  6  6  6  6  6  6  6  6  6        9  .  .  .  .  .  .  .  .  .  .
    10  6  6  6  6  6  6  6  6  6  6       10  .  .  .  .  .  .  .  .  .  .
      net 2 (bob, wide, D4-G7, height 4)
      net 1 (ann, small, C3-E4, height 2)
    """
}

expect not before_the_storm(terraces(), two_nets(), none).contains("?")

test "after the storm, the map shows the weight that fell on each square" {
  shower = shoal(1, :tuna, "C3") + shoal(2, :herring, "C3") + shoal(1, :sprat, "J3")
  expect after_the_storm(shower, two_nets()).lines()[4]
    == " 3  .  . 19  .  .  .  .  .  .  1        3  .  .  1  1  1  .  .  .  .  ."
}
