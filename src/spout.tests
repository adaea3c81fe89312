import ./samples { square }

test "a spout drops all of its fish within reach of its eye" (seed: Int) {
  var rng = random.new(seed)
  Spout { eye, shower } = brew(edit rng)
  expect (shower.size, fish.weight(shower)) == (60, 190)
  for one in shower {
    expect (one.square.column - eye.column).abs() <= 2 and (one.square.row - eye.row).abs() <= 2
  }
}

test "a spout can burst over any square from C3 to H8" {
  var rng = random.new(1), eyes = Set<Text>()
  for _ in 0..500 { eyes.add(brew(edit rng).eye.name()) }
  expect eyes.size == 36 and eyes.has("C3") and eyes.has("H8")
}

test "each clue lists the eye among 3 to 12 squares, and has its own bearing" (seed: Int) {
  var rng = random.new(seed)
  eye = brew(edit rng).eye
  clues = deal_clues(eye, 4, edit rng)
  expect Set.of(clues.map(clue => clue.bearing)).size == 4
  for clue in clues {
    expect clue.suspects().has(eye) and 3 <= clue.suspects().size <= 12
  }
}

test "a clue at a corner leans inward" {
  var rng = random.new(each(0..4))
  clue = draw_clue(square("C8"), :falling_slant, edit rng)
  expect clue.suspects().map(suspect => suspect.name()) == ["C7", "C8", "D8"]
}
