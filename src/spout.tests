import ./samples { square }

test "a spout drops all of its fish within reach of its eye" (seed: Int) {
  var rng = random.new(seed)
  Spout { eye, shower } = brew(edit rng)
  expect (shower.size, fish.weight(shower)) == (60, 190)
  for one in shower {
    expect (one.square.column - eye.column).abs() <= 2 and (one.square.row - eye.row).abs() <= 2
  }
}

test "a spout is as likely to burst over one square from C3 to H8 as another" {
  var rng = random.new(1), bursts = Map<Text, Int>()
  for _ in 0..3600 { bursts.increment(brew(edit rng).eye.name()) }
  expect bursts.size == 36 and bursts.has("C3") and bursts.has("H8")
  expect bursts.all((_, count) => 65 < count < 135)
}

test "each clue lists the eye among 3 to 12 squares, and has its own bearing" (seed: Int) {
  var rng = random.new(seed)
  eye = brew(edit rng).eye
  clues = deal_clues(eye, 4, edit rng)
  expect Set.of(clues.map(clue => clue.bearing)).size == 4
  for clue in clues {
    expect clue.suspects().has(eye) and 3 <= clue.suspects().size <= 12
  }
}

test "a clue at a corner leans inward" {
  var rng = random.new(each(0..4))
  clue = draw_clue(square("C8"), :falling_slant, edit rng)
  expect clue.suspects().map(suspect => suspect.name()) == ["C7", "C8", "D8"]
}

// Each gust is -1, 0 or 1, so two of them add up to 0 in three ways of nine, and to 2 in only one.
test "fish fall thickest over the eye, and thin out evenly on every side" {
  var rng = random.new(1), landings = Map<(Int, Int), Int>()
  for _ in 0..405 {
    Spout { eye, shower } = brew(edit rng)
    for one in shower {
      landings.increment((one.square.column - eye.column, one.square.row - eye.row))
    }
  }

  expect landings.size == 25
  for (east, south), count in landings {
    expected = 405 * 60 * (3 - east.abs()) * (3 - south.abs()) / 81
    expect (count - expected).abs() < expected / 5
  }
}

// If a track always leaned the same way, a player who knew that could rule out half of it.
test "any square that a clue lists can turn out to be the eye" {
  bearing = each(Bearing.all)
  var rng = random.new(1), eyes_behind = Map<Int, Set<Text>>()
  for square in grid.all_squares() {
    eye = Eye.of(square) else continue
    for _ in 0..20 {
      clue = draw_clue(eye, bearing, edit rng)
      eyes_behind.get_or_insert(clue.first_line, Set()).add(eye.name())
    }
  }

  for first_line, eyes in eyes_behind {
    expect eyes == Set.of(Clue { bearing, first_line }.suspects().map(suspect => suspect.name()))
    expect 3 <= eyes.size <= 12
  }
}

test "any seat can get any bearing, but only a third and a fourth player bring the diagonals" {
  count = each(1..=4)
  var rng = random.new(1), dealt = Set<(Int, Bearing)>()
  for _ in 0..60 {
    for seat, clue in deal_clues(square("E5"), count, edit rng) { dealt.add((seat, clue.bearing)) }
  }

  expect dealt.size == count * count
  expect count > 2 or dealt.all(((_, bearing)) => bearing is :north_south | :west_east)
}

test "a track runs the way that its omen says" {
  (direction, from, to) = each(
    ("from north to south", "E3", "E8"),
    ("from west to east", "C5", "H5"),
    ("from north-west to south-east", "C3", "H8"),
    ("from south-west to north-east", "C8", "H3"),
  )
  bearing = Bearing.all.first_where(one => one.omen.ends_with(direction)) else panic("no such omen")
  var rng = random.new(1)
  expect draw_clue(square(from), bearing, edit rng).allows(square(to))
}

test "a square on a track's outermost line is twice as likely as one farther in" {
  eyes = Clue { bearing: :falling_slant, first_line: -5 }.eyes_by_odds()
  expect eyes.map(eye => eye.name()) == ["C7", "C8", "C8", "D8"]

  inner = Clue { bearing: :west_east, first_line: 3 }
  expect inner.eyes_by_odds().map(eye => eye.name()) == inner.suspects().map(one => one.name())
}
