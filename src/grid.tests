expect parse_square("a1") == Square { column: 0, row: 0 }
expect parse_square("C10") == Square { column: 2, row: 9 }

test "a word that names no square is refused" {
  expect parse_square(each("", "a", "1", "a0", "a11", "k1", "a+1", "1a", "é1")) is none
}

test "an area covers its corners, and as many squares as it says" (a: Square, b: Square) {
  area = Area.between(a, b)
  expect area == Area.between(b, a)
  expect area.covers(a) and area.covers(b)
  expect area.square_count() == all_squares().count(square => area.covers(square))
}

expect Area.between(Square { column: 5, row: 2 }, Square { column: 2, row: 9 }).name() == "C3-F10"
