// The village is a square grid of rooftops, named from A1 in the north-west to J10.

pub const side = 10

pub type Coordinate = Int where 0 <= it < side
pub data Square { column: Coordinate, row: Coordinate }

// A rectangle of squares, which includes its edges.
pub data Area { left: Coordinate, right: Coordinate, top: Coordinate, bottom: Coordinate }
  where left <= right and top <= bottom

// Row by row, from the north.
pub fn all_squares() -> List<Square> {
  claim every square: Square { result[square.row * side + square.column] == square }

  List.filled_by(side * side, i => Square { column: i % side, row: i / side })
}

pub fn all_areas() -> List<Area> {
  var areas = List<Area>()
  for top in 0..side {
    for bottom in top..side {
      for left in 0..side {
        for right in left..side { areas.push(Area { left, right, top, bottom }) }
      }
    }
  }

  areas
}

pub fn column_name(column: Coordinate) -> Text { "{Char(u8(Int('A') + column))}" }

pub fn row_name(row: Coordinate) -> Text { "{row + 1}" }

pub fn Square.name(self) -> Text { column_name(@column) + row_name(@row) }

pub fn parse_square(word: Str) -> Square? {
  all_squares().first_where(square => square.name().equals_no_case_ascii(word))
}

spec fn lies_between(n: Int, one_end: Int, other_end: Int) -> Bool {
  one_end <= n <= other_end or other_end <= n <= one_end
}

// Any two opposite corners will do, in either order.
pub fn Area.between(a: Square, b: Square) -> Area {
  claim every square: Square {
    result.covers(square)
      == (lies_between(square.column, a.column, b.column)
        and lies_between(square.row, a.row, b.row))
  }

  Area {
    left: min(a.column, b.column),
    right: max(a.column, b.column),
    top: min(a.row, b.row),
    bottom: max(a.row, b.row),
  }
}

pub fn Area.name(self) -> Text {
  "{Square { column: @left, row: @top }.name()}-{Square { column: @right, row: @bottom }.name()}"
}

pub fn Area.square_count(self) -> Int { (@right - @left + 1) * (@bottom - @top + 1) }

pub fn Area.covers(self, square: Square) -> Bool {
  @left <= square.column <= @right and @top <= square.row <= @bottom
}

pub fn Area.overlaps(self, other: Area) -> Bool {
  claim result == any square: Square { @covers(square) and other.covers(square) }

  corner = Square { column: max(@left, other.left), row: max(@top, other.top) }
  @covers(corner) and other.covers(corner)
}
