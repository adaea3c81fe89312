// Short ways for tests to write squares, nets and fish.
import ./fish { Fish, Species }
import ./grid { Area, Square }
import ./names { Name }
import ./nets { Height, Mesh, Net, Rigging }
import ./roofs { Roofs }

pub fn square(name: Str) -> Square { grid.parse_square(name) else panic("not a square") }

// `corners` is written as in "A1-B3".
pub fn net(number: Int, owner: Name, corners: Str, mesh: Mesh, height: Height) -> Net {
  (from, to) = corners.cut('-')
  area = Area.between(square(from), square(to else panic("no second corner")))
  Net { number, owner, area, height, mesh }
}

pub fn rigging(all_nets: [Net]) -> Rigging {
  var strung = Rigging.new()
  for one in all_nets {
    strung.string(one) catch _ { panic("the sample nets tangle") }
  }

  strung
}

pub fn shoal(count: Size, species: Species, over: Str) -> List<Fish> {
  List.filled(count, Fish { species, square: square(over) })
}

// The poles are 1 high in row 1, 2 in row 2, and so on up to 6 in row 6 and beyond.
pub fn terraces() -> Roofs {
  Roofs { poles: grid.all_squares().map(one => min(one.row + 1, 6)) }
}
