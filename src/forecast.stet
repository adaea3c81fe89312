// What a new net would add to a player's catch, judged by imagining storms that fit their clue.
import random
import ./fish { Fish }
import ./grid { Area }
import ./names { Name }
import ./nets { Height, Mesh, Rigging }
import ./rain { Aftermath }
import ./spout { Clue }

const storm_count = 128
const corners_per_side = grid.side + 1

// Kilograms in each of the storms. A whole shower weighs less than 256.
type Weights = [u8; storm_count]

// For each corner of the grid, row by row, the weight that lies north-west of it. Any area's weight
// then takes four lookups.
data Totals { corners: List<Weights> }

// The fish that fall as far as one height, and that one mesh can stop. `spare` leaves out those
// that the player's lower nets would hold anyway.
data Layer { reaching: Totals, spare: Totals }

pub type Forecast { layers: List<List<Layer>> }  // by mesh, and then from the lowest height up

pub fn make(player: Name, clue: Clue, rigging: Rigging, edit rng: random.Rng) -> Forecast {
  storms = imagine_storms(clue, rigging, edit rng)
  Forecast { layers: Mesh.all.map(mesh => layers_for(player, mesh, storms)) }
}

// The storms are shared out evenly among the eyes, which is steadier than drawing each at random.
fn imagine_storms(clue: Clue, rigging: Rigging, edit rng: random.Rng) -> List<Aftermath> {
  eyes = clue.eyes_by_odds()
  List.filled_by(storm_count, i => {
    eye = eyes[i * eyes.size / storm_count]
    rain.fall(spout.brew_over(eye, edit rng).shower, rigging)
  })
}

// The kilograms that the net would add, summed over the storms. It adds none when it tears.
// That it might also save a lower net from tearing isn't counted.
pub simd fn Forecast.gain(self, area: Area, mesh: Mesh, height: Height) -> Int {
  layer = @layers[Int(mesh)][height - 1]
  (load, spare) = (layer.reaching.within(area), layer.spare.within(area))
  strength = u8(mesh.strength)
  var total: u16 = 0
  for i in 0..storm_count {
    total += u16(if load[i] <= strength { spare[i] } else { 0 })
  }

  total
}

// Each height gets what the one below it does, and what the intact nets at its own height hold.
fn layers_for(player: Name, mesh: Mesh, storms: [Aftermath]) -> List<Layer> {
  var reaching = List.filled(grid.side * grid.side, [u8(0); storm_count])
  for i, storm in storms { add_fish(edit reaching, i, storm.ground, mesh) }

  var spare = copy reaching, layers = List<Layer>()
  for height in 1..=nets.max_height {
    for i, storm in storms {
      for haul in storm.hauls {
        if haul.net.height != height or haul.is_torn { continue }
        add_fish(edit reaching, i, haul.load, mesh)
        if haul.net.owner != player { add_fish(edit spare, i, haul.load, mesh) }
      }
    }

    layers.push(Layer { reaching: Totals.new(reaching), spare: Totals.new(spare) })
  }

  layers
}

// `squares` is listed row by row.
fn add_fish(edit squares: [Weights], storm: Size, load: [Fish], mesh: Mesh) {
  for one in load {
    if one.species.kilograms < mesh.lightest_stopped { continue }
    squares[one.square.row * grid.side + one.square.column][storm] += one.species.kilograms
  }
}

fn corner(column: Int, row: Int) -> Int { row * corners_per_side + column }

// These sums may wrap on the way, but each result is the weight of part of one shower, so it fits.
simd fn Totals.new(squares: [Weights]) -> Totals {
  var corners = List.filled(corners_per_side * corners_per_side, [u8(0); storm_count])
  for row in 0..grid.side {
    var in_row = [u8(0); storm_count]
    for column in 0..grid.side {
      square = squares[row * grid.side + column]
      var total = corners[corner(column + 1, row)]
      for i in 0..storm_count {
        in_row[i] +%= square[i]
        total[i] +%= in_row[i]
      }

      corners[corner(column + 1, row + 1)] = total
    }
  }

  Totals { corners }
}

inline fn Totals.within(self, area: Area) -> Weights {
  (north_west, north_east) =
    (@corners[corner(area.left, area.top)], @corners[corner(area.right + 1, area.top)])
  (south_west, south_east) = (
    @corners[corner(area.left, area.bottom + 1)],
    @corners[corner(area.right + 1, area.bottom + 1)],
  )
  var weights = [u8(0); storm_count]
  for i in 0..storm_count {
    weights[i] = south_east[i] -% south_west[i] -% north_east[i] +% north_west[i]
  }

  weights
}
