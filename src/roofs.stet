// The poles on the rooftops, which nets are tied to.
import random
import ./grid { Square }
import ./nets { Height }

// How many poles there are of each height. Tall ones are rare, so a high net seldom fits just
// where its owner would like.
const pole_counts: List<(Height, Size)> = [(1, 14), (2, 24), (3, 26), (4, 20), (5, 11), (6, 5)]

// The poles are listed row by row.
pub data Roofs { poles: List<Height> } where poles.size == grid.side * grid.side

pub fn raise(edit rng: random.Rng) -> Roofs {
  var poles = pole_counts.flat_map(((height, count)) => List.filled(count, height))
  rng.shuffle(edit poles)
  Roofs { poles }
}

pub fn Roofs.pole(self, square: Square) -> Height {
  claim every i, listed in grid.all_squares() {
    if listed == square { result == @poles[i] }
  }

  @poles[square.row * grid.side + square.column]
}
