// The waterspout: where it bursts, what it drops, and the clues to where that will be.
import random
import ./fish { Fish, Species }
import ./grid { Square }

// A fish lands at most this many columns and rows from the eye.
pub const reach = 2

// The square that the spout bursts over. It's far enough in for every fish to land in the village.
pub type Eye = Square where can_burst_over(it)

fn can_burst_over(square: Square) -> Bool {
  reach <= square.column < grid.side - reach and reach <= square.row < grid.side - reach
}

pub type Spout { pub readonly eye: Eye, pub readonly shower: List<Fish> }
  // Its fish fall around its own eye, so a true clue to the eye is a true clue to the fish.
  claim every one in @shower {
    (one.square.column - @eye.column).abs() <= 2 and (one.square.row - @eye.row).abs() <= 2
  }

pub fn brew(edit rng: random.Rng) -> Spout {
  farthest = grid.side - reach - 1
  eye: Eye = Square { column: rng.between(reach, farthest), row: rng.between(reach, farthest) }
  brew_over(eye, edit rng)
}

pub fn brew_over(eye: Eye, edit rng: random.Rng) -> Spout {
  var shower = List<Fish>()
  for species in Species.all {
    for _ in 0..species.per_spout {
      square = Square { column: eye.column + drift(edit rng), row: eye.row + drift(edit rng) }
      shower.push(Fish { species, square })
    }
  }

  Spout { eye, shower }
}

// The sum of two gusts, so that fish fall thickest near the eye.
fn drift(edit rng: random.Rng) -> Int { rng.between(-1, 1) + rng.between(-1, 1) }

// Each bearing cuts the village into numbered parallel lines.
pub table Bearing | omen: Str {
  north_south     | "the gulls are fleeing a track from north to south"
  west_east       | "the weathervanes point along a track from west to east"
  falling_slant   | "the cats are hiding along a track from north-west to south-east"
  rising_slant    | "the washing is damp along a track from south-west to north-east"
}

fn Bearing.line_of(self, square: Square) -> Int {
  match self {
    :north_south => square.column
    :west_east => square.row
    :falling_slant => square.column - square.row
    :rising_slant => square.column + square.row
  }
}

// The eye is on this line of the bearing, or on the next.
pub data Clue { bearing: Bearing, first_line: Int }

pub fn Clue.allows(self, square: Square) -> Bool {
  can_burst_over(square) and @bearing.line_of(square) - 1 <= @first_line <= @bearing.line_of(square)
}

pub fn Clue.suspects(self) -> List<Square> {
  claim every square: Square { result.has(square) == @allows(square) }

  grid.all_squares().filter(square => @allows(square))
}

// The squares that fit, with any on the outermost line listed twice. Those can only give this clue,
// while a square farther in gives it half of the time.
pub fn Clue.eyes_by_odds(self) -> List<Eye> {
  var eyes = List<Eye>()
  for square in @suspects() {
    line = @bearing.line_of(square)
    is_outermost = not can_burst_on(@bearing, line - 1) or not can_burst_on(@bearing, line + 1)
    eyes.grow_by(if is_outermost { 2 } else { 1 }, square)
  }

  eyes
}

// Each clue has a different bearing, so watching the other players tells you something new.
pub fn deal_clues(eye: Eye, count: Size, edit rng: random.Rng) -> List<Clue> {
  require count <= Bearing.all.size
  claim result.size == count
  claim every clue in result { clue.allows(eye) }

  var bearings = copy Bearing.all[..count], clues = List<Clue>()
  rng.shuffle(edit bearings)
  for bearing in bearings { clues.push(draw_clue(eye, bearing, edit rng)) }
  clues
}

fn draw_clue(eye: Eye, bearing: Bearing, edit rng: random.Rng) -> Clue {
  claim result.allows(eye)

  // At the edge of where the spout can burst, a track that leaned outward would give away too much.
  line = bearing.line_of(eye)
  leans_back = if not can_burst_on(bearing, line + 1) {
    true
  } else {
    can_burst_on(bearing, line - 1) and rng.below(2) == 0
  }

  Clue { bearing, first_line: if leans_back { line - 1 } else { line } }
}

fn can_burst_on(bearing: Bearing, line: Int) -> Bool {
  grid.all_squares().any(square => can_burst_over(square) and bearing.line_of(square) == line)
}
