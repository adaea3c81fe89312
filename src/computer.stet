// How a computer villager chooses its move. It's never given the game, only what a player sees.
import random
import ./forecast
import ./game { Plan }
import ./grid { Area, Square }
import ./names { Name }
import ./nets { Height, Mesh, Rigging }
import ./roofs { Roofs }
import ./spout { Clue }

pub type Level = easy | hard

// What a person in the computer's seat would be shown.
pub data Knowledge { name: Name, roofs: Roofs, rigging: Rigging, clue: Clue }

// Where and how a net hangs, whichever two of its corners it's tied by.
data Placement { area: Area, mesh: Mesh, height: Height }

spec fn Placement.fits(self, poles: Roofs, rigging: Rigging) -> Bool {
  (from, to) = higher_corners(poles, @area)
  2 <= @area.square_count() <= @mesh.max_squares
    and @height <= shorter_pole(poles, from, to)
    and rigging.has_room(@area, @height)
}

// Returns none for a pass.
pub fn choose(level: Level, known: Knowledge, seed: Int) -> Plan? {
  claim if result is some(plan) { plan.fits(known.roofs, known.rigging) }
  claim if level is :easy and result is some(plan) {
    any square: Square {
      known.clue.allows(square) and Area.between(plan.from, plan.to).covers(square)
    }
  }

  var rng = random.new(seed)
  legal = legal_placements(known.roofs, known.rigging)
  chosen = try match level {
    :easy => any_over_clue(legal, known.clue, edit rng)
    :hard => most_promising(legal, known, edit rng)
  }

  (from, to) = higher_corners(known.roofs, chosen.area)
  Plan { from, to, mesh: chosen.mesh, height: chosen.height }
}

fn any_over_clue(legal: [Placement], clue: Clue, edit rng: random.Rng) -> Placement? {
  suspects = clue.suspects()
  rng.choice(legal.filter(one => suspects.any(square => one.area.covers(square))))
}

// Of two that promise the same, the higher is harder for a rival to get above.
fn most_promising(legal: [Placement], known: Knowledge, edit rng: random.Rng) -> Placement? {
  outlook = forecast.make(known.name, known.clue, known.rigging, edit rng)
  legal.max_by(one => (outlook.gain(one.area, one.mesh, one.height), one.height))
}

// Each net that could go up now is listed once.
fn legal_placements(poles: Roofs, rigging: Rigging) -> List<Placement> {
  claim every one in result { one.fits(poles, rigging) }

  var legal = List<Placement>()
  for area in grid.all_areas() {
    (from, to) = higher_corners(poles, area)
    for mesh in Mesh.all {
      if not 2 <= area.square_count() <= mesh.max_squares { continue }
      for height in 1..shorter_pole(poles, from, to) + 1 {
        if rigging.has_room(area, height) { legal.push(Placement { area, mesh, height }) }
      }
    }
  }

  legal
}

// Of an area's two pairs of opposite corners, the one that a net can hang higher from.
fn higher_corners(poles: Roofs, area: Area) -> (Square, Square) {
  Area { left, right, top, bottom } = area
  falling = (Square { column: left, row: top }, Square { column: right, row: bottom })
  rising = (Square { column: left, row: bottom }, Square { column: right, row: top })
  is_rising_higher =
    shorter_pole(poles, rising.0, rising.1) > shorter_pole(poles, falling.0, falling.1)
  if is_rising_higher { rising } else { falling }
}

fn shorter_pole(poles: Roofs, from: Square, to: Square) -> Height {
  min(poles.pole(from), poles.pole(to))
}
