import ./game { Game }
import ./samples { square }

fn deal(players: [Name], seed: Int) -> Game {
  var rng = random.new(seed)
  Game.new(players, roofs.raise(edit rng), rng.next())
}

fn knowledge_of(playing: Game, name: Name) -> Knowledge {
  clue = playing.clue_for(name) else panic("not a player")
  Knowledge { name, roofs: playing.roofs, rigging: playing.rigging, clue }
}

// A player with no level only passes. The test fails if a net is refused.
fn take_turn(edit playing: Game, level: Level?, seed: Int) {
  name = playing.player_to_move() else panic("the game is over")
  if level is some(skill) and choose(skill, knowledge_of(playing, name), seed) is some(plan) {
    _ = playing.string(name, plan)
  } else {
    playing.pass(name)
  }
}

// Asks the game itself for every net that anyone could type.
fn accepted_placements(playing: Game, name: Name) -> Set<Placement> {
  var accepted = Set<Placement>(), trial = copy playing
  squares = grid.all_squares()
  for i, from in squares {
    for to in squares[i..] {
      for mesh in Mesh.all {
        for height in 1..=nets.max_height {
          net = trial.string(name, Plan { from, to, mesh, height }) catch _ { continue }
          accepted.add(Placement { area: net.area, mesh: net.mesh, height: net.height })
          trial = playing
        }
      }
    }
  }

  accepted
}

test "a computer considers just the nets that the game would accept, each once" {
  turns = each(0, 4, 8)
  var playing = deal(["ann", "bob", "cy", "di"], turns)
  for seed in 0..turns { take_turn(edit playing, :easy, seed) }
  legal = legal_placements(playing.roofs, playing.rigging)
  expect Set.of(legal) == accepted_placements(playing, "ann") and Set.of(legal).size == legal.size
}

test "an easy computer's nets are legal, and each covers a square of its clue" (seed: u32) {
  var playing = deal(["ann", "bob", "cy", "di"], seed)
  for turn in 0..12 { take_turn(edit playing, :easy, seed + turn) }
  expect playing.rigging.nets.size == 12
  for net in playing.rigging.nets {
    expect knowledge_of(playing, net.owner).clue.suspects().any(one => net.area.covers(one))
  }
}

test "an easy computer's choices vary" {
  known = knowledge_of(deal(["gull"], 1), "gull")
  plans = List.filled_by(100, seed => choose(:easy, known, seed) else panic("passed"))
  expect Set.of(plans).size > 90
  expect Set.of(plans.map(plan => plan.mesh)).size == 2
  expect Set.of(plans.map(plan => plan.height)).size >= 3
}

// Every pole is 1 high, so no net can hang over another. The clue lists C3 to D8.
fn crowded(taken: [Str]) -> Knowledge {
  Knowledge {
    name: "gull",
    roofs: Roofs { poles: List.filled(100, 1) },
    rigging: samples.rigging(taken.map(corners => samples.net(1, "ann", corners, :wide, 1))),
    clue: Clue { bearing: :north_south, first_line: 2 },
  }
}

test "an easy computer finds the last net over its clue, and passes if there's none" (seed: Int) {
  expect choose(:easy, crowded(["C3-D8"]), seed) is none

  plan = choose(:easy, crowded(["C3-D7", "B8-C8", "D9-E9", "F8-G8"]), seed) else panic("passed")
  expect (plan.from, plan.to) == (square("D8"), square("E8"))
}

test "a hard computer's nets are legal" (seed: u32) {
  var playing = deal(["ann", "bob", "cy", "di"], seed)
  for turn in 0..12 {
    take_turn(edit playing, if turn % 4 == 3 { :hard } else { :easy }, turn)
  }

  expect playing.rigging.nets.size == 12
}

// Gull is hard, tern is easy, and ann only passes. Returns gull's catch and tern's.
fn catches(players: [Name], seed: Int) -> (Int, Int) {
  var rng = random.new(seed), order = copy players
  rng.shuffle(edit order)
  var playing = deal(order, rng.below(1 << 60))
  while playing.player_to_move() is some(name) {
    level: Level? = match name {
      "gull" => :hard
      "tern" => :easy
      else => none
    }

    take_turn(edit playing, level, rng.below(1 << 60))
  }

  (_, after) = playing.burst() else panic("the game is over")
  (after.score("gull"), after.score("tern"))
}

// This plays 100 games of each kind. test/run.stet plays 1,000 of each against the built server.
test "a hard computer averages 65 kg, and beats an easy one three times in four" {
  alone = List.filled_by(100, seed => catches(["ann", "gull"], seed).0)
  expect alone.sum() >= 65 * 100

  contests = List.filled_by(100, seed => catches(["ann", "gull", "tern"], seed))
  expect contests.count(((hard, easy)) => hard > easy) >= 75
}
