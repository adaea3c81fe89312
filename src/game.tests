import ./samples { square, terraces }

fn new_game(players: [Name]) -> Game { Game.new(players, terraces(), 7) }

fn plan(from: Str, to: Str, mesh: Mesh, height: Height? = none) -> Plan {
  Plan { from: square(from), to: square(to), mesh, height }
}

// Passes every turn that's left, and returns whose they were.
fn pass_to_the_end(edit game: Game) -> List<Name> {
  var movers = List<Name>()
  while game.player_to_move() is some(name) {
    expect game.burst() is none
    game.pass(name)
    movers.push(name)
  }

  movers
}

test "players take three turns each, and then the spout bursts" {
  var game = new_game(["ann", "bob"])
  expect pass_to_the_end(edit game) == ["ann", "bob", "ann", "bob", "ann", "bob"]
  expect game.burst() is not none
  expect game.pass("ann") fails :not_your_turn
}

test "nobody moves out of turn" {
  var game = new_game(["ann", "bob"])
  name: Name = each("bob", "stranger")
  expect game.pass(name) fails :not_your_turn
  expect game.string(name, plan("A1", "B1", :wide)) fails :not_your_turn
}

test "a net hangs from its shorter pole, or lower if that's asked for" {
  var game = new_game(["ann"])
  expect game.string("ann", plan("D7", "A3", :wide)) == samples.net(1, "ann", "A3-D7", :wide, 3)
  expect game.string("ann", plan("A5", "C6", :small, 2))
    == samples.net(2, "ann", "A5-C6", :small, 2)
}

test "a net that can't be strung doesn't cost the turn" {
  var game = new_game(["ann", "bob"])
  first = game.string("ann", plan("A3", "B4", :wide))
  expect game.string("bob", plan("C3", "C3", :small)) fails :one_rooftop
  expect game.string("bob", plan("A1", "G1", :small)) fails :too_large(:small, 7)
  expect game.string("bob", plan("A1", "G3", :wide)) fails :too_large(:wide, 21)
  expect game.string("bob", plan("E3", "E6", :wide, 4)) fails :too_high(3)
  expect game.string("bob", plan("B4", "C5", :wide, 3)) fails :tangled(first)
  expect game.player_to_move() == "bob"
}

test "a player who leaves keeps their nets, and loses their turns and their clue" {
  var game = new_game(["ann", "bob", "cy"])
  strung = game.string("ann", plan("A1", "B1", :wide))
  game.leave("ann")
  game.leave("bob")
  expect game.rigging.nets == [strung]
  expect game.clue_for("ann") is none and game.clue_for("cy") is not none
  expect pass_to_the_end(edit game) == ["cy", "cy", "cy"]
}

test "every village has poles of every height" (seed: Int) {
  var rng = random.new(seed)
  expect Set.of(roofs.raise(edit rng).poles).size == nets.max_height
}

test "a net hangs from the poles of its own two rooftops" {
  by_column = Roofs { poles: grid.all_squares().map(one => min(one.column + 1, 6)) }
  var game = Game.new(["ann"], by_column, 7)
  expect game.string("ann", plan("E1", "C2", :small)).height == 3
  expect game.string("ann", plan("F9", "J9", :small)).height == 6
}

// A seed that lost its high bits could be found by trying them all.
test "every bit of the secret seed matters" {
  bit = each(0..63)
  expect Game.new(["ann"], terraces(), 1 << bit).spout != Game.new(["ann"], terraces(), 0).spout
}
