import ./nets
import ./samples { terraces }

// Starts a game in the usual way, but with these seeds.
fn started(players: [Name], public_seed: Int, secret_seed: Int, now: MonotonicTime) -> Village {
  var place = village_of(players)
  Random.below.answer_next(public_seed)
  Random.below.answer_next(secret_seed)
  place.act(players[0], :start, now)
  place
}

// A secret seed that gives the viewer the same clue, but moves the spout and changes every other
// clue.
fn lookalike_seed(original: Game, viewer: Name) -> Int {
  players = original.players()
  for seed in 0..10_000 {
    other = Game.new(players, original.roofs, seed)
    if players.all(name => (other.clue_for(name) == original.clue_for(name)) == (name == viewer))
        and played_out(other).0.eye != played_out(original).0.eye {
      return seed
    }
  }

  panic("no seed gives {viewer} the same clue")
}

// The viewer is a player in any seat, or someone who comes later to watch.
test "until the burst, what anyone hears depends on no secret but their own clue" (
  last_player: Who,
  viewer: Who,
  seeds: (u16, u16),
  steps: List<(Who, Step)>,
) {
  now = Clock.monotonic()
  players: List<Name> = Who.all[..min(Int(last_player) + 1, 4)].map(who => who.name)
  var one = started(players, seeds.0, seeds.1, now)
  original = one.play?.game else panic("no game started")
  var other = started(players, seeds.0, lookalike_seed(original, viewer.name), now)
  for name in players {
    expect (one.news(name) == other.news(name)) == (name == viewer.name)
  }

  for (who, step) in steps + [(viewer, :look), (viewer, :look)] {
    one.take_step(who.name, step, now)
    other.take_step(who.name, step, now)
    expect (one.play is none) == (other.play is none)
    if one.play is none { return }
    if one.roll().has(viewer.name) { expect one.news(viewer.name) == other.news(viewer.name) }
  }
}

test "a computer's moves depend on no secret but its own clue" (seeds: (u16, u16), level: Level) {
  now = Clock.monotonic()
  var one = village_of(["ann"])
  one.act("ann", :invite("gull", level), now)
  var other = copy one
  original = Game.new(["gull", "ann"], terraces(), seeds.0)
  one.begin_game(original, now)
  other.begin_game(Game.new(["gull", "ann"], terraces(), lookalike_seed(original, "gull")), now)

  for round in 1..=3 {
    expect one.next_rigging(seeds.1 + round, now) == other.next_rigging(seeds.1 + round, now)
  }
}

// Has the computer move with this seed, and then ann pass. Returns the nets in between.
fn Village.next_rigging(edit self, seed: Int, now: MonotonicTime) -> nets.Rigging {
  Random.below.answer_next(seed)
  @move_computer(now)
  expect not @has_output("gull")
  rigging = @play?.game.rigging else panic("ann has the last turn")
  @act("ann", :pass, now)
  rigging
}
