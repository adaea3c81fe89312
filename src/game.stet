// One waterspout's game: whose turn it is, which nets may be strung, and who may know what.
part game_secrecy

import random
import ./grid { Area, Square }
import ./names { Name }
import ./nets { Height, Mesh, Net, Rigging }
import ./rain { Aftermath }
import ./roofs { Roofs }
import ./spout { Clue, Spout }

pub const turns_each = 3

// A net that a player asks for. With no height, it hangs as high as its poles allow.
pub data Plan { from: Square, to: Square, mesh: Mesh, height: Height? = none }

pub type Refusal =
  | not_your_turn
  | one_rooftop
  | too_large(mesh: Mesh, square_count: Int)
  | too_high(shorter_pole: Height)
  | tangled(other: Net)

data Seat { name: Name, clue: Clue, has_left: Bool = false }

// The spout and the seats are private, so the only ways to a secret are `clue_for` and `burst`.
pub type Game {
  pub readonly roofs: Roofs,
  pub readonly rigging: Rigging = Rigging.new(),
  pub readonly turns_taken: Size = 0,
  spout: Spout,
  seats: List<Seat>,
}
  // Everyone's clue is true.
  claim every seat in @seats { seat.clue.allows(@spout.eye) }

  // Every net is a player's, and has a number of its own for the maps and the report to call it by.
  claim every net in @rigging.nets {
    (any seat in @seats { seat.name == net.owner })
      and 1 <= net.number <= @rigging.nets.size
      and @rigging.nets.count(other => other.number == net.number) == 1
  }

  // A game ends after three rounds, and until then it never waits for a player who has left.
  claim @turns_taken <= 3 * @seats.size
  claim @turns_taken == 3 * @seats.size or not @seats[@turns_taken % @seats.size].has_left

  // Nothing changes the poles, the spout, the order of play or a clue, brings back a player who
  // left, takes back a turn or takes down a net.
  claim every method {
    @roofs == old @roofs
      and @spout == old @spout
      and @seats.size == (old @seats).size
      and (every i, was in old @seats {
        @seats[i].name == was.name
          and @seats[i].clue == was.clue
          and (@seats[i].has_left or not was.has_left)
      })
      and @turns_taken >= old @turns_taken
      and every net in old @rigging.nets { @rigging.nets.has(net) }
  }

// Whether this name is a player's who hasn't left. Claims say `is_playing`, and code that runs asks
// `has_player`.
pub spec fn Game.is_playing(self, name: Name) -> Bool {
  any seat in @seats { seat.name == name and not seat.has_left }
}

pub fn Game.has_player(self, name: Name) -> Bool {
  claim result == @is_playing(name)

  @seats.any(seat => seat.name == name and not seat.has_left)
}

// The game has gone on to this turn or beyond, and skipped only turns of players who have left.
spec fn Game.has_moved_on_to(self, turn: Int) -> Bool {
  turn <= @turns_taken
    and every skipped in turn..@turns_taken { @seats[skipped % @seats.size].has_left }
}

// Players take turns in the order given. The roofs are drawn from a generator of their own, since
// everyone sees them.
pub fn Game.new(players: [Name], take roofs: Roofs, secret_seed: i128) -> Game {
  claim result.players() == players and every seat in result.seats { not seat.has_left }
  claim result.roofs == roofs and result.rigging.nets.is_empty() and result.turns_taken == 0

  var rng = random.new(secret_seed)
  brewed = spout.brew(edit rng)
  clues = spout.deal_clues(brewed.eye, players.size, edit rng)
  seats = List.filled_by(players.size, i => Seat { name: players[i], clue: clues[i] })
  Game { roofs, spout: brewed, seats }
}

pub fn Game.players(self) -> List<Name> { @seats.map(seat => seat.name) }

// Someone who takes the name of a player who left doesn't get that player's clue.
pub fn Game.clue_for(self, name: Name) -> Clue? {
  claim (result is not none) == @is_playing(name)
  claim if result is some(clue) {
    clue.allows(@spout.eye) and @seats.has(Seat { name, clue, has_left: false })
  }

  @seats.first_where(seat => seat.name == name and not seat.has_left)?.clue
}

pub fn Game.is_over(self) -> Bool { @turns_taken >= turns_each * @seats.size }

pub fn Game.player_to_move(self) -> Name? {
  claim (result is none) == (@turns_taken == 3 * @seats.size)
  claim if result is some(name) {
    name == @seats[@turns_taken % @seats.size].name and @is_playing(name)
  }

  if @is_over() { none } else { @seat_to_move().name }
}

// Which of their own turns the player to move is on, counting from 1.
pub fn Game.round(self) -> Int {
  claim (result - 1) * @seats.size <= @turns_taken < result * @seats.size

  @turns_taken / @seats.size + 1
}

spec fn Plan.height_asked(self, poles: Roofs) -> Height {
  @height else min(poles.pole(@from), poles.pole(@to))
}

// The net is tied to two rooftops, isn't too large for its mesh or too high for either pole, and
// shares no square with another at its height.
pub spec fn Plan.fits(self, poles: Roofs, rigging: Rigging) -> Bool {
  columns = (@from.column - @to.column).abs() + 1
  rows = (@from.row - @to.row).abs() + 1
  height = @height_asked(poles)
  2 <= columns * rows <= @mesh.max_squares
    and height <= poles.pole(@from)
    and height <= poles.pole(@to)
    and every other in rigging.nets {
      other.height != height or not other.area.overlaps(Area.between(@from, @to))
    }
}

pub spec fn Game.is_legal(self, plan: Plan) -> Bool { plan.fits(@roofs, @rigging) }

pub fn Game.string(edit self, name: Name, plan: Plan) -> Net {
  claim succeeds == ((old self).player_to_move() == name and (old self).is_legal(plan))
  claim if fails { identical(self, old self) }
  claim if succeeds {
    result.owner == name
      and result.area == Area.between(plan.from, plan.to)
      and result.mesh == plan.mesh
      and result.height == plan.height_asked(@roofs)
      and result.area.square_count() <= result.mesh.max_squares
      and result.height <= min(@roofs.pole(plan.from), @roofs.pole(plan.to))
      and is_permutation(@rigging.nets, old @rigging.nets + [result])
  }

  claim if succeeds {
    @seats == old @seats and @has_moved_on_to(old @turns_taken + 1)
  }

  if @player_to_move() != name { fail Refusal.not_your_turn }
  if plan.from == plan.to { fail Refusal.one_rooftop }

  area = Area.between(plan.from, plan.to)
  if area.square_count() > plan.mesh.max_squares {
    fail Refusal.too_large(plan.mesh, area.square_count())
  }

  shorter_pole = min(@roofs.pole(plan.from), @roofs.pole(plan.to))
  height = plan.height else shorter_pole
  if height > shorter_pole { fail Refusal.too_high(shorter_pole) }

  net = Net { number: @rigging.nets.size + 1, owner: name, area, height, mesh: plan.mesh }
  @rigging.string(net) catch tangle { fail Refusal.tangled(tangle.other) }
  @end_turn()
  net
}

pub fn Game.pass(edit self, name: Name) {
  claim succeeds == ((old self).player_to_move() == name)
  claim if fails { identical(self, old self) }
  claim if succeeds {
    @seats == old @seats and @has_moved_on_to(old @turns_taken + 1)
  }

  claim @rigging.nets == old @rigging.nets

  if @player_to_move() != name { fail Refusal.not_your_turn }
  @end_turn()
}

// The player's nets stay up, and their remaining turns are skipped.
pub fn Game.leave(edit self, name: Name) {
  claim every i, was in old @seats { @seats[i].has_left == (was.has_left or was.name == name) }
  claim @has_moved_on_to(old @turns_taken)
  claim @rigging.nets == old @rigging.nets

  for edit seat in @seats {
    if seat.name == name { seat.has_left = true }
  }

  @turns_taken = skip_empty_seats(@seats, @turns_taken)
}

// Reveals the spout and drops its fish, once the last turn has been taken.
pub fn Game.burst(self) -> (Spout, Aftermath)? {
  claim (result is none) == (@player_to_move() is not none)
  claim if result is some((shown, after)) {
    shown == @spout and after == rain.fall(@spout.shower, @rigging)
  }

  if @is_over() { (@spout, rain.fall(@spout.shower, @rigging)) } else { none }
}

fn Game.seat_to_move(self) -> read Seat { @seats[@turns_taken % @seats.size] }

fn Game.end_turn(edit self) {
  require not @is_over()

  @turns_taken = skip_empty_seats(@seats, @turns_taken + 1)
}

// The first turn from this one on whose player is still here, or else the end of the game.
fn skip_empty_seats(seats: [Seat], from: Size) -> Size {
  claim terminates

  var turn = from
  while turn < turns_each * seats.size and seats[turn % seats.size].has_left { turn += 1 }
  turn
}

// A claim can't call a method that edits, so these make each move on a copy.
pub fn after_passing(take playing: Game, name: Name) -> Game {
  playing.pass(name) catch _ {}
  playing
}

pub fn after_leaving(take playing: Game, name: Name) -> Game {
  playing.leave(name)
  playing
}

pub type Answer = strung(Net) | refused(Refusal)
pub data Stringing { game: Game, answer: Answer }

pub fn after_stringing(take playing: Game, name: Name, plan: Plan) -> Stringing {
  net = playing.string(name, plan) catch refusal {
    return Stringing { game: playing, answer: :refused(refusal) }
  }

  Stringing { game: playing, answer: :strung(net) }
}
