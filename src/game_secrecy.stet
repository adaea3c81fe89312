// Proves that the spout and other players' clues make no difference to how a game goes.
// village_secrecy.stet builds on this. Nothing calls this code.
part of game

// The two games differ at most in their spouts, and in clues that aren't the viewer's to see.
pub spec fn Game.looks_like(self, other: Game, viewer: Name) -> Bool {
  @roofs == other.roofs
    and @rigging == other.rigging
    and @turns_taken == other.turns_taken
    and @seats.size == other.seats.size
    and every i, seat in @seats {
      seat.name == other.seats[i].name
        and seat.has_left == other.seats[i].has_left
        and (seat.name != viewer or seat.has_left or seat.clue == other.seats[i].clue)
    }
}

pub proof fn new_games_look_alike(
  players: [Name],
  poles: Roofs,
  seed: i128,
  other_seed: i128,
  viewer: Name,
) {
  claim if Game.new(players, poles, seed) returns one
      and Game.new(players, poles, other_seed) returns other
      and one.clue_for(viewer) == other.clue_for(viewer)
      and players.count_of(viewer) <= 1 {
    one.looks_like(other, viewer)
  }
}

pub proof fn passing_looks_alike(one: Game, other: Game, viewer: Name, name: Name) {
  require one.looks_like(other, viewer)
  claim after_passing(one, name).looks_like(after_passing(other, name), viewer)
}

pub proof fn leaving_looks_alike(one: Game, other: Game, viewer: Name, name: Name) {
  require one.looks_like(other, viewer)
  claim after_leaving(one, name).looks_like(after_leaving(other, name), viewer)

  same_turn_follows(after_leaving(one, name), after_leaving(other, name), one.turns_taken)
}

pub proof fn stringing_looks_alike(one: Game, other: Game, viewer: Name, name: Name, plan: Plan) {
  require one.looks_like(other, viewer)

  spec after = after_stringing(one, name, plan)
  spec twin = after_stringing(other, name, plan)
  claim after.answer == twin.answer and after.game.looks_like(twin.game, viewer)

  if after.answer is :strung(_) and twin.answer is :strung(_) {
    same_turn_follows(after.game, twin.game, one.turns_taken + 1)
  }
}

proof fn same_turn_follows(one: Game, other: Game, turn: Int) {
  require turn >= 0 and one.has_moved_on_to(turn) and other.has_moved_on_to(turn)
  require one.seats.size == other.seats.size
  require every i, seat in one.seats { seat.has_left == other.seats[i].has_left }
  claim one.turns_taken == other.turns_taken

  prove if one.turns_taken < other.turns_taken {
    other.seats[one.turns_taken % other.seats.size].has_left
  }

  prove if other.turns_taken < one.turns_taken {
    one.seats[other.turns_taken % one.seats.size].has_left
  }
}
