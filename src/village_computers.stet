// Inviting and dismissing computers, and making their moves. computer.stet chooses each move.
part of village

fn Village.invite(edit self, host: Name, name: Name, level: Level) {
  if @play is not none { return @tell(host, under_way) }
  if @has_villager(name) { return @tell(host, "That name is taken.") }
  if @villagers.size >= max_villagers { return @tell(host, "The village is full.") }

  guest = Villager { name, key: none, link: :computer(level), outbox: Outbox.closed() }
  @tell_everyone("{guest.title()} arrives.")
  @add(guest)
}

fn Village.dismiss(edit self, host: Name, name: Name) {
  // It never puts a person out, or anyone during a game.
  claim every other: Name {
    @is_here(other)
      == ((old self).is_here(other)
        and not (other == name and old @play is none and (old self).has_computer(name)))
  }

  if @play is not none { return @tell(host, under_way) }
  if @level_of(name) is none { return @tell(host, "No computer has that name.") }
  @see_off(name)
}

// Returns none unless a computer has this name.
fn Village.level_of(self, name: Name) -> Level? {
  villager = try @villagers.first_where(one => one.name == name)
  if villager.link is :computer(level) { level } else { none }
}

pub fn Village.is_computers_turn(self) -> Bool {
  claim result == (@play?.game.player_to_move() is some(name) and @has_computer(name))

  @play?.game.player_to_move() is some(name) and @level_of(name) is not none
}

// If it's a computer's turn, it moves by the same route as a person.
pub fn Village.move_computer(edit self, now: MonotonicTime) {
  // Its move is never refused, so its turn always ends. It never moves for a person.
  claim if old @play is some(was) and (old self).is_computers_turn() {
    if @play is some(play) { play.game.turns_taken > was.game.turns_taken }
  } else {
    identical(self, old self)
  }

  // Its luck is its own, and has nothing to do with the seed that the spout came from.
  claim before computer_action(_, _, _, seed) {
    last Random.below(_) returned drawn and drawn == seed
  }

  playing = @play?.game else return
  name = playing.player_to_move() else panic("a finished game is dropped")
  level = @level_of(name) else return
  @act(name, computer_action(playing, name, level, fresh_seed()), now)
}

// The computer is given just what `narration.view` shows a player.
fn computer_action(playing: Game, name: Name, level: Level, seed: Int) -> Action {
  claim result is :pass or (result is :string(plan) and playing.is_legal(plan))

  clue = playing.clue_for(name) else panic("a player has a clue")
  known = Knowledge { name, roofs: playing.roofs, rigging: playing.rigging, clue }
  if computer.choose(level, known, seed) is some(plan) { :string(plan) } else { :pass }
}
