// The course of a game: its start, its turns and their deadlines, and its report.
part of village

pub const turn_time = 2m

// The game has become `next`, and either that's over or its new turn has two minutes from now.
spec fn Village.has_ended_turn(self, was: Play, next: Game, now: MonotonicTime) -> Bool {
  next.turns_taken > was.game.turns_taken
    and if @play is some(play) {
      identical(play.game, next) and play.turn_ends == now + 2m
    } else {
      next.is_over()
    }
}

fn Village.start(edit self, name: Name, now: MonotonicTime) {
  // The spout comes from a fresh seed, which is one of too many to try.
  claim before Game.new(_, _, seed) {
    last Random.below(choices) returned drawn and drawn == seed and choices >= 1 << 62
  }

  // No seat is held into a new game.
  claim if old @play is none {
    every villager in @villagers { villager.link is not :cut_off(_) }
  }

  if @play is not none { return @tell(name, under_way) }

  while @villagers.first_where(villager => villager.link is :cut_off(_))?.name is some(absent) {
    @see_off(absent)
  }

  var rng = random.new(fresh_seed()), players = @roll()
  rng.shuffle(edit players)
  @begin_game(Game.new(players, roofs.raise(edit rng), fresh_seed()), now)
}

fn fresh_seed() -> Int { Random.below(Int.max_value()) }

fn Village.begin_game(edit self, take fresh: Game, now: MonotonicTime) {
  proved require @has_players_of(fresh)
  claim if @play is some(play) {
    identical(play.game, fresh) and play.turn_ends == now + 2m
  } else {
    fresh.is_over()
  }

  @tell_everyone(narration.announcement(fresh))
  @show_new_game(fresh)
  @continue_or_end_game(fresh, now)
}

// The first player gets their map with their turn.
fn Village.show_new_game(edit self, fresh: Game) {
  claim others_see(old @villagers, @villagers, fresh)

  for edit villager in @villagers {
    if fresh.player_to_move() != villager.name {
      villager.outbox.add(narration.view(fresh, villager.name))
    }
  }
}

fn Village.string(edit self, name: Name, plan: Plan, now: MonotonicTime) {
  var playing = @play?.game else return @tell(name, no_game)
  net = playing.string(name, plan) catch refusal { return @tell(name, narration.explain(refusal)) }
  @tell_everyone("Up goes {chart.describe(net)}.")
  @continue_or_end_game(playing, now)
}

fn Village.pass(edit self, name: Name, now: MonotonicTime) {
  var playing = @play?.game else return @tell(name, no_game)
  playing.pass(name) catch refusal { return @tell(name, narration.explain(refusal)) }
  @tell_everyone("{name} passes.")
  @continue_or_end_game(playing, now)
}

pub fn Village.is_turn_overdue(self, now: MonotonicTime) -> Bool {
  @play is some(play) and now >= play.turn_ends
}

pub fn Village.pass_if_overdue(edit self, now: MonotonicTime) {
  claim if old @play is some(was) and now >= was.turn_ends {
    was.game.player_to_move() is some(name)
      and @has_ended_turn(was, game.after_passing(was.game, name), now)
  } else {
    identical(self, old self)
  }

  if not @is_turn_overdue(now) { return }
  name = @play?.game.player_to_move() else panic("only a turn has a deadline")
  @tell_everyone("{name} is out of time.")
  @pass(name, now)
}

fn Village.continue_or_end_game(edit self, take playing: Game, now: MonotonicTime) {
  proved require @has_players_of(playing)
  claim if @play is some(play) {
    identical(play.game, playing) and play.turn_ends == now + 2m
  } else {
    playing.is_over()
  }

  claim if not playing.is_over() { all_hear_of_turn(old @villagers, @villagers, playing) }
  claim if playing.is_over() { @has_reported(old self, playing, now) }

  if playing.burst() is some((burst, after)) {
    @end_game(playing, narration.ending(playing, burst, after), now)
  } else {
    @begin_turn(playing, now)
  }
}

fn Village.begin_turn(edit self, take playing: Game, now: MonotonicTime) {
  proved require @has_players_of(playing) and not playing.is_over()
  claim @play is some(play) and identical(play.game, playing) and play.turn_ends == now + 2m
  claim all_hear_of_turn(old @villagers, @villagers, playing)

  for edit villager in @villagers {
    villager.outbox.add(narration.turn_news(playing, villager.name))
  }

  @play = Play { game: playing, turn_ends: now + turn_time }
}

fn Village.end_game(edit self, finished: Game, take report: Text, now: MonotonicTime) {
  claim @play is none and @has_reported(old self, finished, now)

  @tell_everyone(report)
  @announce_watchers(finished)
  @last_report = Report { text: report, sent_at: now }
  @play = none
}

fn Village.announce_watchers(edit self, finished: Game) {
  claim all_hear_of_watchers(old @villagers, @villagers, (old self).roll(), finished)

  names = @roll()
  for done, name in names {
    invariant all_hear_of_watchers(old @villagers, @villagers, names[..done], finished)

    if not finished.has_player(name) { @tell_others(name, "{name} arrives.") }
  }
}

// Everyone hears the report, and then of each other watcher. The report is kept without those.
spec fn Village.has_reported(self, was: Village, finished: Game, now: MonotonicTime) -> Bool {
  @last_report is some(last)
    and last.sent_at == now
    and @villagers.size == was.villagers.size
    and every i, one in was.villagers {
      @villagers[i].outbox
        == with_arrivals(added(one.outbox, last.text), one.name, was.roll(), finished)
    }
}

// Adds the arrival of each of these people in turn, apart from the players and the listener.
spec fn with_arrivals(outbox: Outbox, listener: Name, names: [Name], finished: Game) -> Outbox {
  name = names.last() else return outbox
  earlier = with_arrivals(outbox, listener, names[..names.size - 1], finished)
  if name == listener or finished.is_playing(name) {
    earlier
  } else {
    added(earlier, "{name} arrives.")
  }
}

// The burst has ended the secrets by now, so this needs no lemma in village_changes.stet.
spec fn all_hear_of_watchers(
  before: [Villager],
  after: [Villager],
  names: [Name],
  finished: Game,
) -> Bool {
  after.size == before.size and every i, was in before {
    after[i].is_same_but_for_news(was)
      and after[i].outbox == with_arrivals(was.outbox, was.name, names, finished)
  }
}
