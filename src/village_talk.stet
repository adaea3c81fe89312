// Who hears what a villager says. speech.stet has what may be said, and how often.
part of village

// Everyone hears the line and it's counted, except that players don't hear a watcher. The speaker
// is warned just if someone there didn't hear. But one who has had five in ten seconds is only told
// so.
spec fn Village.has_relayed(self, was: Village, name: Name, line: Str, now: MonotonicTime) -> Bool {
  if any speaker in was.villagers { speaker.name == name and speaker.pace.count_at(now) >= 5 } {
    one_hears(was.villagers, @villagers, name, "Give the others a chance to speak.")
  } else {
    spec is_missed = any one in was.villagers { was.is_deaf_to(one.name, name) }
    spec warning = "Only watchers heard that. Say it again after the game."
    @villagers.size == was.villagers.size and every i, one in was.villagers {
      spec heard = if was.is_deaf_to(one.name, name) { one.outbox } else { added(one.outbox, line) }
      @villagers[i].has_same_place(one)
        and @villagers[i].outbox
          == (if one.name == name and is_missed { added(heard, warning) } else { heard })
        and @villagers[i].pace == if one.name == name { recorded(one.pace, now) } else { one.pace }
    }
  }
}

spec fn Village.is_deaf_to(self, listener: Name, speaker: Name) -> Bool {
  @has_player(listener) and not @has_player(speaker)
}

fn Village.say(edit self, name: Name, message: Message, now: MonotonicTime) {
  claim @has_relayed(old self, name, speech.quote(name, message), now)

  // A game under way has a player who's here, so a watcher always goes unheard by someone.
  prove if @play is some(play) {
    play.game.player_to_move() is some(mover) and @is_here(mover) and @has_player(mover)
  }

  if not @may_speak(name, now) { return @tell(name, "Give the others a chance to speak.") }

  @count_message(name, now)
  line = speech.quote(name, message)
  if not @is_watcher(name) { return @tell_everyone(line) }

  @tell_watchers(line)
  @tell(name, "Only watchers heard that. Say it again after the game.")
}

fn Village.may_speak(self, name: Name, now: MonotonicTime) -> Bool {
  @villagers[@position_of(name)].pace.allows(now)
}

fn Village.count_message(edit self, name: Name, now: MonotonicTime) {
  claim one_is_counted(old @villagers, @villagers, name, now)

  @villagers[@position_of(name)].pace.record(now)
}
