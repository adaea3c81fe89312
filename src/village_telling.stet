// Putting news in villagers' outboxes, and handing it to their connections.
part of village

pub fn Village.tell(edit self, name: Name, message: Str) {
  claim one_hears(old @villagers, @villagers, name, message)
  claim @is_undisturbed_by(old self, name)

  @villagers[@position_of(name)].outbox.add(message)
}

fn Village.tell_everyone(edit self, message: Str) {
  claim all_hear(old @villagers, @villagers, message)

  tell_each(edit @villagers, message, _ => true)
}

fn Village.tell_others(edit self, name: Name, message: Str) {
  claim others_hear(old @villagers, @villagers, name, message)

  tell_each(edit @villagers, message, listener => listener != name)
}

// This is only used after the burst, when there are no secrets left, so it needs no lemma in
// village_changes.stet.
spec fn others_hear(before: [Villager], after: [Villager], name: Name, message: Str) -> Bool {
  opaque
  after.size == before.size and every i, was in before {
    after[i].is_same_but_for_news(was)
      and after[i].outbox == if was.name == name { was.outbox } else { added(was.outbox, message) }
  }
}

fn Village.tell_watchers(edit self, message: Str) {
  claim if @play is some(play) {
    watchers_hear(old @villagers, @villagers, play.game, message)
  }

  play = @play else return
  tell_each(edit @villagers, message, listener => not play.game.has_player(listener))
}

fn tell_each(edit villagers: [Villager], message: Str, should_hear: fn(Name) -> Bool) {
  for edit villager in villagers {
    if should_hear(villager.name) { villager.outbox.add(message) }
  }
}

pub fn Village.has_output(self, name: Name) -> Bool {
  @villagers[@position_of(name)].outbox.text != ""
}

pub fn Village.take_outbox(edit self, name: Name) -> Outbox {
  claim one_is_emptied(old @villagers, @villagers, name)
  claim @is_undisturbed_by(old self, name)

  replace(edit @villagers[@position_of(name)].outbox, Outbox.new())
}
