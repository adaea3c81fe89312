// Specs of the small changes that a village makes to its villagers before the burst. The village's
// own claims about who hears what rest on these, and so does the proof in village_secrecy.stet.
//
// For that proof, each spec is followed by its lemma, which has its name and `_agrees`: a viewer
// who has heard the same in two villages still has after that change to both. The specs are opaque
// so that the proof steps through them by those lemmas, which is far quicker.
part of village

// A claim can't call a method that edits, so this adds to a copy.
fn added(take outbox: Outbox, message: Str) -> Outbox {
  claim never panics
  claim terminates

  outbox.add(message)
  outbox
}

fn recorded(take pace: Pace, now: MonotonicTime) -> Pace {
  claim never panics
  claim terminates

  pace.record(now)
  pace
}

spec fn all_hear(before: [Villager], after: [Villager], message: Str) -> Bool {
  opaque
  after.size == before.size and every i, was in before {
    after[i].is_same_but_for_news(was) and after[i].outbox == added(was.outbox, message)
  }
}

proof fn all_hear_agrees(
  a: [Villager],
  b: [Villager],
  next_a: [Villager],
  next_b: [Villager],
  viewer: Name,
  message: Str,
  twin: Str,
) {
  about have_heard_the_same(a, b, viewer), all_hear(a, next_a, message), all_hear(b, next_b, twin)
  claim if have_heard_the_same(a, b, viewer)
      and all_hear(a, next_a, message)
      and all_hear(b, next_b, twin)
      and message == twin {
    have_heard_the_same(next_a, next_b, viewer)
  }
}

spec fn one_hears(before: [Villager], after: [Villager], name: Name, message: Str) -> Bool {
  opaque
  after.size == before.size and every i, was in before {
    after[i].is_same_but_for_news(was)
      and after[i].outbox == if was.name == name { added(was.outbox, message) } else { was.outbox }
  }
}

proof fn one_hears_agrees(
  a: [Villager],
  b: [Villager],
  next_a: [Villager],
  next_b: [Villager],
  viewer: Name,
  name: Name,
  message: Str,
  twin: Str,
) {
  about have_heard_the_same(a, b, viewer),
    one_hears(a, next_a, name, message),
    one_hears(b, next_b, name, twin)
  claim if have_heard_the_same(a, b, viewer)
      and one_hears(a, next_a, name, message)
      and one_hears(b, next_b, name, twin)
      and (name != viewer or message == twin) {
    have_heard_the_same(next_a, next_b, viewer)
  }
}

spec fn watchers_hear(before: [Villager], after: [Villager], playing: Game, message: Str) -> Bool {
  opaque
  after.size == before.size and every i, was in before {
    after[i].is_same_but_for_news(was)
      and after[i].outbox
        == if playing.is_playing(was.name) { was.outbox } else { added(was.outbox, message) }
  }
}

proof fn watchers_hear_agrees(
  a: [Villager],
  b: [Villager],
  next_a: [Villager],
  next_b: [Villager],
  viewer: Name,
  playing: Game,
  twin: Game,
  message: Str,
) {
  about have_heard_the_same(a, b, viewer),
    watchers_hear(a, next_a, playing, message),
    watchers_hear(b, next_b, twin, message)
  claim if have_heard_the_same(a, b, viewer)
      and watchers_hear(a, next_a, playing, message)
      and watchers_hear(b, next_b, twin, message)
      and playing.looks_like(twin, viewer) {
    have_heard_the_same(next_a, next_b, viewer)
  }
}

spec fn all_hear_of_turn(before: [Villager], after: [Villager], playing: Game) -> Bool {
  opaque
  after.size == before.size and every i, was in before {
    after[i].is_same_but_for_news(was)
      and narration.turn_news(playing, was.name) returns _
      and after[i].outbox == added(was.outbox, narration.turn_news(playing, was.name))
  }
}

proof fn all_hear_of_turn_agrees(
  a: [Villager],
  b: [Villager],
  next_a: [Villager],
  next_b: [Villager],
  viewer: Name,
  playing: Game,
  twin: Game,
) {
  about have_heard_the_same(a, b, viewer),
    all_hear_of_turn(a, next_a, playing),
    all_hear_of_turn(b, next_b, twin)
  claim if have_heard_the_same(a, b, viewer)
      and all_hear_of_turn(a, next_a, playing)
      and all_hear_of_turn(b, next_b, twin)
      and playing.looks_like(twin, viewer) {
    have_heard_the_same(next_a, next_b, viewer)
  }

  if playing.looks_like(twin, viewer) { views_agree(playing, twin, viewer) }
}

// Everyone but the first player is shown the map.
spec fn others_see(before: [Villager], after: [Villager], fresh: Game) -> Bool {
  opaque
  after.size == before.size and every i, was in before {
    after[i].is_same_but_for_news(was)
      and if fresh.player_to_move() == was.name {
        after[i].outbox == was.outbox
      } else {
        narration.view(fresh, was.name) returns _
          and after[i].outbox == added(was.outbox, narration.view(fresh, was.name))
      }
  }
}

proof fn others_see_agrees(
  a: [Villager],
  b: [Villager],
  next_a: [Villager],
  next_b: [Villager],
  viewer: Name,
  playing: Game,
  twin: Game,
) {
  about have_heard_the_same(a, b, viewer),
    others_see(a, next_a, playing),
    others_see(b, next_b, twin)
  claim if have_heard_the_same(a, b, viewer)
      and others_see(a, next_a, playing)
      and others_see(b, next_b, twin)
      and playing.looks_like(twin, viewer) {
    have_heard_the_same(next_a, next_b, viewer)
  }

  if playing.looks_like(twin, viewer) { views_agree(playing, twin, viewer) }
}

spec fn others_hear_goodbye(before: [Villager], after: [Villager], name: Name) -> Bool {
  opaque
  all_hear(before.filter(one => one.name != name), after, "{name} leaves.")
}

proof fn others_hear_goodbye_agrees(
  a: [Villager],
  b: [Villager],
  next_a: [Villager],
  next_b: [Villager],
  viewer: Name,
  name: Name,
) {
  about have_heard_the_same(a, b, viewer),
    others_hear_goodbye(a, next_a, name),
    others_hear_goodbye(b, next_b, name)
  claim if have_heard_the_same(a, b, viewer)
      and others_hear_goodbye(a, next_a, name)
      and others_hear_goodbye(b, next_b, name) {
    have_heard_the_same(next_a, next_b, viewer)
  }

  if have_heard_the_same(a, b, viewer) { filters_agree(a, b, viewer, name) }
}

spec fn others_see_computer_go(before: [Villager], after: [Villager]) -> Bool {
  opaque
  latest_computer(before) is some(at)
    and after.size == before.size - 1
    and every i, stayer in after {
      spec was = before[if i < at { i } else { i + 1 }]
      stayer.is_same_but_for_news(was)
        and stayer.outbox == added(was.outbox, "{before[at].name} leaves.")
    }
}

proof fn others_see_computer_go_agrees(
  a: [Villager],
  b: [Villager],
  next_a: [Villager],
  next_b: [Villager],
  viewer: Name,
) {
  about have_heard_the_same(a, b, viewer),
    others_see_computer_go(a, next_a),
    others_see_computer_go(b, next_b)
  claim if have_heard_the_same(a, b, viewer)
      and others_see_computer_go(a, next_a)
      and others_see_computer_go(b, next_b) {
    have_heard_the_same(next_a, next_b, viewer)
  }
}

spec fn one_is_added(before: [Villager], after: [Villager], newcomer: Villager) -> Bool {
  opaque
  after == before + [newcomer]
}

proof fn one_is_added_agrees(
  a: [Villager],
  b: [Villager],
  next_a: [Villager],
  next_b: [Villager],
  viewer: Name,
  newcomer: Villager,
) {
  about have_heard_the_same(a, b, viewer),
    one_is_added(a, next_a, newcomer),
    one_is_added(b, next_b, newcomer)
  claim if have_heard_the_same(a, b, viewer)
      and one_is_added(a, next_a, newcomer)
      and one_is_added(b, next_b, newcomer) {
    have_heard_the_same(next_a, next_b, viewer)
  }
}

spec fn one_is_relinked(before: [Villager], after: [Villager], name: Name, link: Link) -> Bool {
  opaque
  after.size == before.size and every i, was in before {
    after[i] == if was.name == name { Villager { ..was, link } } else { was }
  }
}

proof fn one_is_relinked_agrees(
  a: [Villager],
  b: [Villager],
  next_a: [Villager],
  next_b: [Villager],
  viewer: Name,
  name: Name,
  link: Link,
) {
  about have_heard_the_same(a, b, viewer),
    one_is_relinked(a, next_a, name, link),
    one_is_relinked(b, next_b, name, link)
  claim if have_heard_the_same(a, b, viewer)
      and one_is_relinked(a, next_a, name, link)
      and one_is_relinked(b, next_b, name, link) {
    have_heard_the_same(next_a, next_b, viewer)
  }
}

spec fn one_is_emptied(before: [Villager], after: [Villager], name: Name) -> Bool {
  opaque
  after.size == before.size and every i, was in before {
    after[i] == if was.name == name { Villager { ..was, outbox: Outbox.new() } } else { was }
  }
}

proof fn one_is_emptied_agrees(
  a: [Villager],
  b: [Villager],
  next_a: [Villager],
  next_b: [Villager],
  viewer: Name,
  name: Name,
) {
  about have_heard_the_same(a, b, viewer),
    one_is_emptied(a, next_a, name),
    one_is_emptied(b, next_b, name)
  claim if have_heard_the_same(a, b, viewer)
      and one_is_emptied(a, next_a, name)
      and one_is_emptied(b, next_b, name) {
    have_heard_the_same(next_a, next_b, viewer)
  }
}

spec fn one_is_counted(
  before: [Villager],
  after: [Villager],
  name: Name,
  now: MonotonicTime,
) -> Bool {
  opaque
  after.size == before.size and every i, was in before {
    after[i]
      == if was.name == name { Villager { ..was, pace: recorded(was.pace, now) } } else { was }
  }
}

proof fn one_is_counted_agrees(
  a: [Villager],
  b: [Villager],
  next_a: [Villager],
  next_b: [Villager],
  viewer: Name,
  name: Name,
  now: MonotonicTime,
) {
  about have_heard_the_same(a, b, viewer),
    one_is_counted(a, next_a, name, now),
    one_is_counted(b, next_b, name, now)
  claim if have_heard_the_same(a, b, viewer)
      and one_is_counted(a, next_a, name, now)
      and one_is_counted(b, next_b, name, now) {
    have_heard_the_same(next_a, next_b, viewer)
  }
}
