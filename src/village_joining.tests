import ./replies { not_your_turn }

test "a latecomer only watches, even under the name of a player who left" {
  var place = village_at_play(["ann", "bob"], 1)
  place.leave("ann", Clock.monotonic())
  name: Name = each("cy", "ann")
  place.admit(name)
  expect place.news(name).contains("You can watch")
  seen = place.reply(name, "look")
  expect seen.contains("It's bob's turn") and not seen.contains("clue") and not seen.contains("?")
  expect place.reply(name, "pass") == not_your_turn

  place.leave("bob", Clock.monotonic())
  expect place.news(name).contains("The waterspout bursts")
  expect place.reply(name, "start").contains("Your clue")
}

// Follows who is in the village, as someone who reads this news would.
fn read_roll(edit known: Set<Text>, news: Str) {
  for line in news.lines() {
    name = line.cut(' ').0
    if line.cut_text("In the village: ").1 is some(roll) {
      known = Set.of(roll.trim_suffix(".").split_text(", ").map(title => copy title.cut(' ').0))
    } else if line.ends_with(" arrives.") {
      known.add(name)
    } else if line.ends_with(" leaves.") {
      known.swap_remove(name)
    }
  }
}

// Ed's game is nearly over, so that it often ends.
test "between games, everyone has been told of everyone who's there" (steps: List<(Who, Step)>) {
  now = Clock.monotonic()
  var place = village_at_play(["ed"], 1), rolls = Map<Text, Set<Text>>()
  for _ in 0..2 { place.act("ed", :pass, now) }
  read_roll(edit rolls.get_or_insert("ed", Set()), place.news("ed"))

  for (who, step) in steps {
    place.take_step(who.name, step, now)
    for name in place.roll() {
      if place.level_of(name) is not none { continue }
      edit known = rolls.get_or_insert(name, Set())
      read_roll(edit known, place.news(name))
      if place.play is none { expect known.has_all(Set.of<Text>(place.roll())) }
    }
  }
}

fn turns_away_strangers(take place: Village) -> Bool {
  place.join("stranger", none, "key", ConnectionId(0)) catch refusal {
    return refusal is :needs_password
  }

  false
}

test "a newcomer is told that a village is closed just if it would turn their friend away" (
  is_closed: Bool,
  steps: List<(Who, Step)>,
) {
  var place = Village.new("cove", if is_closed { sample_password } else { none })
  for (who, step) in steps {
    is_new = not place.roll().has(who.name)
    place.take_step(who.name, step, Clock.monotonic())
    for name in place.roll() {
      news = place.news(name)
      is_due = is_new and name == who.name and turns_away_strangers(place)
      expect news.count("This village is closed.") == if is_due { 1 } else { 0 }
      expect not news.contains(sample_password)
    }
  }
}
