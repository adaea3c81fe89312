test "during a game, invite and dismiss are refused before anything else is looked at" {
  var place = village_at_play(["ann", "bob", "cy", "di"], 1)
  _ = place.news("bob")
  line = each("invite tern easy", "invite bob easy", "dismiss bob", "dismiss tern")
  expect place.reply("ann", line) == "A game is already under way.\n"
  expect place.news("bob") == "" and place.roll() == ["ann", "bob", "cy", "di"]
}

test "whatever people do, a computer gets no news, can't be taken over, and ends its turn" (
  steps: List<(Who, Step)>,
) {
  now = Clock.monotonic()
  var place = village_of(["ann"])
  for guest in [Who.bob, Who.cy] { place.act("ann", :invite(guest.name, :easy), now) }
  for (who, step) in steps {
    place.take_step(who.name, step, now)
    if not place.has_people() { return }

    for name in place.roll() {
      if place.level_of(name) is none { continue }
      expect not place.has_output(name)
      expect place.come_back(name, now) fails NoPlaceKept {}
    }

    if place.is_computers_turn() {
      before = place.play?.game.turns_taken
      place.move_computer(now)
      expect place.play?.game.turns_taken != before
    }
  }
}
