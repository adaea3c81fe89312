import ./replies { only_watchers }

test "watchers hear everyone, but players hear no watcher until the game is over" {
  var place = village_at_play(["ann", "bob"], 1)
  place.leave("bob", Clock.monotonic())
  for name in ["bob", "cy"] { place.admit(name) }
  for name in place.roll() { _ = place.news(name) }

  expect place.reply("bob", "say Try the north") == "bob says: Try the north\n{only_watchers}"
  expect place.news("cy") == "bob says: Try the north\n" and place.news("ann") == ""
  expect place.reply("ann", "say Hello?") == "ann says: Hello?\n"
  for name in ["bob", "cy"] { expect place.news(name) == "ann says: Hello?\n" }

  for _ in 0..3 { expect not place.reply("ann", "pass").contains("says") }
  _ = place.reply("bob", "say Bad luck")
  expect place.news("ann") == "bob says: Bad luck\n"
}
