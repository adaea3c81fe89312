import ./replies { report_in }

test "a seat is held for 60 seconds exactly, whenever the village is next checked" {
  now = Clock.monotonic()
  var place = village_at_play(["ann", "bob"], 1)
  place.hold_seat("bob", now)
  expect place.lapsed(now + 60s - 1ms) == [] and place.lapsed(now + 60s) == ["bob"]
  expect place.come_back("bob", now + 60s) fails NoPlaceKept {}
  place.come_back("bob", now + 60s - 1ms)
  expect place.lapsed(now + 1h) == []
}

test "a drop holds a seat until ten seconds after the report exactly, or the next game" {
  now = Clock.monotonic()
  var place = village_of(["ann"])
  expect not place.may_hold_seat("ann", now)
  place.act("ann", :start, now)
  for _ in 0..3 { place.act("ann", :pass, now + 1m) }
  expect place.may_hold_seat("ann", now + 70s - 1ms) and not place.may_hold_seat("ann", now + 70s)

  place.act("ann", :start, now + 1m)
  place.admit("bob")
  expect not place.may_hold_seat("bob", now + 1m)
}

test "no amount of news costs a cut-off player their seat, or the report" {
  now = Clock.monotonic()
  var place = village_at_play(["ann", "bob"], 1)
  place.hold_seat("bob", now)
  for _ in 0..6 {
    place.pass_if_overdue(place.play?.turn_ends else panic("the game ended early"))
  }

  sent = report_in(place.news("ann"))
  for _ in 0..2000 {
    place.admit("cy")
    place.leave("cy", now)
  }

  place.come_back("bob", now)
  outbox = place.take_outbox("bob")
  expect outbox.text.starts_with("Welcome back, bob.\n{sent}")
  expect not outbox.is_last
}

test "a player who's cut off in a later game isn't shown the report of an earlier one" {
  var place = village_of(["ann"])
  _ = place.play_a_game()
  _ = place.reply("ann", "start")
  seen = place.reply("ann", "look")
  place.hold_seat("ann", Clock.monotonic())
  place.come_back("ann", Clock.monotonic())
  expect place.news("ann") == "Welcome back, ann.\n{seen}"
}
