import ./fish
import ./grid { Square }
import ./replies { play_again }
import ./samples { terraces }

test "only the player hears why a net was refused" {
  var place = village_at_play(["ann", "bob"], 1)
  _ = place.reply("ann", "net a3 b4 wide")
  _ = place.news("ann")
  expect place.reply("bob", "net c3 c3 small") == "A net needs two different rooftops.\n"
  expect place.reply("bob", "net a1 g1 small")
    == "That's 7 squares, and a small net covers at most 6.\n"
  expect place.reply("bob", "net e3 e6 wide 4") == "The shorter of those poles is only 3 high.\n"
  expect place.reply("bob", "net b3 c5 wide")
    == "That would tangle with net 1 (ann, wide, A3-B4, height 3).\n"
  expect place.news("ann") == ""
}

test "there's no move to make before a game starts" {
  var place = village_of(["ann"])
  expect place.reply("ann", each("pass", "look", "net a1 b2 wide")).ends_with("{no_game}\n")
}

test "whoever comes and goes, the player to move is there to do it" (steps: List<(Who, Step)>) {
  var place = village_at_play(["ann", "bob"], 1)
  for (who, step) in steps {
    place.take_step(who.name, step, Clock.monotonic())
    playing = place.play?.game else return
    expect playing.player_to_move() is some(mover) and place.roll().has(mover)
  }
}

test "each game has new poles, a new spout and a new order of play" {
  var place = village_of(["ann", "bob", "cy"])
  deals = List.filled_by(80, _ => place.play_a_game())
  expect Set.of(deals.map(deal => deal.poles)).size == deals.size
  expect Set.of(deals.map(deal => deal.eye)).size > 24  // of 36
  expect Set.of(deals.map(deal => deal.order)).size == 6
  expect deals.all(deal => deal.order.sorted() == place.roll())
}

test "the poles and the order of play say nothing about the spout" {
  var place = village_of(["ann", "bob"])
  deals = List.filled_by(20, secret_seed => {
    Random.below.answer_next(1)
    Random.below.answer_next(secret_seed)
    place.play_a_game()
  })

  expect deals.all(deal => deal.poles == deals[0].poles and deal.order == deals[0].order)
  expect Set.of(deals.map(deal => deal.eye)).size > 10
}

test "the burst shows the fish that fell, and a player who left can still win with them" {
  var place = village_at_play(["ann", "bob"], 1)
  (burst, _) = played_out(Game.new(["ann", "bob"], terraces(), 1))
  (eye, shower) = (burst.eye, burst.shower)
  beside = Square { ..eye, column: eye.column + 1 }
  _ = place.reply("ann", "net {eye.name()} {beside.name()} small")
  strung = place.play?.game.rigging else panic("the game ended early")
  place.leave("ann", Clock.monotonic())
  for _ in 0..2 { _ = place.reply("bob", "pass") }

  caught = fish.weight(shower.filter(one => one.square == eye or one.square == beside))
  ending = place.reply("bob", "pass")
  expect ending.starts_with("""
    bob passes.
    The waterspout bursts over {eye.name()}, and it rains fish!
    {chart.after_the_storm(shower, strung)}
    net 1 (ann, small,
    """)
  expect ending.ends_with("ann {caught} kg, bob 0 kg.\nann wins!\n{play_again}")
}

test "a watcher is announced however the game ends" {
  now = Clock.monotonic()
  ending = each(Ending.all)
  var place = village_of(["ann"])
  if ending is :computers_move { place.act("ann", :invite("gull", :easy), now) }
  place.begin_game(Game.new(place.roll(), terraces(), 1), now)
  for name in ["eve", "cy"] { place.admit(name) }

  while place.play is some(play) {
    match ending {
      :last_move | :computers_move => place.act("ann", :pass, now)
      :deadline => place.pass_if_overdue(play.turn_ends)
      :quitting => place.leave("ann", now)
      :lapsing => {
        place.hold_seat("ann", now)
        for name in place.lapsed(now + 60s) { place.leave(name, now + 60s) }
      }
    }

    place.move_computer(now)
  }

  expect place.news("eve").ends_with("{play_again}cy arrives.\n")
  expect place.news("cy").ends_with("{play_again}eve arrives.\n")
}
