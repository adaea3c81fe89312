import ./grid { Square }
import ./nets { Height, Mesh }
import ./samples { terraces }

fn village_of(names: [Name]) -> Village {
  var place = Village.new()
  for name in names { place.join(name) }
  place
}

fn village_at_play(players: [Name], secret_seed: Int) -> Village {
  var place = village_of(players)
  place.begin_game(Game.new(players, terraces(), secret_seed), Clock.monotonic())
  place
}

fn Village.news(edit self, name: Name) -> Text { @take_outbox(name).text }

fn Village.reply(edit self, name: Name, line: Str) -> Text {
  _ = @news(name)
  :act(action) = command.parse(line) else panic("not an action")
  @act(name, action, Clock.monotonic())
  @news(name)
}

test "only the player hears why a net was refused" {
  var place = village_at_play(["ann", "bob"], 1)
  _ = place.reply("ann", "net a3 b4 wide")
  _ = place.news("ann")
  expect place.reply("bob", "net c3 c3 small") == "A net needs two different rooftops.\n"
  expect place.reply("bob", "net a1 g1 small")
    == "That's 7 squares, and a small net covers at most 6.\n"
  expect place.reply("bob", "net e3 e6 wide 4") == "The shorter of those poles is only 3 high.\n"
  expect place.reply("bob", "net b3 c5 wide")
    == "That would tangle with net 1 (ann, wide, A3-B4, height 3).\n"
  expect place.news("ann") == ""
}

test "there's no move to make before a game starts" {
  var place = Village.new()
  place.join("ann")
  expect place.reply("ann", each("pass", "look", "net a1 b2 wide")).ends_with("{no_game}\n")
}

test "a latecomer only watches, even under the name of a player who left" {
  var place = village_at_play(["ann", "bob"], 1)
  place.leave("ann", Clock.monotonic())
  name: Name = each("cy", "ann")
  place.join(name)
  expect place.news(name).contains("You can watch")
  seen = place.reply(name, "look")
  expect seen.contains("It's bob's turn") and not seen.contains("clue") and not seen.contains("?")
  expect place.reply(name, "pass") == "It isn't your turn.\n"

  place.leave("bob", Clock.monotonic())
  expect place.news(name).contains("The waterspout bursts")
  expect place.reply(name, "start").contains("Your clue")
}

// What everyone sees of a game from the start, and the square that the spout then bursts over.
data Deal { order: List<Name>, poles: List<Height>, eye: Text }

// Starts a game in the usual way, and passes every turn.
fn Village.play_a_game(edit self) -> Deal {
  @act("ann", :start, Clock.monotonic())
  fresh = @play?.game else panic("no game started")
  while @play?.game.player_to_move() is some(mover) { @act(mover, :pass, Clock.monotonic()) }

  heard = @roll().map(name => @news(name))
  ending = heard[0].cut_text("The waterspout bursts over ").1 else panic("no burst")
  Deal { order: fresh.players(), poles: fresh.roofs.poles, eye: ending.cut(',').0 }
}

test "each game has new poles, a new spout and a new order of play" {
  var place = village_of(["ann", "bob", "cy"])
  deals = List.filled_by(80, _ => place.play_a_game())
  expect Set.of(deals.map(deal => deal.poles)).size == deals.size
  expect Set.of(deals.map(deal => deal.eye)).size > 24  // of 36
  expect Set.of(deals.map(deal => deal.order)).size == 6
  expect deals.all(deal => deal.order.sorted() == place.roll())
}

test "the poles and the order of play say nothing about the spout" {
  var place = village_of(["ann", "bob"])
  deals = List.filled_by(20, secret_seed => {
    Random.below.answer_next(1)
    Random.below.answer_next(secret_seed)
    place.play_a_game()
  })

  expect deals.all(deal => deal.poles == deals[0].poles and deal.order == deals[0].order)
  expect Set.of(deals.map(deal => deal.eye)).size > 10
}

type Who = ann | bob | cy
type Step = come_or_go | look | pass | string(Square, Square, Mesh, Height?)

// Someone who's away joins instead, whatever the step.
fn Village.take_step(edit self, name: Name, step: Step) {
  if not @roll().has(name) { return @join(name) }
  match step {
    :come_or_go => @leave(name, Clock.monotonic())
    :look => @act(name, :look, Clock.monotonic())
    :pass => @act(name, :pass, Clock.monotonic())
    :string(from, to, mesh, height) =>
      @act(name, :string(Plan { from, to, mesh, height }), Clock.monotonic())
  }
}

// A game in which ann has the same clue as in this one, but the spout and bob's clue differ.
fn lookalike_for_ann(original: Village, players: [Name]) -> Village {
  for seed in 100..1000 {
    other = village_at_play(players, seed)
    if other.play?.game.clue_for("ann") == original.play?.game.clue_for("ann")
        and other.play?.game.clue_for("bob") != original.play?.game.clue_for("bob") {
      return other
    }
  }

  panic("no seed gives ann the same clue")
}

test "until the burst, what a player hears depends on no secret but their own clue" (
  steps: List<(Who, Step)>,
) {
  players: List<Name> = ["ann", "bob", "cy"]
  var one = village_at_play(players, 1)
  var other = lookalike_for_ann(one, players)
  expect one.news("ann") == other.news("ann")
  expect one.news("bob") != other.news("bob")
  for (who, step) in steps {
    one.take_step(who.name, step)
    other.take_step(who.name, step)
    if one.play is none { return }
    if one.roll().has("ann") { expect one.news("ann") == other.news("ann") }
  }
}

test "whoever comes and goes, the player to move is there to do it" (steps: List<(Who, Step)>) {
  var place = village_at_play(["ann", "bob"], 1)
  for (who, step) in steps {
    place.take_step(who.name, step)
    playing = place.play?.game else return
    expect playing.player_to_move() is some(mover) and place.roll().has(mover)
  }
}
