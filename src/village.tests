// Helpers for the tests of all the village's parts, and the tests that belong to no one part.
import ./grid { Square }
import ./nets { Height, Mesh }
import ./rain { Aftermath }
import ./replies { eye_in, report_in }
import ./samples { terraces }
import ./spout { Spout }

fn key_of(name: Name) -> Name { "keyof{name}" }

const sample_password: Name = "kelp7"

fn Village.admit(edit self, name: Name) {
  password: Name? = if @password is none { none } else { sample_password }
  @join(name, password, key_of(name), ConnectionId(0))
}

fn Village.come_back(edit self, name: Name, now: MonotonicTime) {
  @rejoin(name, key_of(name), ConnectionId(1), now)
}

fn village_of(names: [Name]) -> Village {
  var place = Village.new("cove", none)
  for name in names { place.admit(name) }
  place
}

fn village_at_play(players: [Name], secret_seed: Int) -> Village {
  var place = village_of(players)
  place.begin_game(Game.new(players, terraces(), secret_seed), Clock.monotonic())
  place
}

// Passes every turn of a copy of the game, to learn its secret.
fn played_out(take playing: Game) -> (Spout, Aftermath) {
  while playing.player_to_move() is some(mover) { playing = game.after_passing(playing, mover) }
  playing.burst() else panic("the game is over")
}

fn Village.news(edit self, name: Name) -> Text { @take_outbox(name).text }

fn Village.reply(edit self, name: Name, line: Str) -> Text {
  _ = @news(name)
  :act(action) = command.parse(line) else panic("not an action")
  @act(name, action, Clock.monotonic())
  @news(name)
}

// What brings a game to its end. A player is `lapsing` when their held seat runs out.
pub type Ending = last_move | computers_move | deadline | quitting | lapsing

// What everyone sees of a game from the start, and the square that the spout then bursts over.
data Deal { order: List<Name>, poles: List<Height>, eye: Text }

// Starts a game in the usual way, and passes every turn.
fn Village.play_a_game(edit self) -> Deal {
  @act("ann", :start, Clock.monotonic())
  fresh = @play?.game else panic("no game started")
  while @play?.game.player_to_move() is some(mover) { @act(mover, :pass, Clock.monotonic()) }

  heard = @roll().map(name => @news(name))
  Deal { order: fresh.players(), poles: fresh.roofs.poles, eye: eye_in(report_in(heard[0])) }
}

// There's one too many for the village. A net's corners are close, so that it's often legal.
type Who = ann | bob | cy | di | ed
type Near = Int where 2 <= it <= 5

type Step =
  | come_or_go
  | drop
  | rejoin
  | start
  | look
  | pass
  | dawdle
  | say
  | invite(Who, Level)
  | dismiss(Who)
  | string(Near, Near, Near, Near, Mesh, Height?)

// Someone who's away asks to join instead, whatever the step, and a computer only moves.
fn Village.take_step(edit self, name: Name, step: Step, now: MonotonicTime) {
  if not @roll().has(name) {
    return @admit(name) catch _ {}
  }

  if @level_of(name) is not none { return @move_computer(now) }

  match step {
    :come_or_go => @leave(name, now)
    :drop => if @may_hold_seat(name, now) { @hold_seat(name, now) } else { @leave(name, now) }
    :rejoin => @come_back(name, now) catch _ { panic("{name} has a key, and is in time") }
    :start => @act(name, :start, now)
    :look => @act(name, :look, now)
    :pass => @act(name, :pass, now)
    :invite(guest, level) => @act(name, :invite(guest.name, level), now)
    :dismiss(guest) => @act(name, :dismiss(guest.name), now)
    :say => @act(name, :say("hello"), now)
    :dawdle => @pass_if_overdue(now + turn_time)
    :string(left, top, right, bottom, mesh, height) => {
      (from, to) = (Square { column: left, row: top }, Square { column: right, row: bottom })
      @act(name, :string(Plan { from, to, mesh, height }), now)
    }
  }
}

test "look shows a player their own clue, on the map and in words" (seed: Int) {
  var place = village_at_play(["ann", "bob", "cy", "di"], seed)
  name: Name = each("ann", "bob", "cy", "di")
  clue = place.play?.game.clue_for(name) else panic("no clue")
  listed = clue.suspects().map(square => square.name()).join(" ")
  expect place.reply(name, "look").starts_with("""
    {chart.before_the_storm(terraces(), nets.Rigging.new(), clue)}
    Your clue: {clue.bearing.omen}.
    The spout will burst over one of {listed}.
    """)
}

// Bob has left the game, so whoever takes his name is a watcher too.
test "during a game, nothing that anyone else does reaches a player" (steps: List<(Who, Step)>) {
  now = Clock.monotonic()
  var place = village_at_play(["ann", "bob", "cy"], 1)
  place.leave("bob", now)
  for name in place.roll() { _ = place.news(name) }
  before = place.play

  for (who, step) in steps {
    if who is :ann | :cy or step is :dawdle { continue }
    place.take_step(who.name, step, now)
    expect place.news("ann") == "" and place.news("cy") == ""
    expect place.play == before
  }
}
