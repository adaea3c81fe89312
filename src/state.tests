import ./village { Ending }

fn village_count() -> Int { shared_state.read(Shared, state => state.villages.size()) }

// The key is the last word of a welcome, which other news may follow.
fn Member.read_key(self) -> Text {
  heard = @take_outbox().text
  (heard.cut_text("rejoin {@village} {@name} ").1 else panic("no welcome")).cut('\n').0
}

test "a village vanishes with its last villager, even in the middle of a game" with Shared = new() {
  members: List<Member> = [join("cove", "ann", none), join("cove", "bob", none)]
  members[0].act(:start)
  _ = members[1].quit()
  expect village_count() == 1
  _ = members[0].quit()
  expect village_count() == 0
}

test "a village that vanishes on a computer's turn leaves nothing behind" with Shared = new() {
  member = join("cove", "ann", none)
  member.act(:invite("gull", :hard))
  member.act(:start)
  member.act(:pass)
  expect shared_state.read(Shared, state => state.awaiting_computer.keys()) == ["cove"]
  _ = member.quit()
  expect village_count() == 0
  expect shared_state.read(Shared, state => state.awaiting_computer.is_empty())

  // The move may already have been taken from the queue, and the name used again.
  move_computer_in("cove")
  newcomer = join("cove", "gull", none)
  newcomer.act(:start)
  _ = newcomer.take_outbox()
  move_computer_in("cove")
  expect not newcomer.has_output()
}

// The server can have read a line from the old connection just before the new one took over.
test "nothing that a superseded connection does counts" with Shared = new() {
  var old_members: List<Member> = [join("cove", "ann", none)]
  key = old_members[0].read_key()
  old_members[0].act(:start)
  member = rejoin("cove", "ann", key)
  expect member.take_outbox().text.contains("Your turn (1 of 3)")

  old_members[0].act(:pass)
  old_members[0].act(:say("hello"))
  old_members[0].tell("hello")
  expect old_members[0].take_outbox() == Outbox.superseded()
  expect old_members[0].quit() == Outbox.superseded()
  old_members.clear()
  expect not member.has_output()
  member.act(:look)
  expect member.take_outbox().text.contains("Your turn (1 of 3)")
}

// Ann starts a game alone, and her connection ends. Returns her key.
fn start_and_drop(village: Name) -> Text {
  member = join(village, "ann", none)
  key = member.read_key()
  member.act(:start)
  key
}

// Her connection ends again straight away.
fn can_rejoin(village: Str, key: Str) -> Bool {
  _ = rejoin(village, "ann", key) catch _ { return false }
  true
}

type Role = player | watcher | latecomer
type HalfSeconds = Int where 0 <= it <= 24

fn is_at_play(name: Name) -> Bool {
  shared_state.read(Shared, state => state.villages.at("cove").has_player(name))
}

// Ann ends the game that's under way in this manner. Until then, everyone else plays promptly.
fn play_out(edit members: Map<Text, Member>, ending: Ending) {
  if ending is :quitting { _ = members["ann"].quit() }
  if ending is :lapsing { _ = members.swap_remove("ann") }
  while is_at_play("ann") or is_at_play("bob") or is_at_play("gull") {
    move_computer_in("cove")
    for name, member in members {
      if name != "ann" or ending is not :deadline { member.act(:pass) }
    }

    if ending is :deadline | :lapsing and is_at_play("ann") {
      _ = tasks.sleep(10s)
      end_what_is_overdue("cove", Clock.monotonic())
    }
  }
}

test "whoever drops within ten seconds of a report has 60 seconds to come back for it" (
  role: Role,
  ending: Ending,
  delay: HalfSeconds,
  is_late: Bool,
) with Shared = new() {
  var members = Map<Text, Member>()
  members["ann"] = join("cove", "ann", none)
  if ending is :computers_move { members["ann"].act(:invite("gull", :easy)) }
  if role is :player { members["bob"] = join("cove", "bob", none) }
  members["ann"].act(:start)
  if role is :watcher { members["bob"] = join("cove", "bob", none) }
  members["cy"] = join("cove", "cy", none)  // She keeps the village alive.
  var key = if role is :latecomer { "" } else { members["bob"].read_key() }
  play_out(edit members, ending)
  if role is :latecomer {
    members["bob"] = join("cove", "bob", none)
    key = members["bob"].read_key()
  }

  _ = tasks.sleep(500ms * delay)
  _ = members["cy"].take_outbox()
  _ = members.swap_remove("bob")
  is_held = delay < 20
  expect members["cy"].take_outbox().text == if is_held { "" } else { "bob leaves.\n" }
  expect shared_state.read(Shared, state => state.held_seat_count) == if is_held { 1 } else { 0 }

  _ = tasks.sleep(if is_late { 60s } else { 60s - 1ms })
  shown = rejoin("cove", "bob", key).take_outbox().text catch _ { "" }
  expect shown.contains("The catch: ") == (is_held and not is_late)
}

type Freeing = rejoining | lapsing | new_game

test "1,000 seats are held and no more, until one is freed" with Shared = new() {
  keys = List.filled_by(1001, i => start_and_drop("v{i}"))
  for i, key in keys { expect can_rejoin("v{i}", key) == (i < 1000) }
  expect village_count() == 1000

  var members = List<Member>()
  match each(Freeing.all) {
    :rejoining => members.push(rejoin("v0", "ann", keys[0]))
    :lapsing => end_what_is_overdue("v0", Clock.monotonic() + 60s)
    :new_game => {
      members.push(join("v0", "bob", none))
      for turn in 1..=3 {
        now = Clock.monotonic() + 2m * turn
        shared_state.change(
          Shared,
          (state, _) => state.villages.at_to_edit("v0").pass_if_overdue(now),
        )
      }

      members[0].act(:start)
    }
  }

  expect can_rejoin("bay", start_and_drop("bay"))
  expect not can_rejoin("cove", start_and_drop("cove"))
  members.clear()
}
