fn village_count() -> Int { shared_state.read(Shared, state => state.villages.size()) }

// The key is the last word of a welcome.
fn Member.read_key(self) -> Text {
  welcome = @take_outbox().text
  welcome.words().last() else panic("no welcome")
}

test "a village vanishes with its last villager, even in the middle of a game" with Shared = new() {
  members: List<Member> = [join("cove", "ann", none), join("cove", "bob", none)]
  members[0].act(:start)
  _ = members[1].quit()
  expect village_count() == 1
  _ = members[0].quit()
  expect village_count() == 0
}

test "a village that vanishes on a computer's turn leaves nothing behind" with Shared = new() {
  member = join("cove", "ann", none)
  member.act(:invite("gull", :hard))
  member.act(:start)
  member.act(:pass)
  expect shared_state.read(Shared, state => state.awaiting_computer.keys()) == ["cove"]
  _ = member.quit()
  expect village_count() == 0
  expect shared_state.read(Shared, state => state.awaiting_computer.is_empty())

  // The move may already have been taken from the queue, and the name used again.
  move_computer_in("cove")
  newcomer = join("cove", "gull", none)
  newcomer.act(:start)
  _ = newcomer.take_outbox()
  move_computer_in("cove")
  expect not newcomer.has_output()
}

// The server can have read a line from the old connection just before the new one took over.
test "nothing that a superseded connection does counts" with Shared = new() {
  var old_members: List<Member> = [join("cove", "ann", none)]
  key = old_members[0].read_key()
  old_members[0].act(:start)
  member = rejoin("cove", "ann", key)
  expect member.take_outbox().text.contains("Your turn (1 of 3)")

  old_members[0].act(:pass)
  old_members[0].act(:say("hello"))
  old_members[0].tell("hello")
  expect old_members[0].take_outbox() == Outbox.superseded()
  expect old_members[0].quit() == Outbox.superseded()
  old_members.clear()
  expect not member.has_output()
  member.act(:look)
  expect member.take_outbox().text.contains("Your turn (1 of 3)")
}

// Ann starts a game alone, and her connection ends. Returns her key.
fn start_and_drop(village: Name) -> Text {
  member = join(village, "ann", none)
  key = member.read_key()
  member.act(:start)
  key
}

// Her connection ends again straight away.
fn can_rejoin(village: Str, key: Str) -> Bool {
  _ = rejoin(village, "ann", key) catch _ { return false }
  true
}

type Freeing = rejoining | lapsing | new_game

test "1,000 seats are held and no more, until one is freed" with Shared = new() {
  keys = List.filled_by(1001, i => start_and_drop("v{i}"))
  for i, key in keys { expect can_rejoin("v{i}", key) == (i < 1000) }
  expect village_count() == 1000

  var members = List<Member>()
  match each(Freeing.all) {
    :rejoining => members.push(rejoin("v0", "ann", keys[0]))
    :lapsing => end_what_is_overdue("v0", Clock.monotonic() + 60s)
    :new_game => {
      members.push(join("v0", "bob", none))
      for turn in 1..=3 {
        now = Clock.monotonic() + 2m * turn
        shared_state.change(
          Shared,
          (state, _) => state.villages.at_to_edit("v0").pass_if_overdue(now),
        )
      }

      members[0].act(:start)
    }
  }

  expect can_rejoin("bay", start_and_drop("bay"))
  expect not can_rejoin("cove", start_and_drop("cove"))
  members.clear()
}
