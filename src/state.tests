fn village_count() -> Int { shared_state.read(Shared, state => state.villages.size()) }

test "a village vanishes with its last villager, even in the middle of a game" with Shared = new() {
  members: List<Member> = [join("cove", "ann", none), join("cove", "bob", none)]
  members[0].act(:start)
  _ = members[1].quit()
  expect village_count() == 1
  _ = members[0].quit()
  expect village_count() == 0
}

// The server can have read a line from the old connection just before the new one took over.
test "nothing that a superseded connection does counts" with Shared = new() {
  var old_members: List<Member> = [join("cove", "ann", none)]
  key = old_members[0].take_outbox().text.words().last().map(word => copy word) else panic("no key")
  old_members[0].act(:start)
  member = rejoin("cove", "ann", key)
  expect member.take_outbox().text.contains("Your turn (1 of 3)")

  old_members[0].act(:pass)
  old_members[0].tell("hello")
  expect old_members[0].take_outbox() == Outbox.superseded()
  expect old_members[0].quit() == Outbox.superseded()
  old_members.clear()
  expect not member.has_output()
  member.act(:look)
  expect member.take_outbox().text.contains("Your turn (1 of 3)")
}
