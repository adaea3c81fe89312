fn village_count() -> Int { shared_state.read(Shared, state => state.villages.size()) }

test "a village vanishes with its last villager, even in the middle of a game" with Shared = new() {
  var members: List<Member> = [join("cove", "ann", none), join("cove", "bob", none)]
  members[0].act(:start)
  _ = members.pop()
  expect village_count() == 1
  _ = members.pop()
  expect village_count() == 0
}
