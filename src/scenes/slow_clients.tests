// Clients that stop reading or typing.
import server/scenarios { close, wait, write_bytes }
import ../main { with_server }
import ../replies { greeting, silent_goodbye }
import ./clients { gather, receive, send, start_game }

test "a player who stops reading doesn't hold up the others" with scenarios {
  with_server(() => {
    [first, second] = start_game(gather(["ann", "bob"]))

    // The first player asks for far more maps than a socket holds, and reads none of them. They're
    // cut off after a minute, and leave after another.
    _ = write_bytes(first.name, "pass\n" + "look\n".repeat(500), 0s)
    wait(30s)
    _ = send(second.name, "pass\n")
    wait(85s)
    expect receive(second.name) == ""
    wait(10s)
    expect receive(second.name).starts_with("{first.name} leaves.\n")
    expect send(second.name, "look\n").contains("Your turn (2 of 3)")
  })
}

test "a villager who falls 32 KB behind on the news is dropped" with scenarios {
  with_server(() => {
    _ = gather(["ann", "bob"])

    // Bob's socket is full, so the news of all these games piles up, well within his minute.
    _ = write_bytes("bob", "rules\n".repeat(100), 0s)
    for round in 0..1100 {
      _ = write_bytes("guest", "join cove guest{round.zero_pad(11)}\nquit\n", 1ms)
      close("guest")
    }

    expect receive("bob").ends_with("You fell too far behind. Goodbye.\n")
    expect receive("ann").ends_with("bob leaves.\n")
  })
}

test "a player who stops in mid-line loses their turns, and later their connection" with scenarios {
  with_server(() => {
    [first, second] = start_game(gather(["ann", "bob"]))
    expect send(first.name, "net c3") == ""
    wait(2m)
    expect receive(second.name).starts_with("{first.name} is out of time.\n")
    wait(8m + 50s)
    expect not receive(second.name).contains("leaves")
    wait(10s)
    expect receive(second.name).contains("{first.name} leaves.\n")
  })
}

test "a silent stranger is dropped, but a villager may wait for friends" with scenarios {
  with_server(() => {
    _ = gather(["ann"])
    expect receive("stranger") == greeting
    wait(590s)
    expect receive("stranger") == ""
    wait(20s)
    expect receive("stranger") == silent_goodbye
    wait(1h)
    _ = gather(["bob"])
    expect receive("ann") == "bob arrives.\n"
  })
}
