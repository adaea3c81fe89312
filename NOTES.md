# Notes

## Open questions about the spec
- Should the `rules` command list the limits? The owner asked for four limits in "README.md and the
  rules", which could mean that command or the rules below. For now both give them.

## Rules that must always hold
1. Every fish ends in exactly one net or on the ground.
2. A falling fish stops at the highest intact net beneath it whose mesh is fine enough.
3. A net tears only when its load exceeds its strength.
4. My score is what my intact nets hold, and the report says truly where each dumped fish went.
5. My clue is true, and nobody is shown it, or the waterspout, before the fish fall.
6. Nobody strings a net out of turn, above its poles, or through another net.
7. A villager who leaves, dawdles or stops reading can't hold up the game.
8. Until the report, nothing that a watcher or an outsider does reaches a player. The exception is that
   everyone shares the 1,000 held seats, so one client can use them up.
9. Only my key gets my seat and my clue, nobody else is shown it, and only the password gets a
   newcomer into a closed village.
10. Dropping and coming back never gives anyone more time or another turn.
11. A computer knows only what a person in its seat would be shown. Its moves never depend on the
    spout or on anyone else's clue.
12. A computer obeys every rule about nets and turns, and never holds up a game.
13. Nobody can take a computer's seat or see its clue, and computers alone never keep a village alive.
14. A message never reaches anyone outside its village.
15. Talking changes nothing in the game, including whose turn it is and the time that they have left.
16. A message is always one line of plain characters under its speaker's own name, so it can't pass
    for the server's news or for someone else's words.
17. No part of a line that's too long is ever obeyed or heard.

The owner accepts these limits to them:
- A full or overloaded server can slow a game, or refuse a player whose seat is held (7, 8 and 12).
- Someone inside a village can flood watchers, or anyone between games, by leaving and joining or by
  inviting and dismissing (8 protects only players).
- Whoever says their key gives away their place (9).
- A long message can wrap on a screen so that its end looks like news (16).

## Other rules
- A name, of a player or a village, is 1 to 16 ASCII letters or digits, and so is a password. Case
  is ignored everywhere but in a message.
- A village is closed if its founder gave a password, and otherwise open. It stays so until it
  vanishes. A password is never shown, and guesses at one aren't slowed down.
- Every welcome by `join` to a closed village says that it's closed, just before the line with the key.
  `rejoin` and `look` don't.
- A village vanishes, with its computers and any game, when its last person leaves. Watchers and
  those with held seats count as people.
- A closed village refuses a wrong or missing password, and an open one refuses any password. That
  comes before the refusals for a taken name or a full village, and nobody inside hears of it.
- Any villager may start a game, which seats everyone present in a random order that repeats each round.
- Each game has new poles and a new spout, and no score carries over.
- The spout bursts over a square from C3 to H8, and always drops 4 tuna, 14 cod, 18 herring and 24 sprats.
  Each of those squares is equally likely. A fish drifts -2 to 2 columns, and rows, with odds of 1:2:3:2:1.
- The fish fall together, so a net is judged once, on all that reaches it, and the order of the fish
  never matters. What a torn net dumps falls straight down.
- A clue is a track two squares wide that holds 3 to 12 possible squares, and each player's runs a
  different way. With two players they run north-south and west-east. A third and a fourth are diagonal.
- If a track runs along the edge of C3-H8, each square on its outer line is twice as likely as one
  on its inner line.
- Wide and small describe both the holes and the net: a wide net covers more of the village and lets
  small fish through, and a small one stops them all.
- Each rooftop has a pole, and a net can hang no higher than the shorter of the two that it's tied
  to. It passes over or around any others.
- A refused net doesn't cost the turn. After two minutes, the turn is passed for you.
- If you leave, your nets stay up and can still win, but your turns are skipped.
- Whoever joins during a game watches it with no clue, even under the name of a player who left.
  Nobody else is told when a watcher arrives or leaves during a game. Straight after the report,
  however the game ended, each watcher who's still there is announced to everyone else, in the order
  that they joined. Those lines aren't part of the report that `rejoin` shows.
- Equal catches share the win, and nobody wins with nothing.
- Each `join` gets a new key of 12 random letters or digits, which is good until that villager leaves.
- A player whose connection ends during their game, other than by `quit`, is cut off. They keep their
  name, place, seat and clue for 60 seconds, and their turns come as usual. Then they leave, or sooner
  if a new game starts. Each drop has its own 60 seconds.
- Anyone whose connection ends, other than by `quit`, less than ten seconds after their village's report
  and before its next game, is cut off in the same way. That includes someone who watched the game, or
  joined after it.
- Anyone else whose connection ends leaves at once, and so does anyone if 1,000 seats are held already.
- `rejoin` needs the key and no password. Between games it shows the village's last report, if it has
  one, and then it shows what `look` does. Other news that they missed isn't repeated.
- `rejoin` also takes over from a connection that still seems alive, in a game or not. That one is
  told so and closed, and nothing that it sends afterwards counts, nor does its closing.
- Nobody else is told of a drop or a return. A wrong village, name or key gets one and the same
  refusal, however it's written, and changes nothing.
- Between games, any villager may invite a computer, or dismiss any computer. It takes a name and one
  of the four places, stays from game to game, and has no key. Its arrival and "In the village:" give
  its level, and all other news has its plain name.
- `invite` and `dismiss` are refused for, in order: a wrong form, a bad name, not having joined, a game
  under way, and then a taken name or a full village, or no such computer. Only the sender hears.
- Between games, a `join` that would fail only because the village is full takes the place of its
  most recently invited computer. The others hear the leaving, and then the arrival.
- A computer is seated like a person, and can win. It moves within two seconds, even with 100 villages
  of three hard ones playing at once, and people's commands are still answered within a second.
- An easy computer picks evenly among the legal nets that cover one of its clue's squares, and passes
  only if there's none.
- A hard computer averages at least 65 kg against a person who only passes. With an easy one seated
  too, it catches more than that one in at least 75% of games.
- `say TEXT` works at any time. The village, with the speaker, hears "NAME says: TEXT" at once, in order
  with its other news. During a game, only watchers hear a watcher, who alone is told so straight
  after each message that's heard.
- TEXT is the rest of the line as typed, without the spaces, tabs, carriage returns or form feeds at
  either end. It has 1 to 200 characters, from the space to `~`. What it says isn't checked, so a
  villager can bluff, or give away their own clue, their key or the password.
- `say` is refused for, in order: no text, bad text, not having joined, and having been heard five
  times in the past ten seconds. Only the sender hears, and a refused message doesn't count.
- A message stops counting at ten seconds exactly. The count lasts through a drop, a `rejoin` and a new
  game, but whoever leaves and joins again is a new villager, with none.
- Talk isn't kept, so `look`, `join` and `rejoin` show none of it. Computers neither talk nor listen.
- Turns and held seats are checked once a second, so the news of either running out can be that
  late. A key stops working at 60 seconds exactly.
- A line may have 256 bytes, not counting its ending. A villager's longer one is refused whole when it
  ends, as a bad message if the first word of its first 256 bytes is `say`, and otherwise as too long.
  Only they hear, it counts as neither a message nor a turn, and their news keeps coming meanwhile.
  Before joining, a longer line closes the connection.
- A connection is closed when it falls 32 KB of news behind, when it reads nothing of what's being
  written for a minute, or after ten silent minutes before joining or in mid-line. Each of those is a
  drop like any other.
- When the server is full, a newcomer is refused, or takes the place of a stranger who has yet to
  type anything.
