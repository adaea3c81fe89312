# Notes

## Rules that must always hold
1. Every fish ends in exactly one net or on the ground.
2. A falling fish stops at the highest intact net beneath it whose mesh is fine enough.
3. A net tears only when its load exceeds its strength.
4. My score is what my intact nets hold, and the report says truly where each dumped fish went.
5. My clue is true, and nobody is shown it, or the waterspout, before the fish fall.
6. Nobody strings a net out of turn, above its poles, or through another net.
7. A villager who leaves, dawdles or stops reading can't hold up the game.
8. Until the report, nothing that a watcher or an outsider does reaches a player. The exception is that
   everyone shares the 1,000 held seats, so one client can use them up.
9. Only my key gets my seat and my clue, nobody else is shown it, and only the password gets a
   newcomer into a closed village.
10. Dropping and coming back never gives anyone more time or another turn.
11. A computer knows only what a person in its seat would be shown. Its moves never depend on the
    spout or on anyone else's clue.
12. A computer obeys every rule about nets and turns, and never holds up a game.
13. Nobody can take a computer's seat or see its clue, and computers alone never keep a village alive.
14. A message never reaches anyone outside its village.
15. Talking changes nothing in the game, including whose turn it is and the time that they have left.
16. A message is always one line of plain characters under its speaker's own name, so it can't pass
    for the server's news or for someone else's words.
17. No part of a line that's too long is ever obeyed or heard.

The owner accepts the limits in README.md as exceptions to rules 7, 8, 9, 12 and 16.

## Other rules
These are the ones that neither SPEC.md nor README.md gives.

### Joining and watching
- A name, of a villager or a village, is 1 to 16 ASCII letters or digits, and so is a password. Case is
  ignored everywhere but in a message.
- A closed village refuses a wrong or missing password, and an open one refuses any password. That
  comes before the refusals for a taken name or a full village, and nobody inside hears of it.
- A password is never shown. A welcome says that its village is closed just before the line with the
  key, and `rejoin` and `look` don't say so.
- Watchers and those with held seats count as people, and so keep a village alive.
- Someone who joins under the name of a player who left is a watcher too. Nobody is told when a watcher
  comes or goes during a game. However it ends, those who are still there are announced in the order that
  they joined. Those lines aren't part of the report that `rejoin` shows.

### The game
- The order of play is the same in each round.
- The spout bursts over a square from C3 to H8, each as likely as the next, and always drops 4 tuna,
  14 cod, 18 herring and 24 sprats. A fish drifts -2 to 2 columns, and rows, with odds of 1:2:3:2:1.
- The fish fall together, so a net is judged once, on all that reaches it, and their order never matters.
- A clue is a track two squares wide that holds 3 to 12 possible squares, and each player's runs a
  different way. With two players they run north-south and west-east. A third and a fourth are diagonal.
  If a track runs along the edge of C3-H8, each square on its outer line is twice as likely as one on
  its inner line.
- Only the two poles that a net is tied to limit its height. It passes over or around any others.

### Drops and keys
- Each `join` gets a new key of 12 random letters or digits, which is good until that villager leaves.
- A drop is any ending of a connection but `quit`. One that's less than ten seconds after the report
  holds anyone's seat, even if they watched the game or joined after it. A held seat keeps its name,
  place and clue, each drop has its own 60 seconds, and the villager leaves when the hold ends. Any drop
  that holds no seat is a leaving at once. Nobody else is told of a held seat or a return.
- `rejoin` ends by showing what `look` does, and repeats no missed news but the report. A connection that
  it takes over is told so, and nothing that it sends afterwards counts, nor does its closing. A wrong
  village, name or key gets one and the same refusal, however it's written, and changes nothing.
- Turns and held seats are checked once a second, so the news of either running out can be that late.
  A key stops working at 60 seconds exactly.

### Computers
- A computer takes up a name, and has no key. Its arrival and "In the village:" give its level, and all
  other news has its plain name.
- `invite` and `dismiss` are refused for, in order: a wrong form, a bad name, not having joined, a game
  under way, and then a taken name or a full village, or no such computer. Only the sender hears.
- A computer makes way only for a `join` that nothing else refuses. The others hear the leaving, and
  then the arrival.
- A computer's two seconds hold even with 100 villages of three hard ones playing at once, and people's
  commands are still answered within a second.
- An easy computer picks evenly among the nets that it may choose, and passes only if there's none. A
  hard one must average at least 65 kg against a person who only passes. With an easy one seated too, it
  must catch more than that one in at least 75% of games.

### Talk
- A message is the rest of the line as typed, without the spaces, tabs, carriage returns or form feeds
  at either end. It's heard at once, in order with the village's other news.
- `say` is refused for, in order: no text, bad text, not having joined, and talking too often. Only the
  sender hears. A message stops counting at ten seconds exactly.

### Connections
- A line's 256 bytes don't include its ending. A villager's longer one is refused when it ends, as a bad
  message if the first word of its first 256 bytes is `say`, and otherwise as too long. Only they hear,
  it counts as neither a message nor a turn, and their news keeps coming meanwhile.
- A connection is dropped when it falls 32 KB of news behind, when it reads nothing of what's being
  written for a minute, or after ten silent minutes before joining or in mid-line.
- When the server is full, a newcomer is refused, or takes the place of a stranger who has yet to type
  anything.
