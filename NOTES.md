# Notes

## Open questions about the spec
- Does "wide weak mesh or small strong mesh" describe the holes or the net? It's taken as both: a
  wide net covers more of the village and lets small fish through, and a small one stops them all.
- Do fish land one at a time? They're taken to fall together, so a net is judged once, on all that
  reaches it, and the order of the fish never matters. What a torn net dumps falls straight down.
- What does a rooftop have to do with a net's height? Each is taken to have a pole, and a net can
  hang no higher than the shorter of the two poles that it's tied to.
- Should a village be closed to strangers? It isn't, so anyone who knows its name can fill its free
  places and sit silent for good, or join under several names to get several clues. A password
  for the village would keep them out.
- Should a player whose connection drops get their seat back? They don't, since nothing shows that
  it's the same person. Their name also stays taken until the server notices the drop.

## Rules that must always hold
1. Every fish ends in exactly one net or on the ground.
2. A falling fish stops at the highest intact net beneath it whose mesh is fine enough.
3. A net tears only when its load exceeds its strength.
4. My score is what my intact nets hold, and the report says truly where each dumped fish went.
5. My clue is true, and nobody is shown it, or the waterspout, before the fish fall.
6. Nobody strings a net out of turn, above its poles, or through another net.
7. A villager who leaves, dawdles or stops reading can't hold up the game.
8. During a game, nothing that a watcher or an outsider does reaches a player.

## Other rules
- A name, of a player or a village, is 1 to 16 ASCII letters or digits. Case is ignored everywhere.
- Anyone may join a village that has room. It vanishes when its last villager leaves.
- Any villager may start a game, which seats everyone present in a random order that repeats each round.
- Each game has new poles and a new spout, and no score carries over.
- The spout bursts over a square from C3 to H8, and always drops 4 tuna, 14 cod, 18 herring and 24 sprats.
  Each of those squares is equally likely. A fish drifts -2 to 2 columns, and rows, with odds of 1:2:3:2:1.
- A clue is a track two squares wide that holds 3 to 12 possible squares, and each player's runs a
  different way. With two players they run north-south and west-east. A third and a fourth are diagonal.
- If a track runs along the edge of C3-H8, each square on its outer line is twice as likely as one
  on its inner line.
- Only a net's two tied poles limit its height. It passes over or around any others.
- A refused net doesn't cost the turn. After two minutes, the turn is passed for you.
- If you leave or your connection drops, your nets stay up and can still win, but your turns are skipped.
- Whoever joins during a game watches it with no clue, even under the name of a player who left.
  Nobody else is told when a watcher arrives or leaves during a game.
- Equal catches share the win, and nobody wins with nothing.
- A connection is closed after a line over 256 bytes, when it falls 32 KB of news behind, when it
  reads nothing of what's being written for a minute, or after ten silent minutes before joining or in mid-line.
- When the server is full, a newcomer is refused, or takes the place of a stranger who has yet to
  type anything.
