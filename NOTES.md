# Notes

## Open questions about the spec
- Does "wide weak mesh or small strong mesh" describe the holes or the net? It's taken as both: a
  wide net covers more of the village and lets small fish through, and a small one stops them all.
- Do fish land one at a time? They're taken to fall together, so a net is judged once, on all that
  reaches it, and the order of the fish never matters. What a torn net dumps falls straight down.
- What does a rooftop have to do with a net's height? Each is taken to have a pole, and a net can
  hang no higher than the shorter of the two poles that it's tied to.

## Rules that must always hold
1. Every fish ends in exactly one net or on the ground.
2. A falling fish stops at the highest intact net beneath it whose mesh is fine enough.
3. A net tears only when its load exceeds its strength.
4. My score is what my intact nets hold, and the report says truly where each dumped fish went.
5. My clue is true, and nobody is shown it, or the waterspout, before the fish fall.
6. Nobody strings a net out of turn, above its poles, or through another net.
7. A villager who leaves, dawdles or stops reading can't hold up the game.
