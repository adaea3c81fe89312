# Nets Over the Village

A placement game under a rain of fish, for one to four players over TCP. A waterspout is coming, and
each villager has a private clue about where it will burst. You take turns stringing nets between
the rooftops. High nets catch first, an overloaded one dumps everything onto those below, and the
heaviest catch wins.

## Running it

    stet build
    tmp/main --listen 127.0.0.1:9000

Each player connects with any line-by-line client, such as `nc 127.0.0.1 9000`. Those who join the
same village play together, and you can try it alone:

    join cove ann
    start
    net C3 F6 wide
    net G4 H6 small 1
    pass

`rules` explains the game, `help` lists the commands, `look` shows the map and your clue, and `quit`
leaves. Nothing is saved, and there are no passwords.

## The game

The village is 10 by 10 rooftops, each with a pole from 1 to 6 high. Everyone gets three turns.
`net ROOF ROOF MESH [HEIGHT]` ties a net to two rooftops, which become its opposite corners. It hangs
as high as the shorter pole, or lower if you give a height. Nets at the same height can't share a
square.

| Mesh | Covers up to | Bears | Stops |
|-|-|-|-|
| wide | 20 squares | 45 kg | tuna (15 kg) and cod (5 kg) |
| small | 6 squares | 60 kg | those, herring (2 kg) and sprats (1 kg) |

Then 190 kg of fish fall within two squares of the spout, and a report follows them down:

    net 1 (ann, wide, D3-G6, height 4) takes 70 kg (3 tuna, 5 cod).
      Through the mesh: 31 kg (9 herring, 13 sprats).
      It TEARS, since it can bear only 45 kg!
      -> into bob's net 2: 40 kg (2 tuna, 2 cod)
      -> to the ground: 30 kg (1 tuna, 3 cod)
    net 2 (bob, small, E4-F6, height 2) takes 54 kg (2 tuna, 2 cod, 4 herring, 6 sprats).
      It holds for bob.

## What's proved

These hold for every input, but only say what a call does if it returns. A panic fails the one
change that it's in.

**The storm**
- Every fish ends in exactly one net or on the ground.
- A fish stops at the highest intact net beneath it whose mesh is fine enough, and reaches the
  ground only if there's none.
- A net tears when its load exceeds its strength, and only then.
- A score is the weight in that player's intact nets. Players are ranked by it, and the winners are
  all those with the heaviest catch, unless that's nothing.
- The report's list of what a torn net dumped has each fish once, beside the very next net that it
  fell into, or the ground. Its list of what slipped through a net has just the fish that got that
  far and were too small. Putting these lists, the scores and the winners into words is only tested.

**Nets and turns**
- A net goes up if it's that player's turn and it's tied to two rooftops, within its mesh's size, no
  higher than its poles and clear of other nets at its height, and only then. It hangs just where
  and as high as was asked. A refused move leaves the game as it was.
- Each move passes the turn on in the order of play, skipping only those who have left. The game is
  over after three rounds, and the fish don't fall before then.
- No move takes down a net, and passing and leaving keep the nets just as they were.
- The player to move is always in the village. Their turn ends when they move or leave, or when the
  village is checked after their two minutes. Nothing else ends it or extends it. That the server
  makes that check on time, and notices a dropped connection, is only tested.
- The news that a village holds for a slow reader never passes 32 KB, plus a goodbye. That doesn't
  count what their connection is already sending.

**Clues and secrets**
- The spout bursts over one of the squares that each clue lists, and its fish fall within two
  squares of there.
- Until the burst, nothing that a village tells a player or a watcher depends on the spout or on
  anyone else's clue, given their own clue and what everyone does and when. That includes refusals.
  The proof (src/village_secrecy.stet) begins once a game has been dealt, and ends where a
  villager's news is handed to their connection. It says nothing of how long a reply takes.
- Each game is dealt a seed that's freshly drawn from the system's random numbers. That the spout
  comes from that seed, and the poles don't, is only tested.

## What's only tested

- Dealing a game: that it seats everyone, gives nothing away, and has new poles and a new order of
  play that say nothing about the spout.
- The odds: that the spout favors no square, that fish fall thickest in the middle, and that any
  square that a clue lists can be the one.
- The numbers for each mesh and each fish, and how many fish there are.
- The wording of the maps, the clues and the report, and that a village sends the report of the
  game that was played. The report is compared word for word with a plain model.
- Reading commands, and the server itself: that news reaches only its own connection, its limits
  and timeouts, a full server, a shutdown, players acting at once, and 100 games side by side.
