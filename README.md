# Nets Over the Village

A placement game under a rain of fish, for one to four players over TCP. A waterspout is coming, and
each villager has a private clue about where it will burst. You take turns stringing nets between
the rooftops. High nets catch first, an overloaded one dumps everything onto those below, and the
heaviest catch wins.

## Running it

    stet build
    tmp/main --listen 127.0.0.1:9000

Each player connects with any line-by-line client, such as `nc 127.0.0.1 9000`. Those who join the
same village play together, and you can try it alone:

    join cove ann
    start
    net C3 F6 wide
    net G4 H6 small 1
    pass

`rules` explains the game, `help` lists the commands, `look` shows the map and your clue, and `quit`
leaves. Nothing is saved, and there are no passwords.

## The game

The village is 10 by 10 rooftops, each with a pole from 1 to 6 high. Everyone gets three turns.
`net ROOF ROOF MESH [HEIGHT]` ties a net to two rooftops, which become its opposite corners. It hangs
as high as the shorter pole, or lower if you give a height. Nets at the same height can't share a
square.

| Mesh | Covers up to | Bears | Stops |
|-|-|-|-|
| wide | 20 squares | 45 kg | tuna (15 kg) and cod (5 kg) |
| small | 6 squares | 60 kg | those, herring (2 kg) and sprats (1 kg) |

Then 190 kg of fish fall within two squares of the spout, and a report follows them down:

    net 1 (ann, wide, D3-G6, height 4) takes 70 kg (3 tuna, 5 cod).
      Through the mesh: 31 kg (9 herring, 13 sprats).
      It TEARS, since it can bear only 45 kg!
      -> into bob's net 2: 40 kg (2 tuna, 2 cod)
      -> to the ground: 30 kg (1 tuna, 3 cod)
    net 2 (bob, small, E4-F6, height 2) takes 54 kg (2 tuna, 2 cod, 4 herring, 6 sprats).
      It holds for bob.

## What's proved

- Every fish ends in exactly one net or on the ground.
- A fish stops at the highest intact net beneath it whose mesh is fine enough, and reaches the
  ground only if there's none.
- A net tears when its load exceeds its strength, and only then.
- A score is the weight in that player's intact nets.
- The spout bursts over a square that fits every player's clue.
- A net goes up only for the player to move, within its mesh's size and no higher than its poles.
  No two nets at one height share a square, and a refused move leaves the game as it was.

## What's only tested

- That a legal net is accepted, the order of turns, and the handling of leavers and slow players.
- That until the burst, what you're sent depends on no secret but your own clue.
- Where the fish scatter, the maps and the report, including where it says that dumped fish went.
- Reading commands, and the server itself, with players acting at once and 100 games side by side.
