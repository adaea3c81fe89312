# Nets Over the Village

This is a server for a placement game under a rain of fish, which one to four people and computers
play over TCP. A waterspout is coming, and each villager has a private clue about where it will
burst. You take turns stringing nets between the rooftops. High nets catch first, an overloaded one
dumps everything onto those below, and the heaviest catch wins.

## A first game

Build the server and start it. It saves nothing, so each run begins with no villages.

    stet build
    tmp/main --listen 127.0.0.1:9000

Connect with any line-by-line client, such as `nc 127.0.0.1 9000`. These lines play a whole game on
your own:

    join cove ann
    start
    net C3 F6 wide
    net G4 H6 small 1
    pass

That founds a village called cove with you in it as ann, strings two nets, and passes your last turn.
Then the fish fall, and you can type `start` to play again. For a rival, first have a friend type
`join cove bob`, or type `invite gull hard` to add a computer.

`look` shows the map and your clue, `rules` explains the game, `help` lists the commands, and `quit`
leaves.

## How to play

Any villager can type `start`, which seats everyone who's there in a random order. The village has 10
by 10 rooftops, from A1 to J10, and each has a pole from 1 to 6 high. Your clue lists a few squares,
and the spout will burst over one of them. The others have different clues, so watch where they
string their nets. Each game has new poles and a new spout, and no score carries over.

Everyone gets three turns, in each of which they string a net or `pass`. After two minutes, your turn
is passed for you. `net ROOF ROOF MESH [HEIGHT]` ties a net to two rooftops, which become its opposite
corners. It hangs as high as the shorter of their poles, or lower if you give a height. Nets at the
same height can't share a square. If your net is refused, it's still your turn.

| Mesh | Covers up to | Bears | Stops |
|-|-|-|-|
| wide | 20 squares | 45 kg | tuna (15 kg) and cod (5 kg) |
| small | 6 squares | 60 kg | those, herring (2 kg) and sprats (1 kg) |

After the last turn, 190 kg of fish fall within two squares of the spout. Each stops in the highest
net that can stop it. A net with more than it can bear tears, and its load falls straight down. A
report follows the fish, like this:

    net 1 (ann, wide, D3-G6, height 4) takes 70 kg (3 tuna, 5 cod).
      Through the mesh: 31 kg (9 herring, 13 sprats).
      It TEARS, since it can bear only 45 kg!
      -> into bob's net 2: 40 kg (2 tuna, 2 cod)
      -> to the ground: 30 kg (1 tuna, 3 cod)
    net 2 (bob, small, E4-F6, height 2) takes 54 kg (2 tuna, 2 cod, 4 herring, 6 sprats).
      It holds for bob.

Your catch is what your intact nets hold. Equal catches share the win, and nobody wins with nothing.
If you leave during a game, your turns are skipped, but your nets stay up and can still win.

Whoever joins during a game watches it, with no clue. The others hear of their arrival straight after
the report.

## Computers

Between games, any villager can type `invite NAME easy` or `invite NAME hard` to give an empty place
to a computer, and `dismiss NAME` to send any computer away. It stays from game to game, has a clue of
its own, moves within two seconds, and can win. It knows only what a person in its seat would be shown.

- An **easy** one strings a random legal net over at least one of its clue's squares.
- A **hard** one imagines 128 storms that fit its clue, drops them on the nets that are up, and strings
  the net that would add most to its catch. It averages about 83 kg against someone who only passes,
  and beats an easy one in about 88% of games.

People come first. Between games, someone who joins a full village takes the place of its most
recently invited computer. A village vanishes, with its computers and any game, when its last person
leaves.

## Talking

`say TEXT` talks to your village at any time. After ann types `say Wait for Di, OK?`, everyone there
hears `ann says: Wait for Di, OK?`.

- A message has 1 to 200 plain characters, from the space to `~` in ASCII. A longer one is refused whole,
  as is any line of over 256 bytes, and you keep your place. Before you join, such a line closes the
  connection.
- You can be heard five times in ten seconds. Refused messages don't count. The count lasts through a
  drop, a `rejoin` and a new game, but leaving and joining again resets it.
- During a game, watchers hear everyone, but players don't hear watchers. A watcher is reminded of
  that after each message that's heard.
- Talk isn't kept, so you miss what's said before you join or while you're cut off. Computers neither
  talk nor listen.
- Nothing checks what you say. You can bluff about your clue, but keep your key and the password to
  yourself.

## Passwords, and coming back

`join cove ann t7qk2vw9hd4mzr6x` founds a village with a password, which everyone else then has to
give. Each welcome says that the village is closed. A village stays closed, or open, until it vanishes.

Each welcome ends with a line to keep, such as `rejoin cove ann 4k0x9qmw27ab`, whose last word is your
key. If your connection ends during your game, or between games within ten seconds of the report, your
seat is held for 60 seconds, or until a new game starts. Your turns go on meanwhile. Typing that line
on a new connection gets your seat back, with no password. It also works while your old connection
still seems alive, and closes that one. Between games, it shows the village's last report.

## Limits

- Whoever says their key gives away their place.
- Passwords and keys travel unencrypted, so anyone who can watch the network can use them.
- An open village is open to anyone, who can fill its places or take several clues.
- Guesses at a password aren't slowed down. One connection can make 700,000 a second or more, which
  tries every five-character password in a minute and a half. So make up a long one. It can have 16
  letters or digits.
- The server holds at most 1,000 seats, whoever they're for. Beyond that, a drop is a leaving at once.
  One client can use them all up.
- One client can also take all of the server's connections. A full server refuses you even if it's
  holding your seat, so a drop can then cost you the game. An overloaded one can slow your game.
- Someone inside a village can flood watchers, or anyone between games, by leaving and joining or by
  inviting and dismissing. That can scroll a map away, or get a slow reader dropped.
- A long message can wrap on your screen, so that its end looks like news.

## What's proved

These rules are proved for every input. They're about what a village decides when it's asked, and
whom it tells. They don't rule out an internal error, which undoes the change that it's in.

- **The storm.** Every fish ends in exactly one net or on the ground, and stops at the highest intact
  net beneath it whose mesh is fine enough. A net tears exactly when its load exceeds its strength. A
  catch is the weight in that player's intact nets, and the heaviest wins, unless that's nothing.
- **Nets and turns.** A net goes up exactly when it's legal and it's that player's turn. A turn ends
  only when its player moves or leaves, or the server finds that their two minutes are up, and nothing
  extends it. The fish fall only after three rounds.
- **Clues.** Every clue is true. From the deal to the burst, a village tells you nothing about the spout
  or anyone else's clue, beyond your own clue and what the others do and say. The proof says nothing
  of how long a reply takes.
- **Watchers.** Until the report, nothing that a watcher or an outsider asks of a village changes its
  game, or what a player is told. They can still slow or fill the server.
- **Passwords and keys.** A newcomer gets in exactly when they have the right password, a free name and
  a place. A `rejoin` works exactly when it has that villager's key, and they haven't been cut off for
  60 seconds. Nothing else gives their place to another connection.
- **Talk.** A message is one line of plain characters that begins with its speaker's name. It's told to
  everyone in its village, except that players don't hear a watcher, and to nobody in another. A
  well-formed one is refused exactly when its speaker has been heard five times in the past ten seconds,
  and since they joined.
- **Computers.** A computer's net is always legal. Given the same luck, it picks the same move whatever
  the spout and the others' clues are. No key gets its place.

`stet prove --list-claims` gives these and the smaller claims in full.

## What's only tested

- The server passes on each command with the right sender and time, and sends each piece of news once,
  to the right connection, even when many people act at once.
- Turns and held seats run out on time, and computers move promptly. The right drops hold a seat, a
  connection that's been taken over no longer counts, and a village vanishes with its last person.
- Commands are read correctly, and no part of a line that's too long is obeyed or heard. The server
  keeps its limits and timeouts, and shuts down cleanly.
- A deal seats everyone, follows the odds, and gives nothing away by its poles or its order of play.
  Keys are random, and the numbers for each mesh and fish are as above.
- The maps, the clues, the report and the other replies are worded truly, and a message is heard as
  it was typed, after "says:". Every ending of a game sends its report and announces the watchers.
- A computer plays at the level that you invited, and a hard one plays well.
