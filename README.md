# Nets Over the Village

A placement game under a rain of fish, for one to four people and computers, over TCP. A waterspout
is coming, and each villager has a private clue about where it will burst. You take turns stringing
nets between the rooftops. High nets catch first, an overloaded one dumps everything onto those
below, and the heaviest catch wins.

## Running it

    stet build
    tmp/main --listen 127.0.0.1:9000

Each player connects with any line-by-line client, such as `nc 127.0.0.1 9000`. Those who join the
same village play together, and on your own you can play a computer. Type each of the last three lines
when your turn comes, and pick another spot if gull's net is in the way:

    join cove ann
    invite gull hard
    start
    net C3 F6 wide
    net G4 H6 small 1
    pass

`rules` explains the game, `help` lists the commands, `look` shows the map and your clue, and `quit`
leaves. Nothing is saved.

## Talking

`say TEXT` talks to your village, between games or during one, whoever's turn it is. After ann types
`say Wait for Di, OK?`, everyone there hears `ann says: Wait for Di, OK?`.

- A message has 1 to 200 plain characters, from the space to `~` in ASCII. A whole line of over 256
  bytes closes the connection, as it does for any command.
- You can be heard five times in ten seconds. Refused messages don't count, and `rejoin` doesn't reset
  the count. Leaving and joining again does.
- During a game, watchers hear everyone, but players don't hear watchers.
- Talk isn't kept, so you miss what's said while you're cut off. Computers neither talk nor listen.
- Nothing checks what you say. You can bluff about your clue, but keep your key to yourself.

## Computers

Between games, any villager can type `invite NAME easy` or `invite NAME hard` to give an empty place
to a computer, and `dismiss NAME` to send it away. It stays from game to game, has a clue of its own,
moves within two seconds, and can win. It knows only what a person in its seat would be shown.

- An **easy** one strings a random legal net over at least one of its clue's squares.
- A **hard** one imagines 128 storms that fit its clue, drops them on the nets that are up, and strings
  the net that would add most to its catch. It averages about 83 kg against someone who only passes,
  and beats an easy one in about 88% of games.

People come first. Between games, someone who joins a full village takes the place of its most
recently invited computer. A village vanishes, with its computers, when its last person leaves.

## Passwords, and coming back

`join cove ann t7qk2vw9hd4mzr6x` founds a village with a password, which everyone else then has to
give. It lasts until the village vanishes.

Each welcome ends with a line to keep, such as `rejoin cove ann 4k0x9qmw27ab`. If your connection
ends during your game, your seat is held for 60 seconds, or until a new game starts, and typing that
line on a new connection gets it back. Your turns go on meanwhile. It also works while your old
connection still seems alive, and closes that one. Between games, it shows the village's last report.

The limits:
- Passwords and keys travel unencrypted, so anyone who can watch the network can use them.
- An open village is open to anyone, who can fill its places or take several clues.
- Guesses at a password aren't slowed down. One connection can make 700,000 a second or more, which
  tries every five-character password in a minute and a half. So make up a long one. It can have 16
  letters or digits.
- The server holds at most 1,000 seats, whoever they're for. Beyond that, a drop is a leaving at once.
  One client can use them all up, which is the one way for an outsider to affect your game.

## The game

The village is 10 by 10 rooftops, each with a pole from 1 to 6 high. Everyone gets three turns.
`net ROOF ROOF MESH [HEIGHT]` ties a net to two rooftops, which become its opposite corners. It hangs
as high as the shorter pole, or lower if you give a height. Nets at the same height can't share a
square.

| Mesh | Covers up to | Bears | Stops |
|-|-|-|-|
| wide | 20 squares | 45 kg | tuna (15 kg) and cod (5 kg) |
| small | 6 squares | 60 kg | those, herring (2 kg) and sprats (1 kg) |

Then 190 kg of fish fall within two squares of the spout, and a report follows them down:

    net 1 (ann, wide, D3-G6, height 4) takes 70 kg (3 tuna, 5 cod).
      Through the mesh: 31 kg (9 herring, 13 sprats).
      It TEARS, since it can bear only 45 kg!
      -> into bob's net 2: 40 kg (2 tuna, 2 cod)
      -> to the ground: 30 kg (1 tuna, 3 cod)
    net 2 (bob, small, E4-F6, height 2) takes 54 kg (2 tuna, 2 cod, 4 herring, 6 sprats).
      It holds for bob.

## What's proved

These hold for every input, but only say what a call does if it returns. A panic fails the one
change that it's in.

**The storm**
- Every fish ends in exactly one net or on the ground.
- A fish stops at the highest intact net beneath it whose mesh is fine enough, and reaches the
  ground only if there's none.
- A net tears when its load exceeds its strength, and only then.
- A score is the weight in that player's intact nets. Players are ranked by it, and the winners are
  all those with the heaviest catch, unless that's nothing.
- The report's list of what a torn net dumped has each fish once, beside the very next net that it
  fell into, or the ground. Its list of what slipped through a net has just the fish that got that
  far and were too small. Putting these lists, the scores and the winners into words is only tested.

**Nets and turns**
- A net goes up if it's that player's turn and it's tied to two rooftops, within its mesh's size, no
  higher than its poles and clear of other nets at its height, and only then. It hangs just where
  and as high as was asked. A refused move leaves the game as it was.
- Each move passes the turn on in the order of play, skipping only those who have left. The game is
  over after three rounds, and the fish don't fall before then.
- No move takes down a net, and passing and leaving keep the nets just as they were.
- The player to move is always in the village. Their turn ends when they move or leave, or when the
  village is checked after their two minutes. Nothing else ends it or extends it, and dropping and
  coming back leave the game just as it was. That the server makes that check on time, and notices a
  dropped connection, is only tested.
- The news that a village holds for a slow reader never passes 32 KB, plus a goodbye. That doesn't
  count what their connection is already sending.

**Watchers, passwords and keys**
- During a game, someone who isn't playing can join, leave, rejoin or type any command, and it
  changes neither the game nor what any player is told. Other watchers hear only what they `say`. They
  do share the server, and its 1,000 held seats.
- A village lets a newcomer in if they give just the password that it was founded with, or none if it
  has none, and the name is free, and there's room or, between games, a computer to make way, and only
  then. Without the password, the refusal is about that alone. Nobody inside hears of any refusal.
- A `rejoin` gets a villager's place if it has the key that they joined with, and they haven't been
  cut off for 60 seconds, and only then. Nothing else gives their place to another connection. A
  refused one changes nothing in the village.
- Nobody else is told of a seat being held or of a return, and when someone joins, the others are
  told at most their name, and that of a computer that made way. After that, the key is kept like the
  password, in a type that can't be printed.
- The seats that a village finds to have lapsed are just those held for 60 seconds, and none is held
  into a new game. That the server then makes those players leave is only tested.

**Talk**
- A message is added once to the news of everyone in the village, except that players don't hear a
  watcher. If its speaker has been heard five times in the past ten seconds, and only then, it's
  refused instead, which only they hear and which isn't counted. A drop or a `rejoin` keeps the count.
- Talking leaves the game just as it was, including whose turn it is and when that runs out.
- What's heard is one line of plain characters, whose first word is the speaker's name.
- A change to one village, such as a message, changes no other, nor what anyone there is told. That a
  connection speaks under its own name, in its own village, is only tested.

**Computers**
- Given the same luck, a computer picks the same move whatever the spout and the others' clues are.
  That luck is freshly drawn from the system's random numbers for each move.
- A computer's net is always legal, so when it's asked to move, its turn ends. It never moves for a
  person. That the server asks it promptly, and that it answers, is only tested.
- An easy computer's net covers a square of its clue. That it passes only when it must is only tested.
- No key gets a computer's place. `dismiss` removes only the computer that it names, and only between
  games. A newcomer displaces only the latest computer, and the others hear of the leaving first.

**Clues and secrets**
- The spout bursts over one of the squares that each clue lists, and its fish fall within two
  squares of there.
- Until the burst, nothing that a village tells a player or a watcher depends on the spout or on
  anyone else's clue, given their own clue and what everyone does and when. That includes refusals,
  and what they're shown on coming back. A computer's nets are among the things that everyone does,
  so they hint at its clue just as a person's do. So is talk, in which a player can give away their own.
  The proof (src/village_secrecy.stet) begins once a game has been dealt, and ends where a
  villager's news is handed to their connection. It says nothing of how long a reply takes.
- Each game is dealt a seed that's freshly drawn from the system's random numbers. That the spout
  comes from that seed, and the poles don't, is only tested.

## What's only tested

- Dealing a game: that it seats everyone, gives nothing away, and has new poles and a new order of
  play that say nothing about the spout.
- The odds: that the spout favors no square, that fish fall thickest in the middle, and that any
  square that a clue lists can be the one.
- The numbers for each mesh and each fish, and how many fish there are.
- The wording of the maps, the clues and the report, and that a village sends the report of the
  game that was played. The report is compared word for word with a plain model.
- That keys are random, that the welcome gives the right one, and what a returning player is shown,
  including the last report.
- That a village vanishes with its last person, the replies to `invite` and `dismiss`, and that no news
  is kept for a computer.
- That a message is heard as it was typed, the refusals for its text, and that `look`, `join` and
  `rejoin` show no talk.
- That an easy computer's choices vary, and how well a hard one plays, over 2,000 games on the real
  server. Its forecast is compared with a plain model.
- Which endings of a connection hold a seat, the limit of 1,000, and that a connection which has been
  taken over is closed and no longer counts.
- Reading commands, and the server itself: that news reaches only its own connection, its limits
  and timeouts, a full server, a shutdown, players acting at once, and 100 games side by side, of people
  or of hard computers.
