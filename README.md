# Nets Over the Village

A placement game under a rain of fish, for one to four people and computers, over TCP. A waterspout
is coming, and each villager has a private clue about where it will burst. You take turns stringing
nets between the rooftops. High nets catch first, an overloaded one dumps everything onto those
below, and the heaviest catch wins.

## Running it

    stet build
    tmp/main --listen 127.0.0.1:9000

Each player connects with any line-by-line client, such as `nc 127.0.0.1 9000`. Those who join the
same village play together, and on your own you can play a computer. Type each of the last three lines
when your turn comes, and pick another spot if gull's net is in the way:

    join cove ann
    invite gull hard
    start
    net C3 F6 wide
    net G4 H6 small 1
    pass

`rules` explains the game, `help` lists the commands, `look` shows the map and your clue, and `quit`
leaves. Nothing is saved. Whoever joins during a game watches it, and the others hear of their arrival
straight after the report.

## Talking

`say TEXT` talks to your village, between games or during one, whoever's turn it is. After ann types
`say Wait for Di, OK?`, everyone there hears `ann says: Wait for Di, OK?`.

- A message has 1 to 200 plain characters, from the space to `~` in ASCII. A longer one is refused whole,
  as is any line of over 256 bytes, and you keep your place. Before you join, such a line closes the
  connection.
- You can be heard five times in ten seconds. Refused messages don't count, and `rejoin` doesn't reset
  the count. Leaving and joining again does.
- During a game, watchers hear everyone, but players don't hear watchers. A watcher is reminded of
  that after each message.
- Talk isn't kept, so you miss what's said while you're cut off. Computers neither talk nor listen.
- Nothing checks what you say. You can bluff about your clue, but keep your key to yourself.

## Computers

Between games, any villager can type `invite NAME easy` or `invite NAME hard` to give an empty place
to a computer, and `dismiss NAME` to send it away. It stays from game to game, has a clue of its own,
moves within two seconds, and can win. It knows only what a person in its seat would be shown.

- An **easy** one strings a random legal net over at least one of its clue's squares.
- A **hard** one imagines 128 storms that fit its clue, drops them on the nets that are up, and strings
  the net that would add most to its catch. It averages about 83 kg against someone who only passes,
  and beats an easy one in about 88% of games.

People come first. Between games, someone who joins a full village takes the place of its most
recently invited computer. A village vanishes, with its computers, when its last person leaves.

## Passwords, and coming back

`join cove ann t7qk2vw9hd4mzr6x` founds a village with a password, which everyone else then has to
give. Each welcome says that the village is closed, and it stays so until it vanishes.

Each welcome ends with a line to keep, such as `rejoin cove ann 4k0x9qmw27ab`. If your connection
ends during your game, or between games within ten seconds of the report, your seat is held for 60
seconds, or until a new game starts. Typing that line on a new connection gets it back. Your turns go
on meanwhile. It also works while your old connection still seems alive, and closes that one. Between
games, it shows the village's last report.

## Limits

- Whoever says their key gives away their place.
- Passwords and keys travel unencrypted, so anyone who can watch the network can use them.
- An open village is open to anyone, who can fill its places or take several clues.
- Guesses at a password aren't slowed down. One connection can make 700,000 a second or more, which
  tries every five-character password in a minute and a half. So make up a long one. It can have 16
  letters or digits.
- The server holds at most 1,000 seats, whoever they're for. Beyond that, a drop is a leaving at once.
  One client can use them all up.
- One client can also take all of the server's connections. A full server refuses you even if it's
  holding your seat, so a drop can then cost you the game. An overloaded one can slow your game.
- Someone inside a village can flood watchers, or anyone between games, by leaving and joining or by
  inviting and dismissing. That can scroll a map away, or get a slow reader dropped.
- A long message can wrap on your screen, so that its end looks like news.

## The game

The village is 10 by 10 rooftops, each with a pole from 1 to 6 high. Everyone gets three turns.
`net ROOF ROOF MESH [HEIGHT]` ties a net to two rooftops, which become its opposite corners. It hangs
as high as the shorter pole, or lower if you give a height. Nets at the same height can't share a
square.

| Mesh | Covers up to | Bears | Stops |
|-|-|-|-|
| wide | 20 squares | 45 kg | tuna (15 kg) and cod (5 kg) |
| small | 6 squares | 60 kg | those, herring (2 kg) and sprats (1 kg) |

Then 190 kg of fish fall within two squares of the spout, and a report follows them down:

    net 1 (ann, wide, D3-G6, height 4) takes 70 kg (3 tuna, 5 cod).
      Through the mesh: 31 kg (9 herring, 13 sprats).
      It TEARS, since it can bear only 45 kg!
      -> into bob's net 2: 40 kg (2 tuna, 2 cod)
      -> to the ground: 30 kg (1 tuna, 3 cod)
    net 2 (bob, small, E4-F6, height 2) takes 54 kg (2 tuna, 2 cod, 4 herring, 6 sprats).
      It holds for bob.

## What's proved

These rules are proved for every input. They share three gaps:
- They're about what a village does when it's asked. That the server passes on each command with its
  sender's name, their village and the right time is only tested.
- They say who is told something. That it then reaches them and nobody else, once and on a line of its
  own, is only tested.
- They don't rule out an internal error (a panic). If there is one, the change that it's in is undone.

**The storm**
- Every fish ends in exactly one net or on the ground.
- A fish stops at the highest intact net beneath it whose mesh is fine enough, and reaches the
  ground only if there's none.
- A net tears when its load exceeds its strength, and only then.
- A score is the weight in that player's intact nets. Players are ranked by it, and the winners are
  all those with the heaviest catch, unless that's nothing.
- The report's list of what a torn net dumped has each fish once, beside the very next net that it
  fell into, or the ground. Its list of what slipped through a net has just the fish that got that
  far and were too small. Putting these lists, the scores and the winners into words is only tested.

**Nets and turns**
- A net goes up if it's that player's turn and it's tied to two rooftops, within its mesh's size, no
  higher than its poles and clear of other nets at its height, and only then. It hangs just where
  and as high as was asked. A refused move leaves the game as it was.
- Each move passes the turn on in the order of play, skipping only those who have left. The game is
  over after three rounds, and the fish don't fall before then.
- No move takes down a net, and passing and leaving keep the nets just as they were.
- The player to move is always in the village. Their turn ends when they move or leave, or when the
  server finds that their two minutes are up. Nothing else ends it or extends it. That the server
  checks on time is only tested.
- Holding a cut-off player's seat, and giving it back, leave the game just as it was.
- The news that a village holds for a slow reader never passes 32 KB, plus a goodbye. That doesn't
  count what their connection is already sending.

**Watchers, passwords and keys**
- During a game, someone who isn't playing can join, leave, rejoin or type any command, and it
  changes neither the game nor what any player is told before the report. Until then, other watchers
  hear only that person's messages. This doesn't stop anyone from slowing the server, or using up its
  connections or held seats.
- Straight after a report, each villager is told of every other watcher who's there, once, and of nobody
  else. That every way of ending a game leads to that, and that the watchers come in the order that they
  joined, is only tested.
- A newcomer gets in exactly when they have the right password, a free name and a place. The right
  password is the one that the village was founded with, or none if it has none. Between games, a
  computer's place will do.
- A wrong password is refused without a word about who's inside. Nobody inside hears of any refusal.
- A `rejoin` gets a villager's place if it has the key that they joined with, and they haven't been
  cut off for 60 seconds, and only then. Nothing else gives their place to another connection. A
  refused one changes nothing in the village.
- Nobody else is told of a held seat or a return. When someone joins, the others are told at most their
  name, and that of a computer that made way. A village stores keys and passwords in a form that can't
  be printed.
- A held seat runs out after 60 seconds, and none is held into a new game. That the server makes its
  player leave when it runs out is only tested.

**Talk**
- Everyone in the village is told a message, except that players don't hear a watcher. The speaker
  alone is then warned, exactly when someone there wasn't told it.
- A well-formed message is refused exactly when its speaker has been heard five times in the past ten
  seconds. Only they hear the refusal, and it doesn't count. A drop or a `rejoin` keeps the count, but
  leaving and joining again resets it.
- Talking leaves the game just as it was, including whose turn it is and when that runs out.
- A message is one line of plain characters, whose first word is the speaker's name. That "says:" comes
  next, which sets it apart from the server's news, is only tested. A long one can still wrap.
- A message or a move in one village changes no other, nor what anyone there is told.

**Computers**
- Given the same luck, a computer picks the same move whatever the spout and the others' clues are.
  That luck is freshly drawn from the system's random numbers for each move.
- A computer's net is always legal, so when it's asked to move, its turn ends. It never moves for a
  person. That the server asks it promptly, and that it answers, is only tested.
- At the easy level, a computer's net covers a square of its clue. That a computer plays at the
  level that you invited, and that an easy one passes only when it must, is only tested.
- No key gets a computer's place. `dismiss` removes only the computer that it names, and only between
  games. A newcomer displaces only the latest computer, and the others hear of the leaving first.

**Clues and secrets**
- The spout bursts over one of the squares that each clue lists, and its fish fall within two
  squares of there.
- From the deal to the burst, a village tells you nothing about the spout or anyone else's clue, beyond
  your own clue and what the others do. That holds for watchers, for refusals and for coming back. The
  others' nets can still hint at their clues, even a computer's, and people can give theirs away by
  talking. The proof (src/village_secrecy.stet) says nothing of how long a reply takes.
- Each game is dealt a seed that's freshly drawn from the system's random numbers. That the spout
  comes from that seed, and the poles don't, is only tested.

## What's only tested

- Dealing a game: that it seats everyone, gives nothing away, and has new poles and a new order of
  play that say nothing about the spout.
- The odds: that the spout favors no square, that fish fall thickest in the middle, and that any
  square that a clue lists can be the one.
- The numbers for each mesh and each fish, and how many fish there are.
- The wording of the maps, the clues and the report, and that a village sends the report of the
  game that was played. The report is compared word for word with a plain model.
- That keys are random, that the welcome gives the right one and says if the village is closed, and
  what a returning player is shown, including the last report.
- That a village vanishes with its last person, the replies to `invite` and `dismiss`, and that no news
  is kept for a computer.
- That a message is heard as it was typed, the refusals for its text, and that `look`, `join` and
  `rejoin` show no talk.
- That an easy computer's choices vary, and how well a hard one plays, over 2,000 games on the real
  server. Its forecast is compared with a plain model.
- Which endings of a connection hold a seat, during a game or just after its report, the limit of
  1,000, and that a connection which has been taken over is closed and no longer counts.
- That a line that's too long gets one refusal, and that no part of it is obeyed or heard.
- Reading commands, and the server itself: that news reaches only its own connection, its limits
  and timeouts, a full server, a shutdown, players acting at once, and 100 games side by side, of people
  or of hard computers.
