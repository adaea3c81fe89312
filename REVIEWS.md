# Reviews

## 2027-01-09, at e303e1c
No bug found. Six gaps could hurt a user, and are listed below for the owner.

### What was tried
All of it was on the built server, over real sockets.
- 3,000 games of one to four people, with 68,000 random nets, 1,977 tears, 54 ties, and a `rejoin`
  before about a third of the turns. A separate checker agreed on which nets are legal, the clues, the
  tears, the count of fish, the scores and the winners. Each load and spill fitted the map.
- Odd lines before and after joining: control characters, bad UTF-8, tabs, HTTP, messages of 200 and
  201 characters, lines of 256 and 257 bytes, and a client that sends a whole game and closes.
- On the real clock: the sixth message at 9.8 and 10.2 seconds, a turn's two minutes across a drop and
  a message, two held seats lapsing together, and a closed village vanishing with its computer.
- 4,000 games against three computers on one connection, after which the server held 6 MB. With 100
  villages of hard computers and 300 connections guessing passwords, a computer moved in 0.04 seconds.

### For the owner to decide
Each of these was seen. The shared 1,000 held seats and unslowed guesses are settled, so aren't listed.

1. **Should a very long message cost its speaker their place?** Between games, ann sends `say` with 253
   letters, or 127 Cyrillic ones. She gets "That line is too long. Goodbye.", the others hear "ann
   leaves.", and her key stops working. If she was its only person, her village goes too, with its
   password and computers. The ticket gives any bad text "A message has 1 to 200 plain characters.",
   but also keeps everything else, and 256 bytes was already the limit. A pasted paragraph is enough.
   NOTES.md asks this too.
2. **Should a full server keep room for a held seat?** ann and bob are playing in a closed village. One
   outsider joins villages of their own until the server is full, which took 9,934 connections and 12
   seconds with a limit of 20,000 open files. bob drops, and the outsider takes that connection too.
   For a minute, bob gets only "The server is full. Try again later.", and then ann hears "bob leaves."
   Holding off callers is the server library's doing, but rule 8 names held seats as its one exception.
   Sheer load reaches a game too: beside 9,000 busy villages of hard computers, ann waited 3 to 5
   seconds for her one computer. Beside 2,000, she waited 1.4.
3. **Should a message be able to look like the server's news?** ann sends `say x`, 69 spaces and `bob
   leaves.` That's one line, but wrapped at 80 columns its second row is just "bob leaves." A false
   clue or "bob says: ..." fits as well. The ticket asks both that inner spaces are kept and that a
   message can't pass for news.
4. **Should quitting and joining again reset the five messages?** During a game, a client repeats
   `join cove mal`, five messages and `quit`. Another watcher heard 2,225 messages in a second, which
   scrolls their map away. Once that watcher stopped reading, they were thrown out as too far behind
   within seven seconds. The player heard nothing. Between games, repeating `invite` and `dismiss` threw
   out a villager who wasn't reading in five seconds.
5. **Should a watcher be told that players can't hear them?** bob joins during ann's game and sends
   `say wait for me`. He sees "bob says: wait for me" as usual, and ann hears nothing. The ticket says
   that the village hears. NOTES.md asks whether players should.
6. **Should a message that holds its speaker's key be refused?** ann sends `say` and her `rejoin` line.
   bob types that line on a new connection, and gets her seat and clue. README.md warns of it.

### What README.md calls proved
Three slips were planted together in a scratch copy, and all 190 claims were still proved: news without
its line ending, a message without "says:", and easy and hard computers swapped. So those parts are only
tested. Of the tests, only test/run.stet catches the swap.

## 2027-01-09, at b84cc69
No bug found. This review looked where the one above didn't, and adds three gaps to its six.

### What was tried
All of it was on the built server, over real sockets.
- 1.8 million random steps that mix joins, passwords, watchers, computers, drops, takeovers, old keys
  and talk, through 38,000 games. After each, a separate model agreed on the news that everyone heard,
  apart from what's in a map or a report. The server then held exactly 1,000 seats, and did so again
  after another 1,000 had lapsed.
- 81,000 nets by computers were all legal. In those 12,000 games, the `?` marks, the clue's words and
  the final map of highest nets were right. A hard one averaged 84 kg, and beat an easy one in 87%.
  The order of play, the drift of the fish and 200,000 spouts fitted their stated odds.
- Lines that arrive a byte at a time, or with news in the middle, and lines cut short by a close, a
  half-close or a reset. No part of a line was ever obeyed. Also every byte, and Unicode's spaces,
  before, inside and after a `say`, and 20,000 commands sent at once.
- Thirteen minutes on the real clock: silent strangers and villagers, a line left half typed, a player
  who stops reading, and a game in which every person's turn runs out.
- Floods from a watcher, from strangers and from 500 other villages, beside which a player's `look`
  took at most 0.02 seconds. SIGTERM and SIGINT as 300 games start, and a restart on the same port.

### For the owner to decide
Each of these was seen, and each follows the rules as they're written.

7. **Should a player keep their place if their drop is only noticed at the report?** bob has taken his
   last turn, and ann takes hers. bob's end resets the connection when the report reaches it, as a
   router does that has forgotten the connection. ann hears the report and "bob leaves." Two seconds
   later, his `rejoin` line gets "No place is kept under that key.", so he never learns who won. With
   the reset a second before ann's move, he's welcomed back and shown the report. Only a drop during a
   game holds a seat, but `rejoin` shows the last report for the sake of connections that die unnoticed.
8. **Should players be told who has been watching, once the game ends?** eve joins during ann's game,
   and hears her `say just us?`. Nothing names eve to ann, neither `look` during the game nor any news
   after it. In the same game bob quits, and a stranger joins as bob. After the report, ann hears "bob
   says: Back again" with no arrival before it. A watcher's arrival was made silent before there was
   talk to overhear. In a closed village, it takes the password.
9. **Should a founder be told that their village is closed?** `join cove mary ann`, from someone called
   Mary Ann, founds a village with the password `ann`. Her welcome as mary is just like an open
   village's, and her friend's `join cove bob` gets "That village needs its password." She doesn't know
   that she set one.
