# Reviews

## 2027-01-07, after the bell (dc454f4)
No bug was found.

Tried on the built server, over TCP:
- 18 games of 40 players against a separate model of the rules, with limits of 2 to 16 versions: about 16,000 steps,
  with 8,600 rings, 800 tosses and 330 won fairs of every level. The differences' counts, who lives where, who hears
  an action or a ring, reminders, endings and the record's chimes all agreed. The clock didn't chime in these.
- The ticket's case 4 in real time (the flood at 5 s, the toss at 30 s), README.md's two transcripts, and chimes
  from 1us to 2000000h.
- Odd input: lines of 511 to 513 bytes with LF and CR LF, bad UTF-8, control characters, joined emoji, names and
  messages that look like HTTP or like news, half a line left for 75 s, and a client that closes its sending side.
- Load: 256 players and one more, a fair and a shutdown with all of them, and floods of blank lines, bad names and
  connections, none of which held up the clock or another player.

### For the owner to decide
- **A ring in one version uses up the fair's time for the others, who aren't told of it.** This is NOTES.md's open
  question. With `--seed 11 --chime 1h`, Ann and Bob join, Ann opens a fair, and Bob rings four times. Ann reads
  nothing, and her bees are still due in 3 chimes, but her `fair` now says 41 chimes and not 45. Bob went on working
  the sluice and ringing, and the fair closed 22 s later. Ann had read only the reminders and the closing, and her
  village hadn't had one chime. So players who all ring to save time can lose a fair that waiting would have won.

These gaps can hurt too, but the owner has settled them, and README.md warns of each:
- One address took all 256 seats, and the next client was turned away.
- 200 connections that flooded `say` got a player who read 20 KB a second dropped within 35 s.
- With `--chime 50ms`, fair 1 closed in 2.3 s.
- There are no passwords, so a new connection took Ann's name as soon as she had gone.

## 2027-01-07, a second look (6a87c70)
No bug was found. This review looked where the last one didn't: at the running clock, long sessions and restarts.

Tried on the built server, over TCP:
- 14 games with `--chime 0.4s` and limits of 2 to 16 versions, against a separate model that reads only the tables in
  src/lore.stet: about 15,000 of the clock's chimes, with 180 unasked tosses. In five, a lone player opened fair after
  fair, and won all 353 that ended, with one action a chime. In nine, players came, went, acted, rang and tossed, and
  at times nobody was playing. The mayor's timing, merges, `who`, each list of differences, reminders and the record
  all agreed. No rule says which name survives a merge at the clock's chime, so the model copied the program there.
- 255 players who sent random commands at once for a minute, with `--chime 20ms`. Everyone got the same wishes and
  news for all, in the same order, and nothing panicked.
- 200,000 connections that each joined under a new name and then reset. Memory stayed at 5 MB, and nobody was left in.
- Restarts on the same port after TERM, INT, HUP and KILL (`--seed` gave the same fair and toss each time), a port in
  use, options out of range, and a server that was suspended for 75 s during a fair, which cost the fair one chime.
- 700 commands typed ahead and then `quit`, 120 and then a closed sending side, lines of up to 3 MB, half a line left
  on a full server, Unicode spaces, separators and direction marks, and readers of 2 to 30 KB a second.

### For the owner to decide
The last review's question about rings in a divided village is still open. These are smaller:
- **A very slow reader is dropped though they keep reading, and are under 4 MB behind.** 250 players each said 19 long
  lines at once (2.4 MB). A player who read 2 KB a second had the connection reset, and those who read 8 and 30 KB got
  it all. The server library takes so slow a send for a stuck one. README.md says that one who keeps reading isn't dropped.
- **"No limit for each address" may hold only on a private network.** This wasn't seen, since only loopback could be
  tried. `stet doc server/listener -v` says that by default an Internet address may hold half of the seats, once three
  quarters are taken. So a large group behind one public address could be turned away while seats are free.
- **`quit` at the name prompt joins the game as Quit.** Any word of letters is a name, so there's no command to leave by.
- **A message with an invisible direction mark is refused.** `say שלום` followed by U+200F, which pasted Hebrew or
  Arabic can have, gets `Please use plain text.`, and the player can't see what's wrong with it.
