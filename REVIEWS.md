# Reviews

## 2027-01-07, after the bell (dc454f4)
No bug was found.

Tried on the built server, over TCP:
- 18 games of 40 players against a separate model of the rules, with limits of 2 to 16 versions: about 16,000 steps,
  with 8,600 rings, 800 tosses and 330 won fairs of every level. The differences' counts, who lives where, who hears
  an action or a ring, reminders, endings and the record's chimes all agreed. The clock didn't chime in these.
- The ticket's case 4 in real time (the flood at 5 s, the toss at 30 s), README.md's two transcripts, and chimes
  from 1us to 2000000h.
- Odd input: lines of 511 to 513 bytes with LF and CR LF, bad UTF-8, control characters, joined emoji, names and
  messages that look like HTTP or like news, half a line left for 75 s, and a client that closes its sending side.
- Load: 256 players and one more, a fair and a shutdown with all of them, and floods of blank lines, bad names and
  connections, none of which held up the clock or another player.

### For the owner to decide
- **A ring in one version uses up the fair's time for the others, who aren't told of it.** This is NOTES.md's open
  question. With `--seed 11 --chime 1h`, Ann and Bob join, Ann opens a fair, and Bob rings four times. Ann reads
  nothing, and her bees are still due in 3 chimes, but her `fair` now says 41 chimes and not 45. Bob went on working
  the sluice and ringing, and the fair closed 22 s later. Ann had read only the reminders and the closing, and her
  village hadn't had one chime. So players who all ring to save time can lose a fair that waiting would have won.

These gaps can hurt too, but the owner has settled them, and README.md warns of each:
- One address took all 256 seats, and the next client was turned away.
- 200 connections that flooded `say` got a player who read 20 KB a second dropped within 35 s.
- With `--chime 50ms`, fair 1 closed in 2.3 s.
- There are no passwords, so a new connection took Ann's name as soon as she had gone.
