# Notes

## Rules that must always hold
1. Two villages merge only when all their objects match, and the same consequences are due at the same chimes. Where the players stand doesn't count.
2. Villages that match never stay apart, and their players end up together.
3. What I do changes only my own village.
4. I live in exactly one version, from when I join until I leave.
5. Both outcomes of a toss carry on. There are never more versions than the limit, and tosses pause at it.
6. The list of differences is the truth: it has everything that keeps two villages apart, and nothing else.
7. The game can always be won, even by one player alone, if a chime is 0.4 s or longer.
8. The mayor never opens a fair that can't be won: each player who is there when it opens can win it in time alone, with one action a chime and none before the first. One who joins later has no such promise.
9. A fair is won exactly when the village is whole, at rest and as requested, in time.
10. The record shows only real wins, and never gets worse.
11. Ringing the bell skips no consequence, and brings none out of turn.
12. A fair counts every chime, whether it's the clock's or is rung in any version, and during one every player is told of each ring exactly once.
13. No player is ever sent a direction control or a control character that someone typed.

## Other rules

### Villages and players
- A player has to stand where a thing is to act on it, and ends up where the thing does. Walking takes no time, and nobody holds anything: carrying a thing puts it down at its new place in the same move.
- Everyone in a version hears its actions, rings, consequences and `say`, and everyone hears a `wish`, wherever they stand. Only an action is followed by a count of the differences left.
- A version carries on when its last player leaves. A player who reconnects is a newcomer.
- A village that a player's action or ring makes match another takes the other's name.
- The mayor's wait, the bell and a fair belong to no village, so none of them is ever a difference or a request, or delays a merge.

### Tosses
- A toss divides one version, and deals its players evenly and at random. One who is alone follows the coin.
- Its outcomes are Heads Town and Tails Town, with the lowest number that's free from the second pair on.
- The mayor tosses unasked after a wait of 6 of the clock's chimes if the village is whole, and 48 if it's divided, in the version of a random player. The wait starts again at each toss and each merge, while tosses are paused, nobody is playing or a fair is on, and when a fair ends.

### The bell
- `ring bell` needs the square, and then something pending. A refused ring changes nothing, and only that player is told.
- Whenever the bell can be rung, a player's surroundings list `ring bell` last under `You could:`.
- A ring is told before the news that it brings, which is that of any chime. During a fair, the line for those who were in another version names the ringer's version as it was called before the ring. With no fair on, they hear only of a merge.

### Fairs
- Opening a fair needs the square, and then a whole village, which needn't be at rest.
- The server has one level of fair, which is 1 at first.
- A fair's requests are random, each a state of a different thing and none true just before the opening. They're listed in the order of `differences`.
- Each of the opening's tosses is in the version of a random player. Tosses that the limit stops are skipped for good.
- During a fair, `fair` shows the notice anywhere, marked for the reader's own version, and a newcomer gets it after their surroundings.
- A fair's time runs even if nobody is playing. Everyone is reminded with 30, 15 and 5 chimes left, unless that chime wins the fair.
- A fair is won after the first action or chime that meets it, even if no player brought that about. One that's won before its first chime took 0 chimes.
- A reminder or the end of a fair comes after the step's other news.
- The record names all who were playing at the moment of a win. A tie keeps the earlier win.
- News that the village is whole again suggests a fair, unless one is on. A fair is still on during the step that ends it.

### Names, lines and connections
- A name is 1 to 16 ASCII letters, in any case, and is free again when its player leaves. A client that is silent for a minute before giving one is dropped, but a player may stay silent for good.
- `quit` is never a name. At the name prompt, in any case and even after a refused name, it gets `Goodbye.` and ends the connection, and no player is told.
- Twelve direction controls (U+061C, U+200E, U+200F, U+202A to U+202E, and U+2066 to U+2069) are left out of any line, a name too, and the rest is read as usual.
- A line with nothing but ASCII white space and direction controls is blank. A player's blank line is ignored, and isn't a command. At the name prompt it's a bad name.
- Any other line is refused if it has a control character, or isn't UTF-8 as it was sent. One over 512 bytes, counting its direction controls, ends the connection.
- After a burst of 20, a player's commands are slowed to 5 a second, and joining counts as one. A new connection takes over the allowance of the last one that ended, so reconnecting gains nothing.
- Each connection takes one of the 256 seats, even before it has a name.
