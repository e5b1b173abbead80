# Notes

## Open questions
None.

## Rules that must always hold
1. Two villages merge only when all their objects and pending consequences match. Where the players stand doesn't count.
2. Villages that match never stay apart, and their players end up together.
3. What I do changes only my own village.
4. I live in exactly one version, from when I join until I leave.
5. Both outcomes of a toss carry on. There are never more versions than the limit, and tosses pause at it.
6. The list of differences is the truth: it has everything that keeps two villages apart, and nothing else.
7. The game can always be won, even by one player alone, if a chime is 0.4 s or longer.
8. The mayor never opens a fair that can't be won: each player who is there when it opens can win it in time alone, with one action a chime. One who joins later has no such promise.
9. A fair is won exactly when the village is whole, at rest and as requested, in time.
10. The record shows only real wins, and never gets worse.
11. Ringing the bell skips no consequence, and brings none out of turn.
12. A fair counts every chime, rung or not.
13. During a fair, every player is told of each ring exactly once, whichever version it's rung in.
14. No player is ever sent a direction control or a control character that someone typed.

## Other rules
- One clock chimes in all the versions at once, even where nobody lives. A chime may be as short as the host likes.
- Two pending consequences match when they are the same consequence and are due at the same chime.
- Nobody holds anything. Carrying a thing puts it down at its new place in the same move.
- A toss divides one version, and deals its players evenly and at random. One who is alone follows the coin.
- The mayor only asks a question whose answers would differ. An outcome that matches another version merges with it at once.
- The mayor tosses unasked 6 of the clock's chimes after the last toss or merge if the village is whole, and 48 if it's divided, in the version of a random player. That wait starts again while tosses are paused, nobody is playing or a fair is on, and when a fair ends. It belongs to no village, so it's never a difference.
- The outcomes of a toss are Heads Town and Tails Town, with the lowest number that's free from the second pair on. A village that a player's action or ring makes match another takes the other's name.
- A version carries on when its last player leaves. A newcomer starts in the square of the version with the fewest players, and so does a player who reconnects.
- A player has to stand where a thing is to act on it, and ends up where the thing does. Walking takes no time.
- Everyone in a version hears its actions, consequences and `say`, and everyone hears a `wish`, wherever they stand.
- A name is 1 to 16 ASCII letters, in any case, and is free again when its player leaves. A client that is silent for a minute before giving one is dropped, but a player may stay silent for good.
- `quit` is never a name. At the name prompt, in any case and even after a refused name, it gets `Goodbye.` and ends the connection, and no player is told.
- Twelve direction controls (U+061C, U+200E, U+200F, U+202A to U+202E, and U+2066 to U+2069) are left out of any line, a name too, and the rest is read as usual. So a line with nothing else is blank.
- A player's blank line is ignored, and isn't a command. At the name prompt it's a bad name.
- A line with any other control character is refused, and so is one that isn't UTF-8 as it was sent. One over 512 bytes, counting its direction controls, ends the connection.
- After a burst of 20, a player's commands are slowed to 5 a second, and joining counts as one. A new connection takes over the allowance of the last one that ended, so reconnecting gains nothing.
- A player is dropped if they fall 4 MB behind, or if a send to them shows no progress for a minute. Progress shows in steps of up to about 360 KB, so one with a backlog who reads less than about 6 KB a second may be dropped, though they keep reading.
- At most 256 clients are connected at once. Once 192 seats are taken, an Internet address (for IPv6, a /48) that holds 128 gets no more, and the last 32 are kept for addresses that hold fewer than eight. An address on the server's own machine or a private network has no such limit. This limit is from the server library's documentation, and is untested.

## The bell
- `ring bell` needs the square, and then something pending in the player's own version. A refused ring changes nothing, and only that player is told.
- A ring is an extra chime in the ringer's version alone. The clock's own chimes keep their times.
- Everyone in that version hears the ring, and then the chime's usual news, with any merge. As at any chime, there's no count of the differences left.
- A ring adds nothing to the mayor's wait, so it never brings a toss. One that brings a merge or ends a fair starts the wait again.
- During a fair, a ring in any version is one of the fair's chimes, with the usual reminders, win or closing.
- Those who were in another version just before such a ring are told of it, wherever they stand, ahead of any other news that it brings. The line names the ringer's version as it was called then. With no fair on, they hear only of a merge.
- Whenever the bell can be rung, a player's surroundings list `ring bell` last under `You could:`.
- The bell has no state, so it's never a difference or a request.

## Fairs
- With no fair on, `fair` opens one. It needs the square, and then a whole village, which needn't be at rest.
- The server has one level. It's 1 at first, and goes up by one with each win, to 5 at most. A restart forgets it, and the record.
- A fair of level L lasts 30 + 15L chimes, even if nobody is playing. It has L random requests, each a state of a different thing and none true just before the opening. They're listed in the order of `differences`.
- After the notice, the mayor tosses L times, each in the version of a random player. Tosses that the limit stops are skipped for good.
- The first chime may come at once, so winning alone never depends on acting before it.
- During a fair, `fair` shows the notice anywhere, marked for the reader's own version, and a newcomer gets it after their surroundings. The mayor doesn't toss, asked or unasked.
- Everyone is reminded with 30, 15 and 5 chimes left, unless that chime wins the fair.
- A fair is won after the first action or chime that meets it, and the last chime counts. One that's won before its first chime took 0 chimes. A fair may happen to win itself. Won or closed, the villages and players stay as they are.
- A reminder or the end of a fair comes after the step's other news. A fair belongs to no village, so it's never a difference and never delays a merge.
- The record has each level's quickest win, with all who were playing at that moment. A tie keeps the earlier win.
- News that the village is whole again suggests a fair, unless one is on. A fair is still on during the step that ends it.
