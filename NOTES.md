# Notes

## Open questions
- **Should one address be limited to a few players?** Here each open connection is a player with a pace of its
  own, so a household or a class can share an address. But so can one troublemaker. With 127 connections they can
  send everyone 350 KB a second, which got a player who read 125 KB a second dropped within a minute. They can
  also sit in seats for good. A limit for each address would stop that, and would turn away a large group.
- **Does time pass by itself?** The spec doesn't say. Here one clock chimes in all the versions at once, so a
  chain of consequences goes on even where nobody lives.
- **When do two pending consequences match?** Here, when they are the same consequence and are due at the same chime.
- **Is an object that a player carries part of the player?** Here nobody holds anything. Carrying a thing puts it
  down at its new place in the same move, so no difference can hide in a pocket.
- **Should `--chime` have a minimum?** Here it has none. Rule 7 counts on a player having time for one action,
  which is two commands, in each chime. Commands are slowed to 5 a second, so with a chime under 0.4 s the mayor
  may toss faster than a lone player can merge. A bot at that pace, starting from 4 versions, won 10 of 10
  simulated games at 50 ms, 8 at 20 ms and none at 5 ms. A person needs far longer, so a minimum that suits people
  would rule out fast games for bots and tests.
- **Should the game outlive the server?** Here it doesn't. A restart begins with a whole village.

## Rules that must always hold
1. Two villages merge only when all their objects and pending consequences match. Where the players stand doesn't count.
2. Villages that match never stay apart, and their players end up together.
3. What I do changes only my own village.
4. I live in exactly one version, from when I join until I leave.
5. Both outcomes of a toss carry on. There are never more versions than the limit, and tosses pause at it.
6. The list of differences is the truth: it has everything that keeps two villages apart, and nothing else.
7. The game can always be won, even by one player alone.

## Other rules
- A toss divides one version, and deals its players evenly and at random. One who is alone follows the coin.
- The mayor only asks a question whose answers would differ. An outcome that matches another version merges with it at once.
- The mayor tosses unasked 6 chimes after the last toss or merge if the village is whole, and 48 if it's divided, in the version of a random player. That wait starts again while tosses are paused or nobody is playing. It belongs to no village, so it's never a difference.
- The outcomes of a toss are Heads Town and Tails Town, with the lowest number that's free from the second pair on. A village that a player's action makes match another takes the other's name.
- A version carries on when its last player leaves. A newcomer starts in the square of the version with the fewest players, and so does a player who reconnects.
- A player has to stand where a thing is to act on it, and ends up where the thing does. Walking takes no time.
- Everyone in a version hears its actions, consequences and `say`, and everyone hears a `wish`, wherever they stand.
- A name is 1 to 16 ASCII letters, in any case, and is free again when its player leaves. A client that is silent for a minute before giving one is dropped, but a player may stay silent for good.
- A blank line is ignored, and isn't a command. A line with a control character is refused. One over 512 bytes ends the connection.
- After a burst of 20, a player's commands are slowed to 5 a second, and joining counts as one. A new connection takes over the allowance of the last one that ended, so reconnecting gains nothing.
- A player is dropped if they fall 4 MB behind, or if a send to them is stuck for a minute.
- At most 256 clients are connected at once.
