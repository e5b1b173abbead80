# Notes

## Open questions
- **Does time pass by itself?** The spec doesn't say. Here one clock chimes in all the versions at once, so a
  chain of consequences goes on even where nobody lives.
- **When do two pending consequences match?** Here, when they are the same consequence and are due at the same chime.
- **Is an object that a player carries part of the player?** Here nobody holds anything. Carrying a thing puts it
  down at its new place in the same move, so no difference can hide in a pocket.
- **Should the game outlive the server?** Here it doesn't. A restart begins with a whole village.

## Rules that must always hold
1. Two villages merge only when all their objects and pending consequences match. Where the players stand doesn't count.
2. Villages that match never stay apart, and their players end up together.
3. What I do changes only my own village.
4. I live in exactly one version, from when I join until I leave.
5. Both outcomes of a toss carry on. There are never more versions than the limit, and tosses pause at it.
6. The list of differences is the truth: it has everything that keeps two villages apart, and nothing else.
7. The game can always be won, even by one player alone.
