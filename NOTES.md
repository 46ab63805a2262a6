# Notes

## Open questions
- **What is a shortcut?** The program can't know the intended trick. It counts any solution with fewer pushes than the author's as a shortcut, and failing that, any with fewer moves. "Shortest" means that there is neither. Another way that's just as long isn't reported.
- **Which step is "first"?** Steps are numbered as the author recorded them, from the solved room backward. So the first step affected is the latest of the player's moves.

## Rules that must always hold
1. Every room that I save comes with a solution that replays legally, move for move, and ends with every crate on a goal.
2. If an edit breaks my recording, I'm told the first step affected, and none of my steps are thrown away.
3. A search that runs out of time says so. My solution is called shortest only if nothing beats it.
4. A shortcut that I'm shown really solves the room, and really is shorter than my solution.
5. A square is shaded only if no crate could get from there to a goal.
6. Saving a room never loses another, and never replaces one without my say.
