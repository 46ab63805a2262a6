# Notes

## Open questions
- **What is a shortcut?** The program can't know the intended trick. It counts any solution with fewer pushes than the author's as a shortcut, and failing that, any with fewer moves. "Shortest" means that there is neither. Another way that's just as long isn't reported.
- **Which step is "first"?** Steps are numbered as the author recorded them, from the solved room backward. So the first step affected is the latest of the player's moves.
- **Should an unfinished draft be kept?** The spec only saves finished rooms, so Ctrl-C, a closed terminal or a panic loses a draft without a question. Ctrl-C could ask as Esc does. Surviving the others would take a file of drafts, apart from the collection.

## Rules that must always hold
1. Every room that I save comes with a solution that replays legally, move for move, and ends with every crate on a goal.
2. If an edit breaks my recording, I'm told the first step affected, and none of my steps are thrown away.
3. A search that runs out of time says so. My solution is called shortest only if nothing beats it.
4. A shortcut that I'm shown really solves the room, and really is shorter than my solution.
5. A square is shaded only if no crate could get from there to a goal.
6. Saving a room never loses another, and never replaces one without my say.

## Other rules
- A game ends as soon as every crate is on a goal. So if a recording passes through the solved room again, its solution leaves out the steps before that.
- A room in which every crate starts on a goal can't be saved, played or searched.
- Changing a goal, the room's size or the figure's start can break a recording just as a wall can, and is reported in the same way.
- A break's square is marked even if the room has shrunk past it. If it's out of view, an arrow at the edge points to it.
- Shading considers one crate alone, with the figure wherever suits it best. A crate on an unshaded square may still be stuck.
- Any edit stops a search and withdraws its answer.
- One solution may have the fewest pushes and another the fewest moves. Each is then a shortcut for the other, and neither is called shortest.
- Once a search has used half of its time or memory, a shortcut that it finds may not be the best one.
- Names are compared exactly, once spaces are trimmed from their ends. Saving an edited room under a new name keeps the old one too.
- Only finished rooms are saved. Esc asks before it drops a draft, but Ctrl-C quits at once.
- Before it replaces or deletes a room that another window has saved meanwhile, the program says so, and asks.
- A save or a delete waits 3 seconds for another window to finish its own. Then it says that the file is busy, and can be tried again.
- If any room in the file is damaged, the program names it, exits with 1 and leaves the file alone.
