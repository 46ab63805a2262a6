# Notes

## Open question
- Should "Someone has changed it since you last looked" stay on a question about deleting when my yes fails, as on a full disk? It stays on one about replacing. Today the failure's message takes its place.

## Rules that must always hold
1. Every room that I save comes with a solution that replays legally, move for move, and ends with every crate on a goal.
2. If an edit breaks my recording, I'm told the first step affected, and none of my steps are thrown away.
3. A search that runs out of time says so. I'm told that my solution is the shortest only if nothing is shorter, and that my trick holds only if every solution makes every marked push. A search that ran out says neither.
4. A shortcut or a bypass that I'm shown really solves the room. A bypass really skips the step that it names. A shortcut really is shorter than my solution, so adopting shortcuts never leads me in a circle.
5. A square is shaded only if no crate could get from there to a goal.
6. Saving a room never loses another. It never replaces one without my say, or without telling me of another window's change that I haven't seen.
7. No key, with or without Alt, throws away my unsaved room without a question that I get to see and answer.
8. A wall on spare floor never breaks my recording, changes a step or a mark, or costs me the answer that my solution is the shortest or that my trick holds. Every dotted square is spare, and a wall on it stops that bypass.
9. While I have a solution, the steps shown as marked are just the trick that's searched and saved, and I'm told of any steps that it leaves out.

## Other rules
**Recording**
- Steps are numbered as they were recorded, from the solved room backward. So the first step affected is the latest of the player's moves.
- Changing a goal, the room's size or the figure's start can break a recording just as a wall can. A break's square is marked even if the room has shrunk past it, and if it's out of view, an arrow at the edge points to it.
- A recording that's broken, or that ends in the solved room, has no solution. The room can't be saved, played or searched, no step is left out, and every mark shows.
- Steps that are left out keep their marks, which show again once they're back in, but don't move to an adopted shortcut. `t` on such a step says why it does nothing. At 80 by 24, word of them hides no answer, notice or key.
- Spare floor is the floor that my recording never touches. It touches every goal, and the squares of steps that are left out.
- Shading considers one crate alone, with the figure wherever suits it best. A crate on an unshaded square may still be stuck.

**The trick**
- Only a pull can be marked. Its mark stands for the player's push that undoes it: any crate, from that square, in that direction. The trick is all the marked pushes, in any order.
- Marks stay on their steps through edits and breaks, and are cut with them. Marking is an edit, which leaves the view where it is.
- Watching my solution shows its marks. Playing doesn't, and nor does watching a shortcut or a bypass.
- Adopting a shortcut moves each mark to the lowest new step that stands for the same push, and drops the marks that have none. One undo brings everything back. A bypass can't be adopted.

**Searches**
- Only one search runs at a time. `s` or `b` stops it, whichever began it.
- A search shows the best shortcut or bypass until half of its time or memory is gone, and after that it may show any. The marks share those limits and take turns, so one that's slow to settle doesn't hide another's quick bypass. If the whole time goes before a bypass that's been found is shown, I get the bypass, and am also told that the search ran out of time.
- A search says that no way has fewer pushes, or that nothing saves a push, only when that's true. An answer that names a skipped step names the lowest marked one.
- Any edit stops a running search and withdraws its answer, and undoing the edit doesn't bring that back. The one exception is that "Your solution is the shortest" and "Your trick holds" stay while walls go on and come off the floor that was spare during the latest search, whether by `w`, dragging, `u` or `r`. A wall that stood then isn't on that floor, even if an earlier answer outlasted it. Answers aren't saved.

**The file**
- A saved room's `trick` has the numbers of its solution's marked moves, from 1, in rising order. A room without one has no marks. If a number is out of order, repeated or not a push of the solution, the room is damaged.
- If any room in the file is damaged, the program names it, exits with 1 and leaves the file alone.
- Names are compared exactly, once spaces are trimmed from their ends. Saving an edited room under a new name keeps the old one too.
- A question about replacing or deleting a room says so if the room differs from the one that this window last saw under that name, or if it saw none. If the room changes while the question is open, a yes asks again, and says so. Showing the collection counts as seeing every room as it's listed, and none under any other name. Saving a room counts as seeing that room alone, and cancelling a question doesn't count.
- A save or a delete waits 3 seconds for another window to finish its own. Then it says that the file is busy, and can be tried again.

**Quitting**
- With an unsaved room, Ctrl-C asks even over a game, a solution or another question. Meanwhile a search goes on, and a solution that's being watched waits. `n` or Esc puts everything back as it was. `y` or Ctrl-C again quits with 130, and writes nothing.
- With nothing unsaved, Ctrl-C quits at once with 130. A signal from outside ends the program without a question.
