# Notes

## Rules that must always hold
1. Every room that I save comes with a solution that replays legally, move for move, and ends with every crate on a goal.
2. If an edit breaks my recording, I'm told the first step affected, and none of my steps are thrown away.
3. A search that runs out of time says so. My solution is called shortest only if nothing is shorter, and never by a search that ran out.
4. A shortcut that I'm shown really solves the room, and really is shorter than my solution, so adopting shortcuts never leads me in a circle.
5. A square is shaded only if no crate could get from there to a goal.
6. Saving a room never loses another, and never replaces one without my say.
7. No key, with or without Alt, throws away my unsaved room without a question that I get to see and answer.
8. I'm told that my trick holds only if every solution makes every marked push, and never by a search that ran out.
9. A bypass that I'm shown solves the room, and really skips the step that it names.
10. A wall on a dotted square stops that bypass, and never breaks my recording.
11. Putting a wall on spare floor never costs me the answer that my solution is the shortest, or that my trick holds.
12. A wall on spare floor never breaks my recording, or changes a step or a mark.
13. I never replace another window's change that I haven't seen without being told of it.
14. While I have a solution, the steps shown as marked are just the trick that's searched and saved, and I'm told of any steps that it leaves out.

## Other rules
- Steps are numbered as they were recorded, from the solved room backward. So the first step affected is the latest of the player's moves.
- A game ends as soon as every crate is on a goal. So if a recording passes through the solved room again, its solution leaves out the steps before that. The workshop and "Save as" say which, and at 80 by 24 that hides no answer, notice or key.
- A recording that's broken, or that ends in the solved room, has no solution, so no step is left out, and every mark shows.
- A room in which every crate starts on a goal can't be saved, played or searched.
- Changing a goal, the room's size or the figure's start can break a recording just as a wall can, and is reported in the same way.
- A break's square is marked even if the room has shrunk past it. If it's out of view, an arrow at the edge points to it.
- Shading considers one crate alone, with the figure wherever suits it best. A crate on an unshaded square may still be stuck.
- Spare floor is the floor that my recording never touches. The recording touches every goal, and the squares of any steps that the solution leaves out.
- Any edit stops a running search, and withdraws a shortcut, a bypass, or word that a search ran out.
- "Your solution is the shortest" and "Your trick holds" stay while walls go on and come off the floor that was spare when the search ran, whether by `w`, dragging, `u` or `r`. Every other edit withdraws them, and undoing it doesn't bring them back. Answers aren't saved.
- Taking off a wall that stood during the latest search withdraws its answer, even if an earlier answer outlasted that wall. The search never tried that square, so there may be a way through it.
- One solution is shorter than another if it has fewer pushes, or as many pushes and fewer moves. A way with more pushes is never a shortcut.
- A search that has used less than half of its time and memory shows the best shortcut: the fewest pushes, and of those the fewest moves. Past half, it may show any shortcut.
- A search says that no way has fewer pushes, or that nothing saves a push, only when that's true.
- Only a pull can be marked. Its mark stands for the player's push that undoes it: any crate, from that square, in that direction. The trick is all the marked pushes, in any order.
- Marks stay on their steps through edits and breaks, and are cut with them. Marking is an edit, which leaves the view where it is.
- Marks on steps that the solution leaves out don't count, aren't shown or saved, and don't move to an adopted shortcut. `t` on such a step changes nothing, and says why. The step keeps its mark, which shows again once it's no longer left out.
- Watching my solution shows its marks. Playing doesn't, and nor does watching a shortcut or a bypass.
- A bypass is a solution, however long, that never makes some marked push. It can't be adopted. An answer about a bypass or a shortcut names the lowest marked step that it skips.
- A search for a bypass has the limits of one for a shortcut, and shows the best bypass until half of one is gone. The marks take turns, so one that's slow to settle doesn't hide another's quick bypass.
- If a search has found a bypass, and its whole time goes before it can show it, it shows the bypass and also says that it ran out of time.
- Only one search runs at a time. `s` or `b` stops it, whichever began it.
- While a bypass is the answer, all the spare floor that it uses is dotted.
- Adopting a shortcut moves each mark to the lowest new step that stands for the same push, and drops the marks that have none. One undo brings everything back.
- A saved room's `trick` has the numbers of its solution's marked moves, from 1, in rising order. A room without one has no marks. If a number is out of order, repeated or not a push of the solution, the room is damaged.
- Names are compared exactly, once spaces are trimmed from their ends. Saving an edited room under a new name keeps the old one too.
- Only finished rooms are written to disk. Whenever Esc would ask before it drops a draft, Ctrl-C asks too, even over a game, a solution or another question. `y` or Ctrl-C again quits with 130, and writes nothing.
- `n` or Esc at that question puts everything back as it was. Meanwhile a search goes on, and a solution that's being watched waits.
- With nothing unsaved, Ctrl-C quits at once with 130. A signal from outside ends the program without a question.
- Before it replaces or deletes a room that differs from the one that this window last saw under that name, or one that it hasn't seen, the program says so, and asks. If the room changes while the question is open, a yes asks again, and says so.
- Showing the collection counts as seeing every room as it's listed there, and a name that isn't listed as having none. Saving a room counts as seeing that room alone. Cancelling a question about replacing doesn't count.
- A save or a delete waits 3 seconds for another window to finish its own. Then it says that the file is busy, and can be tried again.
- If any room in the file is damaged, the program names it, exits with 1 and leaves the file alone.
