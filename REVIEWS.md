# Reviews

## 2027-01-08, of 62909c5
**No bug found.** Everything below was tried in the built program, on a terminal.

- About 84,000 random keys in small rooms, each compared with a separate model: the board, the shading, the broken step, "(not saved)", undo and redo, and the saved file. Some 1,200 answers to `s` and `b` matched a plain solver, and about 950 walls put on or taken off spare floor kept the answer.
- Adopting a shortcut twice and undoing that, and saving over a room and then getting it back with `u`.
- A file that's empty, cut short, doubled, linked, in a missing folder, or replaced or removed while in use, and one with an unknown or repeated field. Two windows changing one room, and six saving at once, which kept all 30 rooms.
- Blank, long, wide and pasted names, every control key over an unsaved room, and terminals from 0 by 0 to 500 by 200.
- Rooms of up to 400 by 400, where an edit took at most 0.3 s, and a solution of 19,601 moves. Searches of up to 60 s kept their limits, and used at most about 500 MB.

### For the owner to decide
README.md or NOTES.md names each of these gaps.

1. **Should I be told when my solution leaves out some of my steps?** That happens if the recording passes through the solved room again. Open this room, saved with `L` and the trick `[1]`, and press Tab Space ↓ ↓ ← ← ← ← ↑ ↑ → → Space ← ← `t` `b`.

       #######
       #  .$@#
       # ### #
       #     #
       #######

   Steps 1 and 13 both show as marked, and the answer is "Your trick holds. Every solution makes every marked push." But the solution is now just `R`, which never makes the push of step 1. After saving and reopening, 12 of the 13 steps and that mark are gone. The only hint is "Saved, with a solution of 1 move, 1 push."
2. **Should a second search stop me taking my new walls off?** In the ticket's Room A, with the trick `[10]`, press `s` ↑ ↑ `w` `b` `u`. The answer goes, and it also goes with a second `s` in place of `b`. The ticket says that taking such a wall off keeps the answer. After `b` it may no longer be true, but the first search's "shortest" still is, and getting it back takes another search.
3. **Should an unsaved room outlast a closed terminal?** A hangup ends the program at once, and nothing of the draft is kept. A room that's unfinished, or whose recording is broken, can't be saved beforehand either.
