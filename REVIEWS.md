# Reviews

## 2027-01-08, of 62909c5
**No bug found.** Everything below was tried in the built program, on a terminal.

- About 84,000 random keys in small rooms, each compared with a separate model: the board, the shading, the broken step, "(not saved)", undo and redo, and the saved file. Some 1,200 answers to `s` and `b` matched a plain solver, and about 950 walls put on or taken off spare floor kept the answer.
- Adopting a shortcut twice and undoing that, and saving over a room and then getting it back with `u`.
- A file that's empty, cut short, doubled, linked, in a missing folder, or replaced or removed while in use, and one with an unknown or repeated field. Two windows changing one room, and six saving at once, which kept all 30 rooms.
- Blank, long, wide and pasted names, every control key over an unsaved room, and terminals from 0 by 0 to 500 by 200.
- Rooms of up to 400 by 400, where an edit took at most 0.3 s, and a solution of 19,601 moves. Searches of up to 60 s kept their limits, and used at most about 500 MB.

### For the owner to decide
README.md or NOTES.md names each of these gaps.

1. **Should I be told when my solution leaves out some of my steps?** That happens if the recording passes through the solved room again. Open this room, saved with `L` and the trick `[1]`, and press Tab Space ↓ ↓ ← ← ← ← ↑ ↑ → → Space ← ← `t` `b`.

       #######
       #  .$@#
       # ### #
       #     #
       #######

   Steps 1 and 13 both show as marked, and the answer is "Your trick holds. Every solution makes every marked push." But the solution is now just `R`, which never makes the push of step 1. After saving and reopening, 12 of the 13 steps and that mark are gone. The only hint is "Saved, with a solution of 1 move, 1 push."
2. **Should a second search stop me taking my new walls off?** In the ticket's Room A, with the trick `[10]`, press `s` ↑ ↑ `w` `b` `u`. The answer goes, and it also goes with a second `s` in place of `b`. The ticket says that taking such a wall off keeps the answer. After `b` it may no longer be true, but the first search's "shortest" still is, and getting it back takes another search.
3. **Should an unsaved room outlast a closed terminal?** A hangup ends the program at once, and nothing of the draft is kept. A room that's unfinished, or whose recording is broken, can't be saved beforehand either.

## 2027-01-08, second review, of fc80e69
**Two bugs found**, both in the built program, on a terminal. "Room A" is the ticket's, saved under the name `A`.

### Bugs
1. **A key with Alt can throw away unsaved work without a question.** This is on a terminal that sends Alt as Esc and then the key, as most do.
   - **Input:** press `n` `g` → `f` Tab → ↓ ← ↓ ← ↑ ← Tab, which records 7 steps. Press Enter, type `Low`, press Alt-Backspace to delete that word, and type `wing`.
     - **Right:** keys typed into "Save as" change the name or do nothing, and the draft keeps its 7 steps. README.md says that only cutting, undoing, redoing and adopting drop a step, and the author asked for none of those.
     - **Seen:** Alt-Backspace closes the dialog and undoes step 7, with no notice. Then `w` and `g` edit the room and break the recording, and `r` can't bring step 7 back. With Room A, `e` ↑ ↑ ← `w` → `w` Enter Alt-Backspace Enter Enter saves the room without its second wall.
   - **Input:** with Room A, press `e` ↑ ↑ `w`, and then Alt-Y (without Shift).
     - **Right:** the draft stays, or I'm asked. Rule 7 of NOTES.md is "No key throws away my unsaved room without asking me first."
     - **Seen:** that one key drops the draft and shows the collection. No question is ever drawn. A new room that was never saved goes the same way.
2. **After any save, the question about replacing a room no longer says that another window changed it.**
   - **Input:** open Room A with `e` in two windows. In the second, press ↑ ↑ `w` Enter Enter. In the first, keep a copy with Enter, ` backup`, Enter. Then press ↑ ↑ ← `w` Enter Ctrl-U, type `A`, and press Enter.
   - **Right:** the question adds "Someone has changed it since you last looked", as it does if no copy was saved. NOTES.md says "Before it replaces or deletes a room that another window has saved meanwhile, the program says so, and asks." The first window never left the workshop, and never showed the other's version.
   - **Seen:** it asks only `Replace the room that's saved as "A"?`, just as it would for the untouched original that I've backed up. After `y`, the second window's wall is in neither `A` nor `A backup`. The warning is also missing for a room that the second window created before the first one's latest save.

### Also tried, with nothing wrong
- About 13,000 keys of play in 70 random rooms with 2 to 4 crates, with undo and restart. The moves, the pushes and "Solved!" matched a separate model.
- 65 shortcuts adopted and saved, in rooms with anything from one push to every push marked. The step that was named and the moved marks matched the model, and `u` and a save brought back the original exactly.
- A search after the program had sat idle, Ctrl-Z and `fg` in the middle of a name, pasted text that looks like keys, and odd values of `--search-time`.
- A collection of 20,000 rooms, deleting from the end of a long list, and names in the file that are empty or have control codes or line breaks.
- A file with a byte-order mark and CRLF, a folder or a pipe in its place, piped input and output, and a save that passes a limit on file size. A save keeps the file's permissions.
- Rooms with up to 1,200 crates or 100 marks, where searches kept their time and said when they ran out. In a room that's one winding corridor, a wall takes 0.1 s at 120 by 120, and 2.7 s at 250 by 250.

The first review's three questions for the owner are still open, and I have none to add.
