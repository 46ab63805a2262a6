# Crates

A terminal workshop for crate-pushing puzzles that are built backward. You draw the solved room, and then walk a figure that pulls the crates off their goals. Wherever you stop is a puzzle, and your walk in reverse is its solution.

    stet build
    cp samples.json crates.json    # optional: four rooms to start with
    tmp/main

Rooms are kept in crates.json, as walled rectangles in the usual Sokoban notation, each with its solution and its marked moves. `tmp/main mine.json --search-time 30s` uses another file, and gives each search more than the usual 5 seconds. A search also stops at about 500 MB. The screen fits 80 by 24, and lists its keys.

## Building a room
1. Press `n`. Move the cursor with the arrows, and draw walls with `w` and goals with `g`. Squares from which no crate could return are shaded. `f` puts the figure under the cursor.
2. Press Tab, and back away from a crate to pull it. Space lets go, and grips again. The recording begins with your first pull.
3. Tab goes back to drawing at any time. If an edit breaks the recording, you see the first step affected, and the square is marked. Mend the room, undo with `u`, or cut the recording there with `x`.
4. Press `s` to seek a shortcut: a solution with fewer pushes, or as many pushes and fewer moves. `v` shows it, and `a` adopts it.
5. While pulling, look back with `,` and press `t` to mark the pulls that are your trick. They show as double arrows, such as ⇒.
6. Press `b` to seek a bypass: a solution, however long, that never makes one of the marked pushes. `v` shows it. Squares that it uses and you don't are dotted, and a wall on any of them stops it.
7. Once your solution is the shortest, or your trick holds, wall up the floor that your recording never touches. That answer stays while those walls go on and come off. Any other edit withdraws it, even taking off a wall that stood during the search.
8. Press `p` to play the room, and Enter to save it.

Only finished rooms are written to disk. Esc and Ctrl-C ask before they drop an unsaved draft, but closing the terminal loses it.

For a first room, try `n` `g` → `f` Tab → ↓ ← ↓ ← ↑ ← `s`. You've pulled three times, and the search finds that one push will do.

## How far to trust it
**Proved**
- Every finished room has a solution that's legal move for move, and that solves it on the last move.
- Every unbroken recording that leaves a crate off the goals reverses into such a solution.
- A draft always knows whether its recording is broken. The step that it names can't be taken, and every earlier one can. It keeps the position just before that step, and the square that it marks has what stops the step.
- Drawing, resizing, walking, marking and moving the figure's start drop no step. Only cutting, undoing, redoing and adopting a shortcut can. Only those and marking change a step's mark.
- A finished room's trick is pushes of its solution, in rising order. For a draft, they're just the moves that undo its marked steps.
- A search answers "shortest" only if no solution has fewer pushes, or as many in fewer moves, whenever it began to hurry. Only that answer gets the headline that says so.
- A search for a shortcut whose time is up answers that it ran out of time. One that runs out of time or memory says which, and says that no way has fewer pushes only if that's true.
- A shortcut solves the same room from the same start. It has fewer pushes than the author's solution, or if nothing does, as many pushes and fewer moves. So shortcuts never lead in a circle.
- Until a search has used half of its time or memory, a shortcut that it finds is the best: no solution is shorter.
- A search answers that the trick holds only if every solution makes every marked push. One whose time is up answers that it ran out, or gives a bypass that it had already found and says that it ran out.
- A bypass solves the same room from the same start. The step that's named, for a bypass or a shortcut, is the lowest marked one whose push it never makes. A shortcut keeps the trick only if it makes them all.
- Until the search begins to hurry, no bypass is shorter than the one that it gives. That it only hurries once half of a limit is gone is tested.
- With a wall on a dotted square, that bypass no longer solves the room, and the recording still ends where it did.
- Any answer from a search is true of the draft as it is now, even one that has outlasted some walls. A tool that leaves the draft alone doesn't end a search or withdraw its answer.
- A wall on floor that a whole recording never touches leaves it whole, with the same steps and marks, and keeps the answer that the solution is the shortest or that the trick holds. That goes for a wall that's put there by `w`, by dragging, by undoing or by redoing.
- No crate can get from a shaded square to a goal, whatever edits have been made.
- Adding a room to the list of rooms keeps every other, except one of the same name that it was told to replace. Deleting one keeps every other.

The proofs stop at what's handed to the screen and to the file. They share the code's definitions of an open square and a solved room, which are only tested. They don't show that a search ends, or that nothing panics. A panic would end the program, and lose an unsaved draft.

**Checked every time**
- Each solution is replayed when the file is read, and again from the bytes that are about to be written. The compiler checks that only the function which does that writes files.

**Only tested**
- That every square from which a lone crate can't return is shaded, and that a search with time to spare reaches an answer. Both are compared with trying every move, on small random rooms.
- That a mark that's slow to settle doesn't hide another's quick bypass, and that the marks share one limit on memory.
- That every square which a bypass uses and the recording never touches is dotted.
- That taking a new wall off spare floor again keeps those two answers, and that every other edit withdraws them.
- That a room and its trick read back from the file as they were saved, and that the file survives crashes, a failing disk, and saves and deletes at the same time.
- That a save or a delete gives up on a busy file, and that the undo history stays small.
- Undo and redo, and turning a solution back into a recording, to edit a room or adopt a shortcut, including where its marks go.
- The screens and keys, including where a break, the trick's marks, the dots and the shading are drawn, the words that describe an obstacle, a shortcut or a bypass, the clock that the search is given, and asking before a room is replaced or deleted, or Esc or Ctrl-C drops a draft.
