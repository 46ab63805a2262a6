# Crates

A terminal workshop for crate-pushing puzzles that are built backward. You draw the solved room, and then walk a figure that pulls the crates off their goals. Wherever you stop is a puzzle, and your walk in reverse is its solution.

    stet build
    cp samples.json crates.json    # optional: four rooms to start with
    tmp/main

Rooms are kept in crates.json, as walled rectangles in the usual Sokoban notation, each with its solution and its marked moves. `tmp/main mine.json --search-time 30s` uses another file, and gives each search more than the usual 5 seconds. A search also stops at about 500 MB. The screen fits 80 by 24, and lists its keys.

## Building a room
1. Press `n`. Move the cursor with the arrows, and draw walls with `w` and goals with `g`. Squares from which no crate could return are shaded. `f` puts the figure under the cursor.
2. Press Tab, and back away from a crate to pull it. Space lets go, and grips again. The recording begins with your first pull.
3. Tab goes back to drawing at any time. If an edit breaks the recording, you see the first step affected, and the square is marked. Mend the room, undo with `u`, or cut the recording there with `x`.
4. Press `s` to seek a shortcut: a solution with fewer pushes, or as many pushes and fewer moves. `v` shows it, and `a` adopts it.
5. While pulling, look back with `,` and press `t` to mark the pulls that are your trick. They show as double arrows, such as ⇒.
6. Press `b` to seek a bypass: a solution, however long, that never makes one of the marked pushes. `v` shows it. Squares that it uses and you don't are dotted, and a wall on any of them stops it.
7. Once your solution is the shortest, or your trick holds, wall up the floor that your recording never touches. That answer stays while those walls go on and come off. Any other edit withdraws it, even taking off a wall that stood during the search.
8. Press `p` to play the room, and Enter to save it.

If your recording passes through the solved room again, the solution leaves out the steps before that, and the workshop and "Save as" tell you which. They aren't saved. Their marks are hidden, can't be changed and aren't part of your trick, for as long as they're left out.

Only finished rooms are written to disk. Esc and Ctrl-C ask before they drop an unsaved draft, but closing the terminal loses it.

A key with Alt does nothing. A terminal sends it as Esc and then the key, so an Esc that's followed within about 50 ms by another key is taken for Alt, and both are ignored. If a slow connection splits the two by more than that, they count as Esc and a plain key. Alt with a key that the program can't make out at all, such as the keypad's 5 with Num Lock off, may also count as Esc.

For a first room, try `n` `g` → `f` Tab → ↓ ← ↓ ← ↑ ← `s`. You've pulled three times, and the search finds that one push will do.

## How far to trust it
**Proved of rooms and recordings**
- Every finished room has a solution that's legal move for move, and that solves it on the last move.
- Every unbroken recording that leaves a crate off the goals reverses into such a solution.
- A finished room's trick is pushes of its solution, in rising order. For a draft, they're just the moves that undo its marked steps, apart from steps that are left out.
- While you have a solution, the steps shown as marked are just its trick. The steps that it leaves out are counted correctly, there's a warning just when there are some, and marking one changes nothing in the draft. The warning's words, and where it's drawn, are only tested.
- A draft always knows whether its recording is broken. The step that it names can't be taken, and every earlier one can. It keeps the position just before that step, and marks the square that stops the step.
- While you build, only cutting, undoing, redoing and adopting a shortcut can drop a step. Only those and marking can change a step's mark.
- No crate can get from a shaded square to a goal, whatever edits have been made.
- Adding a room to the list of rooms keeps every other, except one of the same name that it was told to replace. Deleting one keeps every other.

**Proved of searches**

One solution is shorter than another if it has fewer pushes, or as many pushes and fewer moves.
- Your solution is called the shortest only if none is shorter.
- A shortcut solves the same room from the same start, and is shorter than your solution. It saves a push if any solution does.
- Until a search for a shortcut has used half of its time or memory, the one that it shows is the shortest of all.
- You're told that your trick holds only if every solution makes every marked push.
- A bypass solves the same room from the same start, and skips a marked push. The step that's named, for a bypass or a shortcut, is the lowest marked one that it skips. A shortcut is said to keep the trick only if it skips none.
- A bypass is the shortest there is, unless the search has begun to settle for any. That it only does so once half of its time or memory is gone is only tested.
- A wall on a dotted square stops that bypass, and doesn't break the recording.
- A search whose time is up says so, and still shows a bypass if it had found one. One that runs out of time or memory says which, and says that no way has fewer pushes only if that's true.
- Any answer is true of the draft as it is now, even if you've added walls since. Only an edit, or starting or stopping a search, ends a search or withdraws its answer.
- A wall on floor that an unbroken recording never touches leaves it unbroken, with the same steps and marks. It also keeps the answer that your solution is the shortest, or that your trick holds. That goes for a wall from `w`, dragging, undoing or redoing.

The proofs stop at what's handed to the screen and to the file. They share the code's definitions of an open square and a solved room, which are only tested. They take a search's own estimate of its memory on trust. They don't show that a search ends, or that nothing panics. A panic would end the program, and lose an unsaved draft.

**Checked every time**
- Each solution is replayed when the file is read, and again from the bytes that are about to be written. The compiler checks that only the function which does that writes files.

**Only tested**
- That every square from which a lone crate can't return is shaded, and that a search with time to spare reaches an answer. Both are compared with trying every move, on small random rooms.
- That a mark that's slow to settle doesn't hide another's quick bypass, and that the marks share one limit on memory.
- That every square which a bypass uses and the recording never touches is dotted.
- That taking a new wall off spare floor again keeps the answer that your solution is the shortest or that your trick holds, and that every other edit withdraws it.
- That a room and its trick read back from the file as they were saved, and that the file survives crashes, a failing disk, and saves and deletes at the same time.
- That a save or a delete gives up on a busy file, and that the undo history stays small.
- Undo and redo, and turning a solution back into a recording, to edit a room or adopt a shortcut, including where its marks go. So it's only tested that adopting shortcuts never leads in a circle.
- That a key with Alt does nothing, on every screen.
- That you're warned before you replace a room that another window has changed since you saw it.
- The screens and keys, including where a break, the trick's marks, the dots and the shading are drawn, the words that describe an obstacle, a shortcut or a bypass, the clock that the search is given, and asking before a room is replaced or deleted, or Esc or Ctrl-C drops a draft.
