# Crates

Crates is a terminal workshop for making crate-pushing puzzles that are sure to have a solution. You draw the solved room, and then walk a figure backward, pulling the crates off their goals. Wherever you stop is a puzzle, and your walk in reverse solves it. The program can then look for easier ways through your room, and it saves finished rooms as a collection that you can play.

## Your first room
Build the program and start it, in a terminal of at least 80 by 24. Every screen lists its keys.

    stet build
    tmp/main

1. Press `n` for a new room, and `g` to put a goal under the cursor. Every goal starts with a crate on it.
2. Press → and then `f`, to stand the figure beside the crate.
3. Press Tab to start pulling, and then → ↓ ← ↓ ← ↑ ←. You've pulled the crate three times.
4. Press `s` to search. The answer begins "There's a shortcut! It takes 3 moves, 1 push". Press `a` to make that your solution.
5. Press Enter, type `First`, and press Enter again. The screen says "Saved, with a solution of 3 moves, 1 push.", and the room is now in crates.json.
6. Press Esc to see the collection, and Enter to play your room, which ↓ → ↑ solves. Press Esc and then `q` to quit.

To try four ready-made rooms, run `cp samples.json more.json` and then `tmp/main more.json`. A collection holds each room in the usual Sokoban notation, with its solution and its marked moves.

## Building a room
**Draw.** Move the cursor with the arrows, and draw walls with `w` and goals with `g`. Squares from which no crate could return are shaded.

**Pull.** Tab switches between drawing and pulling. Back away from a crate to pull it, and press Space to let go or grip again. The recording begins with your first pull. If a later edit breaks it, you see the first step affected, and the square is marked. You can mend the room, undo with `u`, or cut the recording there with `x`.

If your recording passes through the solved room again, the solution leaves out the steps before that, and the workshop and "Save as" tell you which. Those steps aren't saved, and their marks are hidden and don't count.

**Look for a shortcut.** Press `s` to seek a shorter solution, which is one with fewer pushes, or as many pushes and fewer moves. `v` shows it, and `a` adopts it.

**Protect your trick.** Your trick is the pushes that you want every player to need. While pulling, look back with `,` and press `t` to mark a pull, which then shows as a double arrow, such as ⇒. Press `b` to seek a bypass, which is a solution, however long, that never makes one of the marked pushes. `v` shows it. The squares that it uses and you don't are dotted, and a wall on any of them stops it.

**Finish.** Once your solution is the shortest, or your trick holds, you can wall up the floor that your recording never touches without losing that answer. Press `p` to play the room, and Enter to save it.

## Limits
- A search stops after 5 seconds, or at about 500 MB. To give it longer, run `tmp/main --search-time 30s`.
- Only finished rooms are written to disk. Esc and Ctrl-C ask before they drop an unsaved room, but closing the terminal loses it.
- A key with Alt does nothing. A terminal sends it as Esc and then the key, so an Esc that's followed within about 50 ms by another key is taken for Alt, and both are ignored. If a slow connection splits the two by more than that, they count as Esc and a plain key. Alt with a key that the program can't make out, such as the keypad's 5 with Num Lock off, may also count as Esc.

## What is proved, and what is only tested
`stet prove` proves these rules for every room:
- Every finished room has a solution that's legal move for move, and ends with every crate on a goal.
- When an edit breaks your recording, the step that's named is the first that can't be taken. Only cutting, undoing, redoing and adopting a shortcut can drop a step.
- No crate can get from a shaded square to a goal.
- While you have a solution, the steps shown as marked are just its trick, and there's a warning if it leaves out any steps.
- A shortcut solves your room, and is shorter than your solution. A bypass solves it too, and skips the step that it names. A wall on a dotted square stops that bypass, and doesn't break your recording.
- You're told that your solution is the shortest, or that your trick holds, only if that's true of the room as it is now. A wall on floor that your recording never touches costs you neither the answer nor the recording.
- A search whose time is up says so, and rules out no more than it has tried.
- Adding a room to the list of rooms, or deleting one, keeps every other room that it wasn't told to replace.

Each solution is also replayed whenever the file is read, and again just before it's written.

The proofs stop at what's handed to the screen and to the file. They don't show that a search ends, or that the program never crashes, which would lose an unsaved room. They take on trust a search's estimate of its memory, and the code's own definitions of an open square and a solved room.

These parts are only tested, which `stet test --scripts` does:
- The screens and keys are tested, including Alt, the clock that a search is given, and the questions and warnings that come before work is replaced, deleted or dropped.
- The file is tested to read back as it was saved, and to survive crashes, a failing disk and several windows at once.
- Undo and redo are tested, and so is turning a solution back into a recording, to edit a room or adopt a shortcut.
- Small random rooms are compared with trying every move, to test that no square which should be shaded or dotted is missed, and that a search with time to spare finds the best answer.
