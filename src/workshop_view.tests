// Drawing and pulling, and then breaks, marks and the steps that a solution leaves out.
import random
import system { FakeDisk, FakeLog }
import ./collection
import ./keys { backspace, esc }
import ./screens {
  dialog_of, holds, is_shaded, marked_steps, square_showing, status_of, tape_of, tape_row, title_of,
}
import ./sketches { puzzle_of, room_a, room_c, trick_with_bypass }
import ./window { Window, editing, saved_rooms, two_pulls }

with Fs, Disk, FileInfo, FileControl = FakeDisk.new(), Log = FakeLog.new()

const left_out = "Your solution leaves out steps 1 to 12. Saving doesn't keep them."

// Pulls the crate off its goal, which is marked, and walks round to pull it back and one further.
fn through_the_solved_room() -> Window {
  var window = editing(room_c(), "C")
  _ = window.press("\t ↓↓←←←←↑↑→→ ←←")
  window
}

test "the shading follows the drawing" {
  var window = Window.new()

  // Each square has two rows, and the figure hides one of the 22 along the walls.
  expect window.press("ng").count("░░░░") == 2 * 21
  expect window.press("↑↑↑g").count("░░░░") == 2 * 16
  expect window.press("↓u").count("░░░░") == 2 * 21
}

test "the shading is drawn on the dead squares" {
  var window = Window.new()

  // With a goal in the top row, only its ends are dead. The figure stands on one that isn't.
  screen = window.press("nf↑↑↑g↓↓")
  shading = List.filled_by(6, y => {
    List.filled_by(7, x => if is_shaded(screen, x, y) { "x" } else { "-" }).join("")
  })

  expect shading.join("|") == "x-----x|x-----x|x-----x|x-----x|x-----x|xxxxxxx"
  expect screen.count("░░░░") == 2 * 17
}

test "= makes the room taller, and Backspace undoes in the workshop and in a game" {
  var window = editing(room_a())
  expect title_of(window.press("=")) == "DRAW  A, 3 by 5 (not saved)"
  expect title_of(window.press(backspace)) == "DRAW  A, 3 by 4"
  expect window.press("p←↑{backspace}").contains("1 move, 0 pushes")
}

test "a key that can't shrink the room isn't an edit" {
  var window = Window.new()
  expect window.press("n" + "[".repeat(7) + "-".repeat(6)).contains("New room, 1 by 1")
  expect window.press("u").contains("New room, 1 by 2")
}

test "a room that's built backward is played forward" {
  var window = Window.new()
  expect window.press(two_pulls).contains("Step 3 of 3  ►►↑")
  expect window.press("p↓←←").contains("Solved! The author took 3 moves, 2 pushes.")
  expect window.press(esc).contains("Step 3 of 3")
}

test "the recording begins with the first pull" {
  var window = Window.new()
  expect window.press("ng\t↓↓↓→→").contains("Step 0 of 0")
  screen = window.press("←\t←←←w")
  expect screen.contains("Step 1 of 1  ◄") and not screen.contains("breaks")
}

test "a figure that lets go leaves the crate behind" {
  var window = Window.new()
  expect window.press("ng→f\t→ →→").contains("Step 2 of 2  ►→")
  expect window.press("uup").contains("There's no puzzle yet")
}

test "moving the figure's start keeps every step" {
  var window = Window.new()
  expect window.press(two_pulls + "\t↑f").contains("Step 0 of 3  ►►↑")
  screen = window.press("↓f")
  expect screen.contains("Step 3 of 3  ►►↑") and not screen.contains("breaks")
}

test "steps are only dropped on request" {
  var window = Window.new()
  screen = window.press(two_pulls + each(",,", "\t→→w\t") + "↓")
  expect screen.contains("Step 1 of 3") and screen.contains("first press x")
  expect window.press("x↓").contains("Step 2 of 2  ►↓")
  expect window.press("uu").contains("of 3  ►►↑")
}

test "a wall names the first step that it breaks, and taking it away mends that" {
  var window = Window.new()
  expect window.press(two_pulls + "\t→→↑w").contains("at step 3: the figure walks into a wall")
  expect window.press("↓w").contains("breaks at step 2") and window.press("").contains("!!")
  expect window.press("p").contains("Mend the recording first")
  expect window.press("w").contains("breaks at step 3")
  screen = window.press("↑w")
  expect screen.contains("Step 3 of 3") and not screen.contains("breaks")
}

test "other edits name the step that they break too" {
  (keys, message) = each(
    ("w", "before step 1: the figure starts in a wall"),
    ("←w", "at step 1: there's no crate to pull"),
    ("→→g", "at step 2: the figure walks into a crate"),
    ("[", "at step 2: the figure walks into a wall"),
    ("↑w →→", "at step 3: the figure walks into a wall"),
  )
  var window = Window.new()
  expect window.press("{two_pulls}\t{keys}").contains(message)
}

test "a break is marked on the square at fault, with the figure where it was just before" {
  // The goal is at (3, 3), and the figure walks from (4, 3) to (6, 3), and then to (6, 2).
  (keys, obstacle, figure) = each(
    ("→w", (5, 3), (4, 3)),
    ("→→g", (6, 3), (5, 3)),
    ("→→↑w", (6, 2), (6, 3)),
    ("←w", (3, 3), (4, 3)),
    ("[", (6, 3), (5, 3)),
    ("↑↑f", (3, 1), (4, 1)),
  )
  (growth, is_large) = each(("", true), ("++++", false))
  var window = Window.new()
  screen = window.press("{two_pulls}\t{growth}{keys}↓↓" + each("", "\t"))
  expect screen.count("!") == if is_large { 2 } else { 1 }
  expect square_showing(screen, "!", is_large) == obstacle
  expect square_showing(screen, "oo", is_large) == figure
}

test "a wall on the figure's start is marked there, until that's undone" {
  var window = Window.new()
  expect square_showing(window.press(two_pulls + "\tw↓"), "!") == (4, 3)
  expect not window.press("u").contains("!")
}

test "a start that the room has shrunk past is still marked" {
  var window = Window.new()
  screen = window.press("ng→→→f[[[")
  expect screen.contains("the figure starts in a wall") and screen.contains("!")
  expect square_showing(screen, "!") == (6, 3)
}

test "looking back from a break moves the figure, and not the mark" {
  var window = Window.new()
  _ = window.press(two_pulls + "\t→→↑w\t")
  for (key, x) in [(",", 5), (",", 4), (",", 4), (".", 5), (".", 6), (".", 6)] {
    screen = window.press(key)
    expect square_showing(screen, "oo") == (x, 3) and square_showing(screen, "!") == (6, 2)
  }
}

test "the tape of a long recording scrolls to the broken step, and picks it out" {
  var window = Window.new()
  pacing = "←→".repeat(30)
  screen = window.press("{two_pulls}{pacing}↑↓{pacing}\t→→↑↑w")
  expect screen.contains("Step 63 of 125 …") and screen.contains("breaks at step 64:")

  runs = window.frame().runs()[tape_row(screen)]
  expect runs.filter(run => run.style.reverse).map(run => "{run.text}") == ["↑"]
}

test "a blocked start with no steps says how to move the figure" {
  var window = Window.new()
  blocked = "The recording breaks before step 1: the figure starts in a wall."
  expect status_of(window.press("nfw"))
    == "{blocked} Undo that with u, or start the figure somewhere else with f."

  screen = window.press("\t→")
  expect tape_of(screen) == "Step 0 of 0"
  expect status_of(screen)
    == "{blocked} First press Tab, and then f on bare floor, to start the figure there."
}

test "a blocked start isn't blamed on the steps after it" {
  var window = Window.new()
  screen = window.press(two_pulls + "\tw\t→")
  expect screen.contains("breaks before step 1") and not screen.contains("press x")
}

test "every key that's advised for a break mends it" {
  breaking = each(
    "ng→fw",
    "ng→fg",
    two_pulls + "\tw",
    two_pulls + "\tg",
    two_pulls + "\t←w",
    two_pulls + "\t→→g",
    two_pulls + "\t[",
    two_pulls + "\t↑f",
  )
  (attempt, back_to_drawing) = each(("", ""), ("\t", "\t"), ("\t↓", "\t"))
  var window = Window.new()
  advice = status_of(window.press(breaking + attempt))
  words = advice.words().map(word => word.trim_suffix(".").trim_suffix(","))
  advised = ["u", "x", "f"].filter(key => words.has(key))
  expect advice.contains("breaks") and not advised.is_empty()

  for key in advised {
    var follower = Window.new()

    // Two squares below the cursor is bare floor.
    keys = "{breaking}{attempt}{back_to_drawing}↓↓{key}"
    expect not follower.press(keys).contains("breaks")
  }
}

test "a pull is marked, saved, and found again after a restart" {
  var window = editing(room_a())
  expect status_of(window.press("\t,,,,,t")) == "Only a pull can be part of the trick."
  screen = window.press(",t")
  expect tape_of(screen) == "Step 4 of 10 (trick)  ▲→↓⇒↑←←↓↓→" and screen.contains("not saved")
  expect window.press("\r\r").contains("Saved, with")
  expect collection.load("rooms")[0].puzzle.marked_moves() == trick_with_bypass

  var later = Window.new()
  expect tape_of(later.press("e\t")) == "Step 10 of 10  ▲→↓⇒↑←←↓↓→"
  for step in reverse 0..10 { expect later.press(",").contains("(trick)") == (step == 4) }
  expect status_of(later.press("t")) == "Only a pull can be part of the trick."
}

test "marking is an edit like any other, but only while pulling" {
  var window = Window.new()
  expect tape_of(window.press(two_pulls + ",\tt")) == "Step 2 of 3  ►►↑"
  expect tape_of(window.press("\tt")) == "Step 2 of 3 (trick)  ►⇒↑"
  expect tape_of(window.press("t")) == "Step 2 of 3  ►►↑"
  expect tape_of(window.press("u")) == "Step 3 of 3  ►⇒↑"
  expect tape_of(window.press("u")) == "Step 3 of 3  ►►↑"
  expect tape_of(window.press("r←")) == "Step 4 of 4  ►⇒↑←"
}

test "a mark stays on its step through a break, and is cut with it" {
  var window = editing(room_a(trick_with_bypass))
  expect window.press("↑w").contains("breaks at step 2")
  expect tape_of(window.press("w")) == "Step 10 of 10  ▲→↓⇒↑←←↓↓→"
  expect tape_of(window.press("wx")) == "Step 1 of 1  ▲"
  expect tape_of(window.press("u")) == "Step 1 of 10  ▲→↓⇒↑←←↓↓→"
}

test "a long tape still fits the screen on a marked step" {
  pacing = "du".repeat(20)
  var window = editing(puzzle_of("@$ .|    ", "{pacing}R{pacing}{pacing}R", [41]))
  tape = tape_of(window.press("\t" + ",".repeat(40)))
  expect tape.starts_with("Step 82 of 122 (trick) …") and tape.ends_with("…") and tape.contains("⇐")
}

test "steps that the solution leaves out are named, and aren't shown as marked" {
  var window = through_the_solved_room()
  expect tape_of(window.press("t")) == "Step 13 of 13 (trick)  ►↓↓←←←←↑↑→→◄⇐"
  expect window.hunt() == "{left_out} {holds}"

  naming = window.press("\r")
  expect dialog_of(naming).contains(left_out) and status_of(naming) == "{left_out} {holds}"
  _ = window.press("\r")
  expect saved_rooms() == ["C R"] and collection.load("rooms")[0].puzzle.marked_moves() == [1]
}

test "a step that's left out can't be marked, and its mark shows again once it's back in" {
  var window = through_the_solved_room()
  expect tape_of(window.press(",".repeat(12))) == "Step 1 of 13  ►↓↓←←←←↑↑→→◄◄"
  expect status_of(window.press("t")) == "{left_out} That step isn't in your solution."

  for count in [12, 11] {
    screen = window.press("u")
    expect tape_of(screen).starts_with("Step {count} of {count}  ⇒")
    expect not screen.contains("leaves out")
  }

  screen = window.press("rr")
  expect tape_of(screen).starts_with("Step 13 of 13  ►") and screen.contains(left_out)
}

test "a mark that's left out doesn't count for a shortcut, which is adopted without those steps" {
  var window = through_the_solved_room()
  _ = window.press("↓↓↑s")
  expect status_of(window.wait(1ms))
    == "{left_out} There's a shortcut! It takes 2 moves, 1 push, and yours takes 4 moves, 1 push. It saves walking, but nothing saves a push."

  adopted = window.press("a")
  expect tape_of(adopted) == "Step 2 of 2  ◄↓"
  expect status_of(adopted)
    == "That's your solution now. Search again to see whether it can be beaten."

  undone = window.press("u")
  expect undone.contains("Step 16 of 16") and undone.contains(left_out)
}

test "a broken recording shows every mark, and leaves nothing out" {
  var window = through_the_solved_room()
  screen = window.press("\t↑←←w")
  expect screen.contains("breaks at step") and not screen.contains("leaves out")
  expect marked_steps(screen) == [1]
}

test "whatever the author does, the screen agrees with the solution that would be saved" {
  var window = through_the_solved_room(), rng = random.new(each(0..40))

  // This goes round the other way, and through the solved room once more.
  if rng.below(2) == 0 { _ = window.press("t ↓↓→→→→↑↑←← →t→") }
  for _ in 0..25 {
    keys = [
      "←", "→", "↑", "↓", " ", "t", ",t", ",,,t", ".", "x", "u", "uu", "rr", "\tw\t", "\t←g\t",
    ]
    screen = window.press(keys[rng.below(keys.size)])
    draft = (window.app.workshop else panic("the workshop is open")).draft
    steps = draft.recording.steps
    (marked, dropped) = match draft.recording.puzzle(draft.room) {
      some(made) => (
        made.marked_moves().reversed().map(move => steps.size + 1 - move),
        steps.size - made.solution.size,
      )
      none => (List.filled_by(steps.size, i => i + 1).filter(step => steps[step - 1].is_marked), 0)
    }

    expect marked_steps(screen) == marked
    expect screen.contains("(trick)") == marked.any(step => screen.contains("Step {step} of"))
    expect screen.contains("leaves out") == (dropped > 0)
    if dropped > 0 {
      words = left_out.replace("12", "{dropped}")
      expect screen.contains(words) and dialog_of(window.press("\r")).contains(words)
      _ = window.press(esc)
    }
  }
}

test "word of left-out steps shares 80 by 24 with the longest answer, a notice and every key" {
  var window = through_the_solved_room()
  _ = window.press("t↓↓↑s\t")
  _ = window.wait(1ms)
  screen = window.press("f")
  notice = "The figure has to start on bare floor, since every goal starts with a crate."
  expect status_of(screen).starts_with("{left_out} {notice} There's a shortcut!")
  expect status_of(screen).ends_with("It keeps your trick.")
  for help in ["go and pull", "adopt the shortcut", "Esc   back"] { expect screen.contains(help) }
}
