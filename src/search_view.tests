// What the searches for shortcuts and bypasses show.
import system { FakeDisk, FakeLog }
import ./keys { esc }
import ./screens { dotted_squares, holds, marked_steps, shortest, status_of }
import ./search { Limits }
import ./sketches {
  direct_way, fewest_moves, fewest_pushes, long_way, puzzle_of, room_a, three_crates,
  trick_that_holds, trick_with_bypass, two_ways,
}
import ./window { Window, detour, editing, searching, two_pulls, with_samples }

with Fs, Disk, FileInfo, FileControl = FakeDisk.new(), Log = FakeLog.new()

const wall_advice = "A wall on a dotted square would stop it."

test "a shortcut can be watched and adopted" {
  var window = Window.new()
  expect window.press(detour + "s").contains("Looking for a way with fewer pushes")
  expect window.wait(1ms).contains("It takes 3 moves, 1 push, and yours takes 7 moves, 3 pushes")
  expect window.press("v").contains("Move 0 of 3  ↓→▲")
  expect window.press("{esc}as").contains("Step 3 of 3  ▼←↑")
  expect window.wait(1ms).contains("Your solution is the shortest.")
  expect window.press("u").contains("Step 7 of 7")
}

test "a way with more pushes isn't a shortcut, however few its moves" {
  var window = searching(room_a())
  expect status_of(window.wait(1ms)) == shortest
}

test "a shortcut saves pushes or else moves, and adopting it ends the matter" {
  (solution, yours) = each(
    ("lr" + fewest_pushes, "12 moves, 2 pushes. It saves walking, but nothing saves a push."),
    (fewest_moves, "8 moves, 4 pushes. It may bypass your trick."),
  )
  var window = searching(puzzle_of(two_ways, solution))
  expect status_of(window.wait(1ms))
    == "There's a shortcut! It takes 10 moves, 2 pushes, and yours takes {yours}"
  _ = window.press("as")
  expect status_of(window.wait(1ms)) == shortest
}

test "the first shortcut that's shown is the best" {
  var window = searching(puzzle_of(three_crates, long_way))
  expect status_of(window.wait(1ms))
    .contains("It takes 9 moves, 4 pushes, and yours takes 17 moves, 6 pushes")
  _ = window.press("as")
  expect status_of(window.wait(1ms)) == shortest
}

test "a shortcut says what it does with the trick, and adopting it moves the marks" {
  (trick, steps, ending) = each(
    ([1, 3][..], [15, 17][..], "It skips step 17."),
    ([3][..], [15][..], "It keeps your trick."),
  )
  var window = searching(puzzle_of(three_crates, long_way, trick))
  expect status_of(window.wait(1ms))
    == "There's a shortcut! It takes 9 moves, 4 pushes, and yours takes 17 moves, 6 pushes. {ending}"
  expect not window.press("v").contains("⇒")
  adopted = window.press("{esc}a")
  expect adopted.contains("Step 9 of 9 (trick)") and marked_steps(adopted) == [9]
  expect marked_steps(window.press("u")) == steps
}

test "a search that's late or stopped never says shortest" {
  var window = Window.new()
  _ = window.press(two_pulls + "s")
  late = window.wait(5s)
  expect late.contains("The search ran out of time.") and not late.contains("shortest")
  expect window.press("ss").contains("was stopped") and not window.wait(1ms).contains("shortest")

  // Each search gets the whole time.
  _ = window.press("s")
  expect window.wait(4s).contains("shortest")
}

test "a search that stops while it counts pushes rules nothing out" {
  (limits, resource) =
    each((Limits { time: 1ms }, "time"), (Limits { time: 5s, bytes: 0 }, "memory"))
  var window = Window.new()
  window.app.limits = limits
  _ = window.press(detour + "s")
  expect status_of(window.wait(1ms))
    == "The search ran out of {resource}. There may still be a shortcut."
}

test "a search that stops while it counts moves only rules out fewer pushes" {
  var window = Window.new()
  window.app.limits.bytes = 0
  _ = window.press(two_pulls + "s")
  expect status_of(window.wait(1ms))
    == "The search ran out of memory. No way has fewer pushes, but one may have fewer moves."
}

test "seeking a bypass needs a finished room, and then a mark" {
  var fresh = Window.new()
  expect fresh.press("nb").contains("There's no puzzle yet.")

  var window = editing(room_a())
  expect window.hunt() == "First mark your trick with t."
  _ = window.press("\t,,,,,,t\t↑w")
  expect window.hunt().ends_with("Mend the recording first.")
}

test "a bypass of the shortest solution can be watched, but not adopted" {
  var window = searching(room_a(trick_with_bypass))
  expect status_of(window.wait(1ms)) == shortest
  expect window.hunt()
    == "There's a bypass! It takes 8 moves, 4 pushes, and skips step 4. {wall_advice}"

  answer = window.press("")
  expect window.press("a") == answer
  screen = window.press("v")
  expect screen.contains("The bypass: 8 moves") and screen.contains("Move 0 of 8  ▲→↑◄↑←▼▼")
}

test "a trick that every solution needs holds" {
  var window = editing(each(room_a(trick_that_holds), puzzle_of(three_crates, direct_way, [1])))
  expect window.hunt() == holds
}

test "a wall on a dotted square stops the bypass, and leaves the recording whole" {
  var window = editing(room_a(trick_with_bypass))
  _ = window.hunt()

  // Both squares are shaded too.
  screen = window.press(each("↑↑", "↑↑←"))
  expect dotted_squares(screen) == [(0, 0), (1, 0)] and screen.contains("░••░")
  expect not window.press("p").contains("•")
  expect dotted_squares(window.press("{esc}\t")) == [(0, 0), (1, 0)]

  walled = window.press("\tw")
  expect dotted_squares(walled).is_empty() and walled.contains("Step 10 of 10")
  expect window.hunt() == holds
}

test "dots show in a room that's drawn small, even under the cursor" {
  var window = editing(puzzle_of(two_ways + "|###".repeat(6), fewest_pushes, trick_with_bypass))
  _ = window.hunt()
  screen = window.press("↑↑↑↑↑")
  expect dotted_squares(screen, is_large: false) == [(0, 0), (1, 0)] and screen.contains("░•»•")
}

test "a bypass may take more pushes, and need only skip one mark" {
  var window = editing(puzzle_of(three_crates, direct_way, [1, 9]))
  expect window.hunt()
    == "There's a bypass! It takes 15 moves, 6 pushes, and skips step 1. {wall_advice}"
  expect dotted_squares(window.press("")) == [(2, 0)]
  expect dotted_squares(window.press("s")).is_empty()
}

test "a bypass of the Cellar uses only the author's squares" {
  var window = with_samples()
  expect window.press("↓↓↓e\t,,,,,t\r\r").contains("Step 52 of 57 (trick)")
  _ = window.press("{esc}e")
  expect window.hunt()
    == "There's a bypass! It takes 66 moves, 11 pushes, and skips step 52. It uses only squares that you use."
  expect not window.press("").contains("•")
  expect not status_of(window.press("\t,,,,,t")).contains("bypass")
  expect window.hunt() == "First mark your trick with t."
}

test "a hunt that runs out or is stopped says that there may still be a bypass" {
  var window = editing(room_a(trick_that_holds))
  expect window.press("b").contains("Looking for a bypass")
  _ = window.press(each("b", "s"))
  expect status_of(window.wait(1ms)) == "The search was stopped. There may still be a bypass."

  window.app.limits = Limits { time: 0s }
  expect window.hunt() == "The search ran out of time. There may still be a bypass."
  window.app.limits = Limits { time: 5s, bytes: 0 }
  expect window.hunt() == "The search ran out of memory. There may still be a bypass."
}

test "b stops a search for a shortcut, and doesn't begin another" {
  var window = searching(room_a(trick_with_bypass))
  _ = window.press("b")
  expect status_of(window.wait(1ms)) == "The search was stopped. There may still be a shortcut."
}
