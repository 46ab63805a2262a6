// Which edits end a search or withdraw its answer, and which ones good news outlasts.
import system { FakeDisk, FakeLog }
import ./collection
import ./notation
import ./screens { dotted_squares, holds, is_shaded, shortest, status_of, tape_of }
import ./search { Limits }
import ./sketches {
  fewest_pushes, long_way, puzzle_of, room_a, three_crates, trick_that_holds, trick_with_bypass,
}
import ./window { Window, detour, editing, saved_rooms, searching, two_pulls, with_samples }

with Fs, Disk, FileInfo, FileControl = FakeDisk.new(), Log = FakeLog.new()

const no_answer = "No crate could get back to a goal from a shaded square."

// Opens a room whose top row is all of its spare floor, and gets the answer that `s` or `b` gives.
fn with_good_news(answer: Str) -> Window {
  var window = editing(room_a(trick_that_holds))
  _ = window.press(if answer == shortest { "s" } else { "b" })
  expect status_of(window.wait(1ms)) == answer
  window
}

// Presses the keys one at a time, and expects the answer on the screen at once after each.
fn Window.press_keeping(edit self, answer: Str, keys: Str) -> Text {
  for key in keys.chars { expect status_of(@press("{key}")) == answer }
  @press("")
}

test "any edit ends a search, and all but a wall on spare floor withdraw its answer" {
  var window = Window.new()
  _ = window.press(two_pulls + "s")
  is_answered = each(true, false)
  if is_answered { expect window.wait(1ms).contains("shortest") }
  keys = each("↓", "u", ",x", "\t↓w", "\t→w", "\t]", "\t↓f")
  _ = window.press(keys)
  screen = window.wait(1ms)
  expect screen.contains("shortest") == (is_answered and keys == "\t↓w")
  expect not screen.contains("Looking")
}

test "a mark, a cut, a new size or a goal ends a hunt, and withdraws its answer" {
  var window = editing(room_a(each(trick_with_bypass, trick_that_holds)))
  _ = window.press("b")
  if each(true, false) { _ = window.wait(1ms) }
  _ = window.press(each("\t,,,,,,t", "\t,x", "]", "↑↑g"))
  status = status_of(window.wait(1ms))
  expect not status.contains("bypass") and not status.contains("holds")
}

test "a redo with nothing to redo leaves a search and its answer alone" {
  var window = Window.new()
  expect window.press(detour + "sr").contains("Looking for a way")
  _ = window.wait(1ms)
  expect window.press("r").contains("There's a shortcut!")
}

test "an undo with nothing to undo leaves a search alone" {
  var window = with_samples()
  expect window.press("esu").contains("Looking for a way")
}

test "a wall on spare floor withdraws a bypass and its dots" {
  var window = editing(room_a(trick_with_bypass))
  expect window.hunt().starts_with("There's a bypass!")
  screen = window.press("↑↑→w")
  expect status_of(screen) == no_answer and dotted_squares(screen).is_empty()
}

test "a wall on spare floor withdraws a shortcut" {
  var window = searching(puzzle_of(three_crates, long_way))
  expect window.wait(1ms).contains("There's a shortcut!")
  screen = window.press("↑↑→w")
  expect status_of(screen) == no_answer and window.press("a") == screen
}

test "a wall on spare floor withdraws word that a search ran out" {
  var window = editing(room_a(trick_that_holds))
  (no_time, no_memory) = (Limits { time: 0s }, Limits { time: 5s, bytes: 0 })
  (limits, key, words) = each(
    (no_time, "s", "time. There may still be a shortcut."),
    (no_time, "b", "time. There may still be a bypass."),
    (no_memory, "s", "memory. No way has fewer pushes, but one may have fewer moves."),
    (no_memory, "b", "memory. There may still be a bypass."),
  )
  window.app.limits = limits
  _ = window.press(key)
  expect status_of(window.wait(1ms)) == "The search ran out of {words}"
  expect status_of(window.press("↑↑→w")) == no_answer
}

test "a wall on spare floor stops a search, even one that follows good news" {
  var window = with_good_news(each(shortest, holds))
  expect window.press(each("s", "b")).contains("Looking")
  _ = window.press("↑↑→w")
  expect status_of(window.wait(1ms)) == no_answer
}

test "a solution is still the shortest with walls on spare floor, which are edits all the same" {
  var window = searching(room_a())
  screen = window.wait(1ms)
  expect not is_shaded(screen, 2, 1) and not screen.contains("(not saved)")

  walled = window.press_keeping(shortest, "↑↑→w")
  expect is_shaded(walled, 2, 1) and walled.contains("(not saved)")
  expect tape_of(window.press_keeping(shortest, "←w←w")) == tape_of(screen)
}

test "a trick still holds after a wall is dragged over spare floor, but that isn't saved" {
  var window = with_good_news(holds)
  _ = window.press_keeping(holds, "↑↑←w →→ ")
  expect window.press("\r\r").contains("Saved, with")
  saved = collection.load("rooms")[0].puzzle
  expect notation.write_rows(saved.room, saved.start)
    == ["#####", "#####", "#   #", "# $ #", "#.@*#", "#####"]
  expect saved_rooms() == ["A {fewest_pushes}"] and saved.marked_moves() == trick_that_holds

  var later = Window.new()
  expect status_of(later.press("e")) == no_answer
}

test "good news outlasts undoing, redoing and taking off walls on spare floor" {
  answer = each(shortest, holds)
  var window = with_good_news(answer)
  expect not window.press_keeping(answer, "↑↑←w →→ uuu").contains("(not saved)")
  expect is_shaded(window.press_keeping(answer, "rrr"), 2, 1)
  expect not is_shaded(window.press_keeping(answer, "w"), 2, 1)

  // This drags the bare floor back over the other two walls.
  expect not window.press_keeping(answer, " ←← ").contains("(not saved)")
}

test "good news outlasts a wall that's redone from before the search, and then undone" {
  var window = editing(room_a())
  _ = window.press("↑↑wus")
  _ = window.wait(1ms)
  expect window.press_keeping(shortest, "r").contains("(not saved)")
  expect not window.press_keeping(shortest, "u").contains("(not saved)")
}

test "a wall that breaks the recording withdraws good news, and undoing it doesn't bring it back" {
  var window = with_good_news(each(shortest, holds))
  expect status_of(window.press("↑w"))
    == "The recording breaks at step 2: the figure walks into a wall. Your steps are kept. Mend the room, undo with u, or cut them off with x."
  screen = window.press("u")
  expect screen.contains("Step 10 of 10") and status_of(screen) == no_answer
}

test "every other edit withdraws good news for good" {
  var window = with_good_news(each(shortest, holds))

  // The last three put a goal on a new wall, a wall on a goal, and the figure's start elsewhere.
  keys = each("↑↑→g", "]", "\t,,,,,,t\t", "↑↑→wg", "↓→w", "↑↑f")
  status = status_of(window.press(keys))
  expect not status.contains("shortest") and not status.contains("holds")
  expect status_of(window.press("u")) == no_answer
}

test "taking off a wall that stood during the search withdraws its answer" {
  var window = editing(room_a(trick_with_bypass))
  expect window.press("s").contains("Looking") and status_of(window.wait(1ms)) == shortest

  // The trick only holds because of this wall, which the first answer outlasted.
  _ = window.press_keeping(shortest, "↑↑w")
  expect window.hunt() == holds
  expect status_of(window.press(each("w", "u", "← →"))) == no_answer
  expect window.hunt().starts_with("There's a bypass!")
}
