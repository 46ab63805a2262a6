// Saving, replacing, deleting, leaving and quitting.
import io
import random
import system { FakeDisk, FakeLog }
import tasks
import ./collection { Entry }
import ./keys { ctrl_c, ctrl_d, ctrl_u, esc }
import ./screens { dialog_of, status_of }
import ./sketches { corridor, direct_way, fewest_pushes, puzzle_of, room_a, three_crates }
import ./window {
  Window, detour, editing, room_named, samples, save_room, saved_rooms, two_pulls, with_room,
  with_samples,
}

with Fs, Disk, FileInfo, FileControl = FakeDisk.new(), Log = FakeLog.new()

const warning = "Someone has changed it since you last looked."
const quit_question = "This room isn't saved. Quit and throw your changes away?"

fn warns(screen: Str) -> Bool { dialog_of(screen).contains(warning) }

// Opens room A in two windows.
fn two_editors() -> (Window, Window) {
  first = editing(room_a())
  var second = Window.new()
  _ = second.press("e")
  (first, second)
}

// Saves or deletes a few rooms, as another window might.
fn meddle(edit rng: random.Rng) {
  for _ in 0..rng.below(4) {
    name = ["a", "b", "c"][rng.below(3)]
    if room_named(name) is some(entry) { _ = collection.remove("rooms", entry) }

    if rng.below(4) > 0 {
      _ = collection.store("rooms", corridor(name, 1 + rng.below(3)), none)
    }
  }
}

test "a broken or unfinished room can't be saved" {
  var window = Window.new()
  expect not window.press(each("n", "ng", two_pulls + "\t→w") + "\r").contains("Save as")
}

test "a room that was just saved is saved again without a question" {
  var window = Window.new()
  _ = window.press(two_pulls + "\rhall\r")
  expect window.press("↑\r\r").contains("Saved, with") and saved_rooms() == ["hall ddLL"]
}

test "a name is trimmed, and its case counts" {
  var window = editing(room_a())
  expect window.press("\r{ctrl_u} a \r").contains("Saved, with")
  expect saved_rooms() == ["A {fewest_pushes}", "a {fewest_pushes}"]
  expect window.press("{esc}d").contains(`Delete "a" for good?`)
  expect window.press("yd").contains(`Delete "A" for good?`)
}

test "a save that fails says so, and can be tried again" {
  var window = with_samples()
  Fs.free_bytes = 0
  expect window.press(two_pulls + "\rhall\r").contains("Not saved:") and saved_rooms().size == 4
  Fs.free_bytes = 1 << 20
  expect window.press("\r").contains("Saved, with") and saved_rooms().size == 5
}

test "a window that's stuck in a save doesn't freeze this one" {
  run_as_written()
  (keys, confirm, rooms) = each((two_pulls + "\rhall", "\r", 5), ("d", "y", 3))
  var window = with_samples()
  _ = window.press(keys)
  _ = tasks.all(
    () => {
      _ = tasks.sleep(1s)
      started = Clock.monotonic()
      screen = window.press(confirm)
      expect Clock.monotonic() - started < 5s
      expect screen.contains("Not ") and screen.contains("busy")
    },
    () => io.update("rooms", _ => {
      _ = tasks.sleep(1m)
      copy samples
    }),
  )

  expect saved_rooms().size == 4
  expect not window.press(confirm).contains("busy") and saved_rooms().size == rooms
}

test "only the selected room is deleted, and only after a yes" {
  var window = with_samples(), rooms = saved_rooms()
  index = each(0..4)
  _ = window.press("↓".repeat(index) + "dn")
  expect saved_rooms() == rooms

  rooms.remove(index)
  expect window.press("dy").contains("3 rooms") and saved_rooms() == rooms
}

test "one window asks before it replaces or deletes another's work" {
  var first = Window.new(), second = Window.new()
  _ = first.press(two_pulls + "\rhall\r{esc}")
  expect second.press(two_pulls + "↑\rhall\r").contains("Replace the room")
  expect second.press("n").contains("not saved") and saved_rooms() == ["hall dLL"]
  expect second.press("\rhall\ry").contains("Saved") and saved_rooms() == ["hall ddLL"]
  expect first.press("dy").contains("Someone has changed it") and saved_rooms() == ["hall ddLL"]
  expect first.press("y").contains("0 rooms") and saved_rooms().is_empty()
}

test "a delete that asks again shows the room that it would delete" {
  var first = with_samples(), second = Window.new()
  _ = second.press("dye\t←\r\r")
  screen = first.press("↓dy")
  expect screen.contains("Delete \"Back Stairs\"") and screen.contains("Its solution has 24 moves")
  expect first.press("nd").contains("Delete \"Back Stairs\"")
}

test "saving a room that another window has edited too says so" {
  var first = with_samples(), second = Window.new()
  _ = second.press("e\t↑\r\r")
  expect first.press("e\t→\r\r").contains("Someone has changed it")
}

test "a room that another window has deleted is saved again without a question" {
  var first = editing(room_a()), second = Window.new()
  expect second.press("dy").contains("0 rooms") and saved_rooms().is_empty()
  expect status_of(first.press("↑↑w\r\r")) == "Saved, with a solution of 10 moves, 2 pushes."
  expect saved_rooms() == ["A {fewest_pushes}"]
  expect room_named("A") is some(entry)
    and entry.puzzle.room.walls.keys().map(wall => (wall.x, wall.y)) == [(1, 0)]
}

test "saving a copy doesn't hide another window's change, and nor does cancelling" {
  var (first, second) = two_editors()
  _ = second.press("↑↑w\r\r")
  theirs = collection.load("rooms")[0]
  expect warns(first.press("\r backup\r↑↑←w\r{ctrl_u}A\r"))
  expect warns(first.press("n\r{ctrl_u}A\r")) and collection.load("rooms")[0] == theirs
}

test "a save doesn't hide another window's new room" {
  var (first, second) = two_editors()
  _ = second.press("↑↑w\r{ctrl_u}B\r")
  expect warns(first.press("\r\r\r{ctrl_u}B\r"))
}

test "there's no warning about a room that's untouched, or that the collection has shown" {
  var (first, second) = two_editors()
  is_changed = each(false, true)
  if is_changed { _ = second.press("↑↑w\r\r") }
  _ = first.press("\r backup\r" + if is_changed { "{esc}e" } else { "" })
  screen = first.press("↑↑←w\r{ctrl_u}A\r")
  expect screen.contains(`Replace the room that's saved as "A"?`) and not warns(screen)
}

test "the warning stays on a question whose yes has failed" {
  var (first, second) = two_editors()
  _ = second.press("↑↑w\r\r")
  expect warns(first.press("\r\r"))
  Fs.free_bytes = 0
  screen = first.press("y")
  expect screen.contains("Not saved:") and warns(screen)
}

test "a delete that fails says so in place of the warning" {
  var first = with_room(room_a()), second = Window.new()
  _ = second.press("e↑↑w\r\r")
  expect first.press("dy").contains("Someone has changed it")
  Fs.free_bytes = 0
  screen = first.press("y")
  expect screen.contains("Not deleted:") and not screen.contains("Someone has changed it")
}

test "whatever another window does, a question says what would be lost" {
  // A generated seed would get only a handful of runs, since each draws many screens.
  var rng = random.new(each(0..60))
  for name in ["a", "b", "c"] { _ = collection.store("rooms", corridor(name, 1), none) }
  var window = Window.new(), seen = corridor("b", 1)
  meddle(edit rng)

  // These delete b, edit it, and save a new room over it.
  var screen = window.press(["↓d", "↓e+\r\r", two_pulls + "\rb\r"][rng.below(3)])
  while window.app.question() is some(:remove(asked) | :replace(_, asked)) {
    expect screen.contains("Someone has changed it") == (asked != seen)
    if window.app.workshop is none { expect window.app.selection() == asked }
    seen = asked

    meddle(edit rng)
    before = collection.load("rooms")
    screen = window.press("y")
    expect before.all(entry => entry == seen or collection.load("rooms").has(entry))
  }
}

test "over many saves, the author is warned of just the rooms that this window hasn't seen" {
  var rng = random.new(each(0..60))
  for name in ["a", "b", "c"] { save_room(name, puzzle_of(three_crates, direct_way)) }

  var window = Window.new(), seen = Map<Text, Entry>()
  for _ in 0..15 {
    if window.press("").starts_with(" CRATES") {
      seen = Map.of(window.app.entries, entry => (entry.name, entry))
      _ = window.press(
        if seen.is_empty() { two_pulls + "\t" } else { "↓".repeat(rng.below(3)) + "e" }
      )
    }

    if rng.below(3) == 0 { meddle(edit rng) }

    // This makes the room taller, so there's always something new to save.
    name = ["a", "b", "c"][rng.below(3)]
    existing = room_named(name)
    var screen = window.press("+\r{ctrl_u}{name}\r")
    if room_named(name) != existing {
      expect existing is none or existing == seen.get(name)
    } else if screen.contains("Replace") {
      expect warns(screen) == (existing != seen.get(name))
      screen = window.press(["y", "y", "n", esc][rng.below(4)])
    }

    if screen.contains("Saved, with") { seen[name] = room_named(name) else panic("it was saved") }
    if rng.below(5) == 0 { _ = window.press("{esc}y") }
  }
}

test "leaving asks before it throws work away" {
  var window = Window.new()
  expect window.press("n{esc}").contains("0 rooms")
  expect window.press(two_pulls + esc).contains("isn't saved")
  expect window.press(esc).contains("Step 3 of 3")
  expect window.press("{esc}y").contains("0 rooms")
}

test "any one edit is work to ask about, until it's undone" {
  var window = with_samples()
  edit_keys = each("w", "g", "]", "-", "↑f", "\t↑", "\t,x")
  expect window.press("e{edit_keys}{esc}").contains("isn't saved")
  expect window.press("nur{esc}").contains("isn't saved")
  expect window.press("nu{esc}").contains("4 rooms")
}

test "Ctrl-C asks over any screen of an unsaved room, and a no changes nothing" {
  // The workshop, a notice, a game, its solution, a shortcut, and each of the other questions.
  keys = each("", "ss", "p↓", "pv", "sv", "\rab", "\r\r", "\rThe Pantry\r", esc)
  var window = with_samples(), rooms = saved_rooms()
  _ = window.press(detour)
  for key in keys.chars {
    _ = window.press("{key}")
    _ = window.wait(1ms)
  }

  before = window.press("")
  expect window.press(ctrl_c).contains(quit_question)
  _ = window.press("↑u\tsq.\r")
  expect window.wait(1s).contains(quit_question)
  expect window.press(each("n", esc)) == before and not window.session.has_quit()

  _ = window.press(ctrl_c + each("y", ctrl_c))
  expect window.session.has_quit() and saved_rooms() == rooms
}

test "a name, a game and a solution all go on from where Ctrl-C found them" {
  var window = Window.new()
  expect window.press("ng→f\t→{ctrl_c}n").contains("Step 1 of 1")
  expect window.press("↓p↑{ctrl_c}n").contains("Your draft: 1 move,")
  _ = window.press("v{ctrl_c}n")
  expect window.wait(200ms).contains("Move 1 of 2")
  expect window.press("{esc}{esc}\rac←{ctrl_c}{esc}b\r").contains("Saved, with")
  expect saved_rooms() == ["abc uL"]
}

test "a search goes on behind Ctrl-C's question, and its answer stays" {
  var window = Window.new()
  expect window.press(detour + "s" + ctrl_c).contains("Looking for a way")
  expect window.wait(1ms).contains("There's a shortcut!")
  expect window.press("n{ctrl_c}n").contains("There's a shortcut!")
}

test "no key throws away an unsaved room unless the screen has just asked" {
  keys = "{ctrl_c}{ctrl_c}{esc}{esc}\r←↑→\twupsvanyq{ctrl_d}".char_list()
  var window = with_samples(), rng = random.new(each(0..40))
  var screen = window.press([detour, "ew", "e"][rng.below(3)])
  for _ in 0..40 {
    is_unsaved = window.app.workshop?.has_changes() else false
    words = screen.lower_ascii()
    key = "{keys[rng.below(keys.size)]}"
    screen = window.press(key)
    if is_unsaved and (window.session.has_quit() or window.app.workshop is none) {
      expect words.contains("throw your changes") and (key == "y" or key == ctrl_c)
    }

    if window.session.has_quit() { return }
    expect key != ctrl_c or (is_unsaved and screen.contains(quit_question))
  }
}
