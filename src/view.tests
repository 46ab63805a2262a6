// The collection's screen, and what holds of every screen.
import random
import system { FakeDisk, FakeLog }
import ./collection
import ./keys { esc }
import ./sketches { long_way, puzzle_of, three_crates }
import ./window { Window, detour, saved_rooms, searching, two_pulls, with_samples }

with Fs, Disk, FileInfo, FileControl = FakeDisk.new(), Log = FakeLog.new()

test "an empty collection says how to begin" {
  var window = Window.new()
  expect window.press("").contains("There are no rooms here yet")
}

test "the selected room is previewed" {
  var window = with_samples()
  expect window.press("").contains("4 rooms") and window.press("").count("┌──┐") == 1
  expect window.press("↓").count("╔══╗") == 1
  expect window.press("↓").count("┌──┐") == 3
}

test "a saved room can be played and edited in a later session" {
  var first = Window.new()
  expect first.press(two_pulls + "\r \r").contains("It needs a name")
  expect first.press("pun\r").contains("Saved, with a solution of 3 moves, 2 pushes")
  expect first.press(esc).contains("1 room") and saved_rooms() == ["pun dLL"]

  var second = Window.new()
  expect second.press("\r↓←←").contains("Solved!")
  expect second.press("{esc}e").contains("Step 3 of 3  ►►↑")
  expect second.press("\t←\r\r").contains("Saved") and saved_rooms() == ["pun rdLL"]
}

test "every key is listed on a screen of 80 by 24" {
  var window = searching(puzzle_of(three_crates, long_way, [1]))
  screen = window.wait(1ms)
  for help in ["go and pull", "seek a bypass", "adopt the shortcut", "Esc   back", "step 17."] {
    expect screen.contains(help)
  }

  expect window.press("\t").contains("t     trick on or off")
}

test "no keys on any size of screen crash it, or save a room that doesn't replay" (
  seed: u32,
  columns: u8,
  rows: u8,
) {
  keys = "←←↑↑→→↓↓\t\r{esc} wgf[]-+,.xurpsvaednytb".char_list()
  var window = with_samples(), rng = random.new(seed)
  window.session.resize((Int(columns) / 2, Int(rows) / 8))
  _ = window.press(["", "↓↓e", detour][rng.below(3)])
  for _ in 0..40 {
    window.session.advance(200ms)
    _ = window.press("{keys[rng.below(keys.size)]}")
  }

  expect collection.load("rooms") == window.app.entries
}
