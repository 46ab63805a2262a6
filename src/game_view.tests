// Playing a room, and watching its solution.
import system { FakeDisk, FakeLog }
import ./keys { esc }
import ./sketches { room_a, room_c, trick_with_bypass }
import ./window { editing, with_room, with_samples }

with Fs, Disk, FileInfo, FileControl = FakeDisk.new(), Log = FakeLog.new()

test "a room is played to its end" {
  var window = with_samples()
  expect window.press("\r←→→↑↑→→↓").contains("The Pantry: 7 moves, 0 pushes")
  expect window.press("←").contains("Solved!")
  expect window.press("←").contains("The Pantry: 8 moves, 1 push")
  expect window.press("r").contains("The Pantry: 0 moves, 0 pushes")
  expect window.press(esc).contains("4 rooms")
}

test "the move that solves a room can be undone, and made again" {
  var window = with_room(room_c(), "C")
  solved = "Solved! The author took 1 move, 1 push."
  expect window.press("\r←").contains(solved)
  screen = window.press("u")
  expect screen.contains("0 moves, 0 pushes")
  expect screen.contains("Push every crate onto a goal, and keep them off the shaded squares.")
  expect window.press("←").contains(solved)
}

test "a crate on a shaded square is pointed out, until that's undone" {
  var window = with_samples()
  expect window.press("\r").contains("░░░░")
  expect window.press("→→↑→").contains("No crate can come back")
  screen = window.press("u")
  expect screen.contains("3 moves, 0 pushes") and not screen.contains("No crate can come back")
}

test "a solution plays by itself or a move at a time, and leaves the game as it was" {
  var window = with_samples()
  expect window.press("\r→v").contains("Move 0 of 8  →→↑↑→→↓◄")
  expect window.wait(200ms).contains("Move 1 of 8")
  expect window.press("........").contains("╔══╗")
  expect window.press(",").contains("Move 7 of 8") and window.wait(1s).contains("Move 7 of 8")
  expect window.press(esc).contains("The Pantry: 1 move,")
}

test "Space pauses a solution, and lets it go on" {
  var window = with_room(room_a())
  paused = window.press("v ")
  expect paused.contains("Space go on") and window.wait(1s) == paused
  expect window.press(" ").contains("Space pause")
  for move in 1..=10 { expect window.wait(200ms).contains("Move {move} of 10") }
}

test "watching the solution shows its marks, and playing gives nothing away" {
  var window = editing(room_a(trick_with_bypass))
  way_in = each("p", "{esc}\r")
  playing = window.press(way_in + "←↑↑→→↓←")
  expect playing.contains("7 moves, 1 push")
    and not playing.contains("trick")
    and not playing.contains("⇐")
  expect window.press(each("v", if way_in == "p" { "{esc}{esc}v" } else { "{esc}v" }))
    .contains("Move 0 of 10  ←↑↑→→↓⇐↑←▼")
  for move in 1..=10 {
    expect window.press(".").contains("Move {move} of 10 (trick)") == (move == 7)
  }
}
