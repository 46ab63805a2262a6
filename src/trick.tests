import random
import ./bypass { Hunt }
import ./notation
import ./recording { Step }
import ./rules { moved }
import ./search { Limits }
import ./sketches {
  fewest_moves, mark_at_random, puzzle_of, random_recording, random_room, room_a, trick_with_bypass,
  two_ways,
}

// The crate can be pushed right from its first square, then back, and right again.
const hall = "@ $  .|      "
const direct = "rRRR"
const to_and_fro = "rRdrruLdlluRRR"

test "the lowest step that's skipped is named, counting any that the solution leaves out" {
  other = puzzle_of(hall, direct)
  expect fate(other, puzzle_of(hall, to_and_fro), 14) is :no_trick
  expect fate(other, puzzle_of(hall, to_and_fro, [2, 12, 14]), 14) is :kept
  expect fate(other, puzzle_of(hall, to_and_fro, [2, 7, 14]), 14) == :skipped(8)
  expect fate(other, puzzle_of(hall, to_and_fro, [2, 7, 14]), 20) == :skipped(14)
}

test "marks of one push become one mark, and a mark with no push is dropped" {
  made = puzzle_of(hall, to_and_fro, [2, 7, 12, 14])
  expect carry_over(puzzle_of(hall, direct), made).marked_moves() == [2, 4]
}

test "a mark goes to the last move that makes its push" {
  made = puzzle_of(hall, direct, [2])
  expect carry_over(puzzle_of(hall, to_and_fro), made).marked_moves() == [12]
}

test "marks are put in the order of the new solution" {
  made = puzzle_of(".$@ $.", "rRllL", [2, 5])
  expect carry_over(puzzle_of(".$@ $.", "LrrR"), made).marked_moves() == [1, 4]
}

test "the dots are the squares that a bypass uses and the recording never touches" {
  var rng = random.new(each(0..200))
  room = random_room(edit rng, 5, 4, 2)
  var walk = random_recording(edit rng, room, 40)
  mark_at_random(edit rng, edit walk)
  made = walk.puzzle(room) else return
  var hunt = Hunt(made, Limits { time: 10s })
  outcome = hunt.advance(0s) else panic("a small room takes one slice")
  :found(found) = outcome else return

  var position = copy found.start, expected = Set<Square>()
  for direction in found.solution {
    position = moved(room, position, direction) else panic("a bypass is legal")
    expected.extend(position.crates + [position.figure])
  }

  for count in 0..=walk.steps.size {
    position = recording.replay(room, walk.origin, walk.steps[..count]).position
    expected = expected.difference(Set.of(position.crates + [position.figure]))
  }

  dots = Bypass.of(found, made, walk).dots
  expect dots == expected
  for dot in dots {
    var walled = copy room
    walled.paint(dot, :wall)
    expect walk.puzzle(walled)?.solution == made.solution
    expect Puzzle(walled, found.start, found.solution) fails :illegal_move(_)
  }
}

test "a square isn't dotted if only the steps that the solution leaves out touch it" {
  made = room_a(trick_with_bypass)
  var walk = Recording.of(made)

  // The figure goes up to the top left corner and back, before its first pull.
  walk.steps =
    notation.read_moves("uudd").map(direction => Step { direction, pulls: false }) + walk.steps
  bypass = Bypass.of(puzzle_of(two_ways, fewest_moves), made, walk)
  expect bypass.skipped_step == 8 and bypass.dots == Set.of([Square { x: 1, y: 0 }])
}
