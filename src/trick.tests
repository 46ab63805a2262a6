import ./sketches { puzzle_of }

// The crate can be pushed right from its first square, then back, and right again.
const hall = "@ $  .|      "
const direct = "rRRR"
const to_and_fro = "rRdrruLdlluRRR"

test "the lowest step that's skipped is named, counting any that the solution leaves out" {
  other = puzzle_of(hall, direct)
  expect fate(other, puzzle_of(hall, to_and_fro), 14) is :no_trick
  expect fate(other, puzzle_of(hall, to_and_fro, [2, 12, 14]), 14) is :kept
  expect fate(other, puzzle_of(hall, to_and_fro, [2, 7, 14]), 14) == :skipped(8)
  expect fate(other, puzzle_of(hall, to_and_fro, [2, 7, 14]), 20) == :skipped(14)
}

test "marks of one push become one mark, and a mark with no push is dropped" {
  made = puzzle_of(hall, to_and_fro, [2, 7, 12, 14])
  expect carry_over(puzzle_of(hall, direct), made).marked_moves() == [2, 4]
}

test "a mark goes to the last move that makes its push" {
  made = puzzle_of(hall, direct, [2])
  expect carry_over(puzzle_of(hall, to_and_fro), made).marked_moves() == [12]
}

test "marks are put in the order of the new solution" {
  made = puzzle_of(".$@ $.", "rRllL", [2, 5])
  expect carry_over(puzzle_of(".$@ $.", "LrrR"), made).marked_moves() == [1, 4]
}
