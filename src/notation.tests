import ./sketches { puzzle_of, rows_of }

test "rows are written as they were read" {
  rows = rows_of(each("@$.|#* ", "+$ ", "@"))
  (room, position) = read_rows(rows)
  expect write_rows(room, position) == rows
}

test "pushes are written as capitals" {
  expect write_solution(puzzle_of("+$ |   ", "DRRUl")) == "drruL"
}

test "text that isn't a room is refused" {
  expect read_rows([]) fails Mistake.not_enclosed
  expect read_rows(["###", "#@ ", "###"]) fails Mistake.not_enclosed
  expect read_rows(rows_of("@ | ")) fails Mistake.not_enclosed
  expect read_rows(rows_of(each("@x", "@é"))) fails Mistake.unknown_symbol
  expect read_rows(rows_of(each("$.", "@+"))) fails Mistake.not_one_figure
  expect read_moves("ud x") fails Mistake.unknown_move
}
