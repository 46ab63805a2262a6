// Helpers for tests. A sketch is the inside of a room on one line, with | between its rows.
import ./notation
import ./puzzle { Puzzle }

pub fn rows_of(sketch: Str) -> List<Text> {
  inside = sketch.split('|').map(row => "#{row}#")
  edge = "#".repeat(inside[0].size)
  [edge] + inside + [edge]
}

pub fn puzzle_of(sketch: Str, solution: Str) -> Puzzle {
  notation.read_puzzle(rows_of(sketch), solution)
}
