// Puzzles as text, in the notation that Sokoban programs share.
import ./grid { Direction, Square }
import ./puzzle { Puzzle }
import ./room { Room, Tile }
import ./rules { Position }

type Occupant = nothing | crate | figure

table Symbol     | byte: u8 | tile: Tile | occupant: Occupant {
  wall           | '#'      | :wall      | :nothing
  floor          | ' '      | :floor     | :nothing
  goal           | '.'      | :goal      | :nothing
  crate          | '$'      | :floor     | :crate
  crate_on_goal  | '*'      | :goal      | :crate
  figure         | '@'      | :floor     | :figure
  figure_on_goal | '+'      | :goal      | :figure
}

pub table Mistake | message: Str {
  not_enclosed    | "its rows aren't a rectangle with a wall all around"
  unknown_symbol  | "its rows have a character that isn't one of # . $ * @ + or a space"
  not_one_figure  | "it doesn't have exactly one figure"
  unknown_move    | "its solution has a character that isn't one of u d l r"
}

// A move that shifts a crate is a capital.
table letter(direction: Direction, shifts_crate: Bool) -> Char {
  :up    | false => 'u'
  :up    | true  => 'U'
  :down  | false => 'd'
  :down  | true  => 'D'
  :left  | false => 'l'
  :left  | true  => 'L'
  :right | false => 'r'
  :right | true  => 'R'
}

pub fn write_solution(puzzle: Puzzle) -> Text {
  var letters = ""
  for index, push in puzzle.pushes() {
    letters.push_char(letter(puzzle.solution[index], push is not none))
  }

  letters
}

// Capitals are ignored, since the room decides which moves push.
pub fn read_moves(letters: Str) -> List<Direction> {
  letters.lower_ascii().char_list().map(char => {
    Direction.all.first_where(direction => letter(direction, false) == char)
      else fail Mistake.unknown_move
  })
}

// The rows include the outer wall.
pub fn write_rows(room: Room, position: Position) -> List<Text> {
  var rows = List<Text>()
  for y in -1..=room.height {
    var row = ""
    for x in -1..=room.width {
      row.push_char(Char(symbol_at(room, position, Square { x, y }).byte))
    }

    rows.push(row)
  }

  rows
}

fn symbol_at(room: Room, position: Position, square: Square) -> Symbol {
  occupant: Occupant = if square == position.figure {
    :figure
  } else if position.crates.has(square) {
    :crate
  } else {
    :nothing
  }

  Symbol.all.first_where(symbol => symbol.tile == room.tile(square) and symbol.occupant == occupant)
    else panic("nothing stands in a wall")
}

pub fn read_rows(rows: [Text]) -> (Room, Position) {
  if rows.size < 3 or rows.any(row => row.size < 3 or row.size != rows[0].size) {
    fail Mistake.not_enclosed
  }

  var room = Room(rows[0].size - 2, rows.size - 2)
  var crates = List<Square>(), figures = List<Square>()
  for y, row in rows {
    for x, byte in row.bytes {
      square = Square { x: x - 1, y: y - 1 }
      symbol = Symbol.all.first_where(known => known.byte == byte) else fail Mistake.unknown_symbol
      if room.contains(square) {
        room.paint(square, symbol.tile)
      } else if symbol is not :wall {
        fail Mistake.not_enclosed
      }

      match symbol.occupant {
        :nothing => {}
        :crate => crates.push(square)
        :figure => figures.push(square)
      }
    }
  }

  [figure] = figures else fail Mistake.not_one_figure
  (room, Position { figure, crates })
}

pub fn read_puzzle(rows: [Text], solution: Str, trick: [Int] = []) -> Puzzle {
  (room, start) = read_rows(rows)
  Puzzle(room, start, read_moves(solution)).with_trick(trick)
}
