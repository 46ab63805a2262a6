// Helpers for tests. A sketch is the inside of a room on one line, with | between its rows.
import random
import ./collection { Entry }
import ./grid { Direction, Square }
import ./notation
import ./puzzle { Puzzle }
import ./recording { Recording, Step }
import ./room { Length, Room, Tile }

pub fn rows_of(sketch: Str) -> List<Text> {
  inside = sketch.split('|').map(row => "#{row}#")
  edge = "#".repeat(inside[0].size)
  [edge] + inside + [edge]
}

pub fn puzzle_of(sketch: Str, solution: Str, trick: [Int] = []) -> Puzzle {
  notation.read_puzzle(rows_of(sketch), solution, trick)
}

// One solution of this has the fewest pushes, and another the fewest moves.
pub const two_ways = "   |   | $ |.@*"
pub const fewest_pushes = "luurrdLulD"
pub const fewest_moves = "UruLulDD"

// Room A is `two_ways` with its shortest solution. Its top row is all of its spare floor.
pub fn room_a(trick: [Int] = []) -> Puzzle { puzzle_of(two_ways, fewest_pushes, trick) }

// Room A's two pushes. `fewest_moves` skips the first, and every solution makes the second.
pub const trick_with_bypass: List<Int> = [7]
pub const trick_that_holds: List<Int> = [10]

// Room C is solved by one push, which is marked. The figure can walk round to the goal's far side.
pub fn room_c() -> Puzzle { puzzle_of("  .$@| ### |     ", "L", [1]) }

// The first of these solutions is the shortest, and the second takes two more pushes.
pub const three_crates = "    |$   | $. |.@$."
pub const direct_way = "RuululDDR"
pub const long_way = "UdRuuullDRlDuurrD"

pub fn corridor(name: Str, length: Int) -> Entry {
  Entry { name, puzzle: puzzle_of("@${" ".repeat(length - 1)}.", "R".repeat(length)) }
}

// Returns a room with walls on about a fifth of it, and at most this many goals. (0, 0) is floor.
pub fn random_room(edit rng: random.Rng, width: Length, height: Length, goals: Int) -> Room {
  var room = Room(width, height)
  for index in 0..width * height / 5 + goals {
    tile: Tile = if index < width * height / 5 { :wall } else { :goal }
    room.paint(Square { x: rng.below(width), y: rng.below(height) }, tile)
  }

  room.paint(Square { x: 0, y: 0 }, :floor)
  room
}

// Wanders from (0, 0), and usually pulls when it can.
pub fn random_recording(edit rng: random.Rng, room: Room, tries: Int) -> Recording {
  var walk = Recording { origin: Square { x: 0, y: 0 } }
  for _ in 0..tries {
    position = recording.replay(room, walk.origin, walk.steps).position
    direction = Direction.all[rng.below(4)]
    pulls = position.crates.has(position.figure.next(direction.opposite())) and rng.below(4) > 0
    step = Step { direction, pulls }
    if recording.obstacle_to(room, position, step) is none { walk.steps.push(step) }
  }

  walk
}

// Marks about one pull in three.
pub fn mark_at_random(edit rng: random.Rng, edit walk: Recording) {
  for edit step in walk.steps { step.is_marked = step.pulls and rng.below(3) == 0 }
}
