// The floor that a recording never touches, which the author can wall up.
part proofs/spare

import ./grid { Direction, Square }
import ./recording { Recording, Step, walked }
import ./room { Room }

// A crate is only ever on a goal, or on a square where the figure stands before or after it. So the
// goals and the figure's trail are all the squares that a recording touches.
pub fn spare_floor(room: Room, walk: Recording) -> Set<Square> {
  touched = trail(walk.origin, walk.steps.map(step => step.direction))
  Set.of(room.open_squares()).difference(Set.of(touched)).difference(room.goals)
}

// Returns the squares that the figure stands on, from the start.
pub fn trail(start: Square, moves: [Direction]) -> List<Square> {
  claim is_trail(result, start, moves)

  var squares: List<Square> = [start]
  for index, direction in moves { squares.push(squares[index].next(direction)) }

  squares
}
