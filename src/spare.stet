// The floor that a recording never touches, which the author can wall up.
part proofs/spare

import ./grid { Direction, Square }
import ./recording { Recording, Step, walked }
import ./room { Room }

// The recording is whole, and neither the figure nor a crate ever stands on this square of floor.
pub spec fn is_spare(square: Square, room: Room, walk: Recording) -> Bool {
  room.tile(square) is :floor and every count in 0..=walk.steps.size {
    walked(room, walk.origin, walk.steps[..count]) is some(position)
      and position.figure != square
      and not position.crates.has(square)
  }
}

// A crate is only ever on a goal, or on a square where the figure stands before or after it. So the
// goals and the figure's trail are all the squares that a recording touches.
pub fn spare_floor(room: Room, walk: Recording) -> Set<Square> {
  claim every square in result { room.tile(square) is :floor }

  // Walls on these squares leave the recording as it was, and make no other square spare.
  claim every walled: Room {
    if walled.matches(room, result) {
      walked(walled, walk.origin, walk.steps) == walked(room, walk.origin, walk.steps)
        and every square: Square { result.has(square) or not is_spare(square, walled, walk) }
    }
  }

  touched = trail(walk.origin, walk.steps.map(step => step.direction))
  spare = Set.of(room.open_squares()).difference(Set.of(touched)).difference(room.goals)
  prove every walled: Room {
    if walled.matches(room, spare) {
      walked(walled, walk.origin, walk.steps) == walked(room, walk.origin, walk.steps)
    }
  } by {
    walls_are_missed(room, walled, walk.origin, walk.steps, touched)
  }

  prove every walled: Room {
    every square in touched { not is_spare(square, walled, walk) }
  } by {
    trail_is_not_spare(square, walled, walk, touched)
  }

  spare
}

// Returns the squares that the figure stands on, from the start.
pub fn trail(start: Square, moves: [Direction]) -> List<Square> {
  claim is_trail(result, start, moves)

  var squares: List<Square> = [start]
  for index, direction in moves { squares.push(squares[index].next(direction)) }

  squares
}
