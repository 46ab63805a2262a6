// Why walls on spare floor leave a recording as it was.
part of spare

spec fn is_next(from: Square, direction: Direction, to: Square) -> Bool {
  match direction {
    :up => to.x == from.x and to.y == from.y - 1
    :down => to.x == from.x and to.y == from.y + 1
    :left => to.x == from.x - 1 and to.y == from.y
    :right => to.x == from.x + 1 and to.y == from.y
  }
}

pub spec fn is_trail(squares: [Square], start: Square, moves: [Direction]) -> Bool {
  squares.size == moves.size + 1
    and squares[0] == start
    and every index, direction in moves { is_next(squares[index], direction, squares[index + 1]) }
}

proof fn figure_follows_trail(room: Room, origin: Square, steps: [Step], squares: [Square]) {
  require is_trail(squares, origin, steps.map(step => step.direction))
  claim if walked(room, origin, steps) is some(end) { end.figure == squares[steps.size] }
  decreases steps.size

  if steps.size > 0 {
    figure_follows_trail(room, origin, steps[..steps.size - 1], squares[..steps.size])
  }
}

proof fn walls_are_missed(
  room: Room,
  walled: Room,
  origin: Square,
  steps: [Step],
  squares: [Square],
) {
  require is_trail(squares, origin, steps.map(step => step.direction))
  require identical(walled.goals, room.goals)
  require every square in squares { walled.is_open(square) == room.is_open(square) }
  claim walked(walled, origin, steps) == walked(room, origin, steps)
  decreases steps.size

  if steps.size > 0 {
    figure_follows_trail(room, origin, steps[..steps.size - 1], squares[..steps.size])
    walls_are_missed(room, walled, origin, steps[..steps.size - 1], squares[..steps.size])
  }
}

proof fn trail_is_not_spare(square: Square, room: Room, walk: Recording, squares: [Square]) {
  require is_trail(squares, walk.origin, walk.steps.map(step => step.direction))
  claim if is_spare(square, room, walk) { not squares.has(square) }

  if squares.find(square) is some(count) {
    figure_follows_trail(room, walk.origin, walk.steps[..count], squares[..count + 1])
  }
}

// The recording ends where it did, with a wall on any one spare square.
pub proof fn spare_wall_is_missed(
  room: Room,
  walled: Room,
  wall: Square,
  walk: Recording,
  count: Int,
) {
  require is_spare(wall, room, walk) and walled.adds_wall_to(room, wall)
  require 0 <= count <= walk.steps.size
  claim walked(walled, walk.origin, walk.steps[..count])
    == walked(room, walk.origin, walk.steps[..count])
  decreases count

  if count > 0 { spare_wall_is_missed(room, walled, wall, walk, count - 1) }
}
