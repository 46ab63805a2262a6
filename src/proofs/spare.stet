// Why walls on spare floor leave a recording as it was.
part of spare

spec fn is_next(from: Square, direction: Direction, to: Square) -> Bool {
  match direction {
    :up => to.x == from.x and to.y == from.y - 1
    :down => to.x == from.x and to.y == from.y + 1
    :left => to.x == from.x - 1 and to.y == from.y
    :right => to.x == from.x + 1 and to.y == from.y
  }
}

pub spec fn is_trail(squares: [Square], start: Square, moves: [Direction]) -> Bool {
  squares.size == moves.size + 1
    and squares[0] == start
    and every index, direction in moves { is_next(squares[index], direction, squares[index + 1]) }
}

pub proof fn wall_is_missed(
  room: Room,
  walled: Room,
  wall: Square,
  origin: Square,
  steps: [Step],
  squares: [Square],
) {
  require walled.adds_wall_to(room, wall) and not squares.has(wall)
  require is_trail(squares, origin, steps.map(step => step.direction))
  claim walked(walled, origin, steps) == walked(room, origin, steps)
  claim if walked(room, origin, steps) is some(end) { end.figure == squares[steps.size] }
  decreases steps.size

  if steps.size > 0 {
    wall_is_missed(room, walled, wall, origin, steps[..steps.size - 1], squares[..steps.size])
  }
}
