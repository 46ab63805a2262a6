// Why a wall stops the moves whose trail crosses it, and no others.
part of trick

spec fn is_next(from: Square, direction: Direction, to: Square) -> Bool {
  match direction {
    :up => to.x == from.x and to.y == from.y - 1
    :down => to.x == from.x and to.y == from.y + 1
    :left => to.x == from.x - 1 and to.y == from.y
    :right => to.x == from.x + 1 and to.y == from.y
  }
}

spec fn is_trail(squares: [Square], start: Square, moves: [Direction]) -> Bool {
  squares.size == moves.size + 1
    and squares[0] == start
    and every index, direction in moves { is_next(squares[index], direction, squares[index + 1]) }
}

proof fn trail_is_open(room: Room, position: Position, moves: [Direction], squares: [Square]) {
  require is_trail(squares, position.figure, moves)
  claim if solves(room, position, moves) {
    every square in squares { room.is_open(square) }
  }

  decreases moves.size

  if room.is_open(position.figure) and moves.first() is some(first) {
    if moved(room, position, first) is some(after) {
      trail_is_open(room, after, moves[1..], squares[1..])
    }
  }
}

proof fn wall_is_missed(
  room: Room,
  walled: Room,
  wall: Square,
  origin: Square,
  steps: [Step],
  squares: [Square],
) {
  require walled.adds_wall_to(room, wall) and not squares.has(wall)
  require is_trail(squares, origin, steps.map(step => step.direction))
  claim walked(walled, origin, steps) == walked(room, origin, steps)
  claim if walked(room, origin, steps) is some(end) { end.figure == squares[steps.size] }
  decreases steps.size

  if steps.size > 0 {
    wall_is_missed(room, walled, wall, origin, steps[..steps.size - 1], squares[..steps.size])
  }
}
