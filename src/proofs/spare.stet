// Why walls on spare floor leave a recording as it was, and give its puzzle no new solution.
part of spare

spec fn is_next(from: Square, direction: Direction, to: Square) -> Bool {
  match direction {
    :up => to.x == from.x and to.y == from.y - 1
    :down => to.x == from.x and to.y == from.y + 1
    :left => to.x == from.x - 1 and to.y == from.y
    :right => to.x == from.x + 1 and to.y == from.y
  }
}

pub spec fn is_trail(squares: [Square], start: Square, moves: [Direction]) -> Bool {
  squares.size == moves.size + 1
    and squares[0] == start
    and every index, direction in moves { is_next(squares[index], direction, squares[index + 1]) }
}

proof fn figure_follows_trail(room: Room, origin: Square, steps: [Step], squares: [Square]) {
  require is_trail(squares, origin, steps.map(step => step.direction))
  claim if walked(room, origin, steps) is some(end) { end.figure == squares[steps.size] }
  decreases steps.size

  if steps.size > 0 {
    figure_follows_trail(room, origin, steps[..steps.size - 1], squares[..steps.size])
  }
}

proof fn walls_are_missed(
  room: Room,
  walled: Room,
  origin: Square,
  steps: [Step],
  squares: [Square],
) {
  require is_trail(squares, origin, steps.map(step => step.direction))
  require identical(walled.goals, room.goals)
  require every square in squares { walled.is_open(square) == room.is_open(square) }
  claim walked(walled, origin, steps) == walked(room, origin, steps)
  decreases steps.size

  if steps.size > 0 {
    figure_follows_trail(room, origin, steps[..steps.size - 1], squares[..steps.size])
    walls_are_missed(room, walled, origin, steps[..steps.size - 1], squares[..steps.size])
  }
}

proof fn trail_is_not_spare(square: Square, room: Room, walk: Recording, squares: [Square]) {
  require is_trail(squares, walk.origin, walk.steps.map(step => step.direction))
  claim if is_spare(square, room, walk) { not squares.has(square) }

  if squares.find(square) is some(count) {
    figure_follows_trail(room, walk.origin, walk.steps[..count], squares[..count + 1])
  }
}

// A solution of the room with more walls is also one of the room without them.
proof fn walls_add_no_solution(room: Room, walled: Room, position: Position, moves: [Direction]) {
  require walled.only_adds_walls_to(room) and solves(walled, position, moves)
  claim solves(room, position, moves)
  claim push_count(room, position, moves) == push_count(walled, position, moves)
  claim pushes_made(room, position, moves) == pushes_made(walled, position, moves)
  decreases moves.size

  if moves.first() is some(first) and moved(walled, position, first) is some(after) {
    prove moved(room, position, first) == after
    walls_add_no_solution(room, walled, after, moves[1..])
  }
}

// A game ends when it's solved, so no solution goes on from another.
proof fn solutions_end_together(
  room: Room,
  position: Position,
  one: [Direction],
  other: [Direction],
) {
  require solves(room, position, one) and solves(room, position, other)
  require every index in 0..min(one.size, other.size) { one[index] == other[index] }
  claim one.size == other.size
  decreases one.size

  if one.size > 0 and other.size > 0 and moved(room, position, one[0]) is some(after) {
    solutions_end_together(room, after, one[1..], other[1..])
  }
}

// The two puzzles' own solutions score alike, and good news of `made` is true of `walled` too.
pub spec fn shares_good_news(walled: Puzzle, made: Puzzle) -> Bool {
  walled.solution == made.solution
    and push_count(walled.room, walled.start, walled.solution)
      == push_count(made.room, made.start, made.solution)
    and (cannot_be_beaten(walled, none) or not cannot_be_beaten(made, none))
    and (trick_holds(walled) or not trick_holds(made))
}

pub proof fn good_news_outlasts_walls(made: Puzzle, walled: Puzzle, walk: Recording) {
  require walk.leads_to(made) and walk.leads_to(walled)
  require walled.room.only_adds_walls_to(made.room) and walled.start == made.start
  claim shares_good_news(walled, made)

  walls_add_no_solution(made.room, walled.room, made.start, walled.solution)
  solutions_end_together(made.room, made.start, made.solution, walled.solution)
  prove walled.solution == made.solution
  prove every mark in walled.trick { made.trick.has(mark) } by {
    prove walled.marked_moves().has(mark.move)
  }

  prove every moves: List<Direction> {
    if solves(walled.room, made.start, moves) {
      solves(made.room, made.start, moves)
        and push_count(made.room, made.start, moves) == push_count(walled.room, made.start, moves)
        and pushes_made(made.room, made.start, moves) == pushes_made(walled.room, made.start, moves)
    }
  } by {
    walls_add_no_solution(made.room, walled.room, made.start, moves)
  }
}

// The recording ends where it did, with a wall on any one spare square.
pub proof fn spare_wall_is_missed(
  room: Room,
  walled: Room,
  wall: Square,
  walk: Recording,
  count: Int,
) {
  require is_spare(wall, room, walk) and walled.adds_wall_to(room, wall)
  require 0 <= count <= walk.steps.size
  claim walked(walled, walk.origin, walk.steps[..count])
    == walked(room, walk.origin, walk.steps[..count])
  decreases count

  if count > 0 { spare_wall_is_missed(room, walled, wall, walk, count - 1) }
}
