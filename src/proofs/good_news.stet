// Why walls on spare floor give a puzzle no new solution.
part of good_news

// A solution of the room with more walls is also one of the room without them.
proof fn walls_add_no_solution(room: Room, walled: Room, position: Position, moves: [Direction]) {
  require walled.only_adds_walls_to(room) and solves(walled, position, moves)
  claim solves(room, position, moves)
  claim push_count(room, position, moves) == push_count(walled, position, moves)
  claim pushes_made(room, position, moves) == pushes_made(walled, position, moves)
  decreases moves.size

  if moves.first() is some(first) and moved(walled, position, first) is some(after) {
    prove moved(room, position, first) == after
    walls_add_no_solution(room, walled, after, moves[1..])
  }
}

// A game ends when it's solved, so no solution goes on from another.
proof fn solutions_end_together(
  room: Room,
  position: Position,
  one: [Direction],
  other: [Direction],
) {
  require solves(room, position, one) and solves(room, position, other)
  require every index in 0..min(one.size, other.size) { one[index] == other[index] }
  claim one.size == other.size
  decreases one.size

  if one.size > 0 and other.size > 0 and moved(room, position, one[0]) is some(after) {
    solutions_end_together(room, after, one[1..], other[1..])
  }
}

// The two puzzles' own solutions score alike, and good news of `made` is true of `walled` too.
spec fn shares_good_news(walled: Puzzle, made: Puzzle) -> Bool {
  walled.solution == made.solution
    and push_count(walled.room, walled.start, walled.solution)
      == push_count(made.room, made.start, made.solution)
    and (cannot_be_beaten(walled, none) or not cannot_be_beaten(made, none))
    and (trick_holds(walled) or not trick_holds(made))
}

proof fn good_news_outlasts_walls(made: Puzzle, walled: Puzzle, walk: Recording) {
  require walk.leads_to(made) and walk.leads_to(walled)
  require walled.room.only_adds_walls_to(made.room) and walled.start == made.start
  claim shares_good_news(walled, made)

  walls_add_no_solution(made.room, walled.room, made.start, walled.solution)
  solutions_end_together(made.room, made.start, made.solution, walled.solution)
  prove walled.solution == made.solution
  prove every mark in walled.trick { made.trick.has(mark) } by {
    prove walled.marked_moves().has(mark.move)
  }

  prove every moves: List<Direction> {
    if solves(walled.room, made.start, moves) {
      solves(made.room, made.start, moves)
        and push_count(made.room, made.start, moves) == push_count(walled.room, made.start, moves)
        and pushes_made(made.room, made.start, moves) == pushes_made(walled.room, made.start, moves)
    }
  } by {
    walls_add_no_solution(made.room, walled.room, made.start, moves)
  }
}

// Walls on these squares leave the recording as it was, so good news is true with any of them.
proof fn good_news_outlasts_spare_walls(made: Puzzle, walk: Recording, spare: Set<Square>) {
  require walk.leads_to(made) and every square in spare { made.room.is_open(square) }
  require every room: Room {
    if room.matches(made.room, spare) { walked(room, walk.origin, walk.steps) == made.start }
  }

  claim every walled: Puzzle {
    if walled.room.matches(made.room, spare) and walk.leads_to(walled) {
      shares_good_news(walled, made)
    }
  } by {
    good_news_outlasts_walls(made, walled, walk)
  }
}
