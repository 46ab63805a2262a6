// Why pulling a lone crate outward from the goals misses no way to push one home.
part of distances

// How many pulls led to each stance.
type Counts = SpecMap<Stance, Int>

spec fn is_counted(counts: Counts, crate: Int, side: Direction, most: Int) -> Bool {
  0 <= crate <= Int.max_value()
    and counts.get(Stance { crate, side }) is some(count)
    and count <= most
}

// Gives a count to each of these stances that has none yet.
spec fn with_sides(counts: Counts, crate: Int, sides: [Direction], pulls: Int) -> Counts {
  opaque

  claim every stance: Stance {
    result.get(stance)
      == if not counts.has(stance) and stance.crate == crate and sides.has(stance.side) {
        some(pulls)
      } else {
        counts.get(stance)
      }
  }

  if not Int.min_value() <= crate <= Int.max_value() { return counts }
  side = sides.first() else return counts
  rest = with_sides(counts, crate, sides[1..], pulls)
  if counts.has(Stance { crate, side }) {
    rest
  } else {
    rest.with_entry(Stance { crate, side }, pulls)
  }
}

spec fn is_pending(pending: [(Stance, Int)], crate: Int, side: Direction, pulls: Int) -> Bool {
  any item in pending {
    item.0.crate == crate and item.0.side == side and item.1 == pulls
  }
}

spec fn is_fewest_pulls_first(pending: [(Stance, Int)], level: Int) -> Bool {
  every i, item in pending {
    level <= item.1 <= level + 1 and every j in 0..i { pending[j].1 <= item.1 }
  }
}

// If there's room to pull the crate toward this side, that pull has been counted.
spec fn is_pulled(empty: Maze, counts: Counts, crate: Int, side: Direction, pulls: Int) -> Bool {
  next = empty.next(crate, side)
  not empty.can_enter(next)
    or not empty.can_enter(empty.next(next, side))
    or is_counted(counts, next, side, pulls + 1)
}

spec fn is_handled(
  empty: Maze,
  counts: Counts,
  pending: [(Stance, Int)],
  crate: Int,
  side: Direction,
  pulls: Int,
) -> Bool {
  is_pending(pending, crate, side, pulls) or is_pulled(empty, counts, crate, side, pulls)
}

spec data Walk { length: Int }

// The figure can walk from this side of the crate to the cell.
spec fn can_leave(empty: Maze, crate: Int, side: Direction, to: Int) -> Bool {
  around = empty.with_crate(crate)
  around.can_enter(empty.next(crate, side))
    and any walk: Walk { around.has_walk(empty.next(crate, side), to, walk.length) }
}

spec fn can_go_around(empty: Maze, crate: Int, from: Direction, to: Direction) -> Bool {
  can_leave(empty, crate, from, empty.next(crate, to))
}

// Changing sides costs no pull.
spec fn walking_is_free(empty: Maze, counts: Counts) -> Bool {
  every stance: Stance {
    every side: Direction {
      if counts.get(stance) is some(count)
          and can_go_around(empty, stance.crate, side, stance.side) {
        is_counted(counts, stance.crate, side, count)
      }
    }
  }
}

proof fn no_side_is_missed(empty: Maze, crate: Int, start: Int, steps: [Size?]) {
  require is_complete(empty.with_crate(crate), start, steps)
  claim every from: Direction {
    every to: Direction {
      if can_go_around(empty, crate, from, to) and is_reached(steps, empty.next(crate, to)) {
        is_reached(steps, empty.next(crate, from))
      }
    }
  }

  spec around = empty.with_crate(crate)
  prove every from: Direction {
    every to: Direction {
      every walk: Walk {
        if around.can_enter(empty.next(crate, from))
            and around.has_walk(empty.next(crate, from), empty.next(crate, to), walk.length)
            and is_reached(steps, empty.next(crate, to)) {
          is_reached(steps, empty.next(crate, from))
        }
      }
    }
  } by {
    no_walk_leads_in(
      around,
      start,
      steps,
      empty.next(crate, from),
      empty.next(crate, to),
      walk.length,
    )
  }
}

// What holds once nothing is pending.
spec fn is_finished(room: Room, counts: Counts, pushes: [Int?]) -> Bool {
  empty = Maze.of(room)
  walking_is_free(empty, counts)
    and every goal in room.goals {
      is_at_most(pushes, cell_of(room, goal), 0)
        and every side: Direction { is_pulled(empty, counts, cell_of(room, goal), side, 0) }
    }
    and every stance: Stance {
      if counts.get(stance) is some(count) {
        is_at_most(pushes, stance.crate, count)
          and is_pulled(empty, counts, stance.crate, stance.side, count)
      }
    }
}

// The figure has walked from this side of the crate, which the moves then bring home. Undoing each
// push by a pull, from the last to the first, shows that the side has a count.
proof fn side_is_counted(
  room: Room,
  counts: Counts,
  pushes: [Int?],
  position: Position,
  moves: [Direction],
  index: Int,
  side: Direction,
  length: Int,
) {
  require is_finished(room, counts, pushes)
  require fits(room, position)
    and 0 <= index < position.crates.size
    and brings_home(room, position, moves, index)

  spec empty = Maze.of(room)
  spec crate = cell_of(room, position.crates[index])

  require empty.with_crate(crate).can_enter(empty.next(crate, side))
  require empty.with_crate(crate)
    .has_walk(empty.next(crate, side), cell_of(room, position.figure), length)

  claim is_pulled(empty, counts, crate, side, pushes_of(room, position, moves, index))

  decreases moves.size

  if moves.first() is some(first) and moved(room, position, first) is some(after) {
    crate_follows(room, position, first, after, index)
    if position.crates[index] == after.figure {
      side_is_counted(room, counts, pushes, after, moves[1..], index, first.opposite(), 0)
      prove can_go_around(empty, crate, side, first.opposite())
    } else {
      side_is_counted(room, counts, pushes, after, moves[1..], index, side, length + 1)
    }
  }
}

// What a legal move does to the cells of the figure and of one crate.
proof fn crate_follows(
  room: Room,
  position: Position,
  direction: Direction,
  after: Position,
  index: Int,
) {
  require fits(room, position) and moved(room, position, direction) == after
  require 0 <= index < position.crates.size
  claim fits(room, after) and after.crates.size == position.crates.size

  spec empty = Maze.of(room)
  spec crate = cell_of(room, after.crates[index])
  spec figure = cell_of(room, after.figure)
  claim empty.can_enter(cell_of(room, position.figure)) and empty.can_enter(figure)
  claim empty.next(figure, direction.opposite()) == cell_of(room, position.figure)
  claim empty.with_crate(crate).can_enter(figure)
  claim if position.crates[index] == after.figure {
    empty.next(crate, direction.opposite()) == figure
  } else {
    after.crates[index] == position.crates[index]
  }

  neighbors_match(room, position.figure, direction)
  neighbors_match(room, after.figure, direction)
}

proof fn play_is_counted(
  room: Room,
  counts: Counts,
  pushes: [Int?],
  position: Position,
  moves: [Direction],
  index: Int,
) {
  require is_finished(room, counts, pushes)
  require fits(room, position)
    and 0 <= index < position.crates.size
    and brings_home(room, position, moves, index)

  spec crate = cell_of(room, position.crates[index])
  claim is_at_most(pushes, crate, pushes_of(room, position, moves, index))

  decreases moves.size

  if moves.first() is some(first) and moved(room, position, first) is some(after) {
    crate_follows(room, position, first, after, index)
    if position.crates[index] == after.figure {
      side_is_counted(room, counts, pushes, after, moves[1..], index, first.opposite(), 0)
    } else {
      play_is_counted(room, counts, pushes, after, moves[1..], index)
    }
  }
}

proof fn every_play_is_counted(room: Room, counts: Counts, pushes: [Int?]) {
  require is_finished(room, counts, pushes)
  claim is_lower_bound(room, pushes)

  prove every position: Position {
    every moves: List<Direction> {
      every index, crate in position.crates {
        if fits(room, position) and brings_home(room, position, moves, index) {
          is_at_most(pushes, cell_of(room, crate), pushes_of(room, position, moves, index))
        }
      }
    }
  } by {
    play_is_counted(room, counts, pushes, position, moves, index)
  }
}

// Rooms that are equal may have been drawn in different orders.
pub proof fn equal_rooms_share_dead_squares(a: Room, b: Room, squares: Set<Square>) {
  require a == b and are_dead(a, squares)
  claim are_dead(b, squares)

  prove every position: Position {
    every moves: List<Direction> {
      every index in 0..position.crates.size {
        brings_home(a, position, moves, index) == brings_home(b, position, moves, index)
      }
    }
  } by {
    equal_rooms_play_alike(a, b, position, moves, index)
  }
}

proof fn equal_rooms_play_alike(
  a: Room,
  b: Room,
  position: Position,
  moves: [Direction],
  index: Int,
) {
  require a == b
  claim brings_home(a, position, moves, index) == brings_home(b, position, moves, index)
  decreases moves.size

  if a.is_open(position.figure) and moves.first() is some(first) {
    if moved(a, position, first) is some(after) {
      equal_rooms_play_alike(a, b, after, moves[1..], index)
    }
  }
}
