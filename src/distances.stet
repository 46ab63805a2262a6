// How far a crate is from home, and the squares from which it can't get there at all.
part proofs/distances

import ./grid { Direction, Square }
import ./maze { Maze, cell_of, neighbors_match }
import ./plan { Cell, Plan, is_complete, is_reached, no_walk_leads_in }
import ./room { Room }
import ./rules { Position, fits, moved }

// The moves are legal, and leave the crate with this index on a goal.
pub spec fn brings_home(room: Room, position: Position, moves: [Direction], index: Int) -> Bool {
  if not room.is_open(position.figure) or not 0 <= index < position.crates.size { return false }
  first = moves.first() else return room.goals.has(position.crates[index])
  moved(room, position, first) is some(after) and brings_home(room, after, moves[1..], index)
}

// How many of the moves push the crate with this index.
pub spec fn pushes_of(room: Room, position: Position, moves: [Direction], index: Int) -> Int {
  claim result >= 0

  if not room.is_open(position.figure) or not 0 <= index < position.crates.size { return 0 }
  first = moves.first() else return 0
  after = moved(room, position, first) else return 0
  pushes_of(room, after, moves[1..], index)
    + if position.crates[index] == after.figure { 1 } else { 0 }
}

pub spec fn is_at_most(pushes: [Int?], cell: Int, most: Int) -> Bool {
  0 <= cell < pushes.size and pushes[cell] is some(count) and count <= most
}

// No play brings a crate to a goal in fewer pushes than its cell has, or from a cell that has none.
pub spec fn is_lower_bound(room: Room, pushes: [Int?]) -> Bool {
  every position: Position {
    every moves: List<Direction> {
      every index, crate in position.crates {
        if fits(room, position) and brings_home(room, position, moves, index) {
          is_at_most(pushes, cell_of(room, crate), pushes_of(room, position, moves, index))
        }
      }
    }
  }
}

// Only an open cell has a count, and only a goal's is 0.
pub spec fn counts_from_goals(room: Room, pushes: [Int?]) -> Bool {
  every cell, known in pushes {
    if known is some(count) {
      Maze.of(room).can_enter(cell)
        and count >= 0
        and (count > 0 or any goal in room.goals { cell_of(room, goal) == cell })
    }
  }
}

// No legal moves bring a crate from one of the squares to a goal, wherever everything else is.
pub spec fn are_dead(room: Room, squares: Set<Square>) -> Bool {
  every position: Position {
    every moves: List<Direction> {
      every index, crate in position.crates {
        if fits(room, position) and squares.has(crate) {
          not brings_home(room, position, moves, index)
        }
      }
    }
  }
}

// Returns the open squares from which no crate could reach a goal, wherever the figure stood, and
// even with no other crate in the way.
pub fn dead_squares(room: Room) -> Set<Square> {
  claim are_dead(room, result)

  plan = Plan(room)
  pushes = pushes_to_goal(room)
  Set.of(room.open_squares().filter(square => pushes[plan.cell(square)] is none))
}

// A lone crate, and the side of it that the figure stands on.
data Stance { crate: Cell, side: Direction }

// Returns, for each cell of the room's plan, the fewest pushes that take a lone crate from there to
// a goal. It pulls a crate outward from the goals, and only changes direction where the figure can
// get around the crate.
pub fn pushes_to_goal(room: Room) -> List<Int?> {
  claim is_lower_bound(room, result) and counts_from_goals(room, result)

  var plan = Plan(room), seen = Set<Stance>(), pending = Deque<(Stance, Int)>()
  var pushes: List<Int?> = List.filled(plan.cell_count(), none)
  spec empty = Maze.of(room)
  for goal in room.goals {
    invariant every known in pushes { known is none or known == 0 }
    invariant counts_from_goals(room, pushes)
    invariant every item in pending.items() { item.1 == 0 }
    invariant every done in room.goals {
      _rest.has(done)
        or (is_at_most(pushes, cell_of(room, done), 0)
          and every side: Direction { is_pending(pending.items(), cell_of(room, done), side, 0) })
    }

    pushes[plan.cell(goal)] = 0
    add_stances(edit pending, plan.cell(goal), Direction.all, 0)
  }

  // The pulls that led to each stance that's seen, and to the latest that was taken from `pending`.
  spec var counts = Counts()
  spec var level = 0
  while pending.pop_front() is some((stance, pulls)) {
    invariant plan.maze() == empty
    invariant every known: Stance { seen.has(known) == counts.has(known) }
    invariant is_fewest_pulls_first(pending.items(), level)
    invariant every known in pushes { (known else 0) <= level + 1 }
    invariant level >= 0 and counts_from_goals(room, pushes)
    invariant every known: Stance {
      if counts.get(known) is some(count) {
        count <= level + 1 and is_at_most(pushes, known.crate, count)
      }
    }

    invariant every known: Stance {
      if counts.get(known) is some(count) {
        is_handled(empty, counts, pending.items(), known.crate, known.side, count)
      }
    }

    invariant every goal in room.goals { is_at_most(pushes, cell_of(room, goal), 0) }
    invariant every goal in room.goals {
      every side: Direction {
        is_handled(empty, counts, pending.items(), cell_of(room, goal), side, 0)
      }
    }

    invariant walking_is_free(empty, counts)

    spec level = pulls
    crate = plan.next(stance.crate, stance.side)
    if not plan.can_enter(crate) or not plan.can_enter(plan.next(crate, stance.side)) { continue }

    pulled = Stance { crate, side: stance.side }
    if seen.has(pulled) { continue }
    if pushes[crate] is none { pushes[crate] = pulls + 1 }
    sides = sides_in_reach(edit plan, pulled)
    for index, side in sides {
      invariant every known: Stance {
        seen.has(known)
          == (counts.has(known) or (known.crate == crate and sides[..index].has(known.side)))
      }

      seen.add(Stance { crate, side })
    }

    add_stances(edit pending, crate, sides, pulls + 1)
    spec counts = with_sides(counts, crate, sides, pulls + 1)
  }

  proof every_play_is_counted(room, counts, pushes)
  pushes
}

fn add_stances(edit pending: Deque<(Stance, Int)>, crate: Cell, sides: [Direction], pulls: Int) {
  claim pending.items()
    == (old pending).items() + sides.map(side => (Stance { crate, side }, pulls))
  claim every side in sides { is_pending(pending.items(), crate, side, pulls) }

  for side in sides { pending.push_back((Stance { crate, side }, pulls)) }
}

// Returns the sides of the crate that the figure can walk to.
fn sides_in_reach(edit plan: Plan, stance: Stance) -> List<Direction> {
  proved require plan.maze().can_enter(stance.crate)
  proved require plan.maze()
    .with_crate(stance.crate)
    .can_enter(plan.maze().next(stance.crate, stance.side))
  claim plan.maze() == (old plan).maze() and result.has(stance.side)
  claim every side: Direction {
    every other in result {
      if can_go_around(plan.maze(), stance.crate, side, other) { result.has(side) }
    }
  }

  around = Direction.all.map(side => plan.next(stance.crate, side))
  plan.block(stance.crate)
  plan.explore(plan.next(stance.crate, stance.side), around.filter(cell => plan.can_enter(cell)))
  plan.free(stance.crate)
  spec empty = (old plan).maze()
  prove plan.explored == empty.with_crate(stance.crate)
  prove every side: Direction { around.has(empty.next(stance.crate, side)) }
  prove is_reached(plan.steps, empty.next(stance.crate, stance.side))
  proof if is_complete(plan.explored, plan.start, plan.steps) {
    no_side_is_missed(empty, stance.crate, plan.start, plan.steps)
  }

  Direction.all.filter(side => plan.steps_to(plan.next(stance.crate, side)) is not none)
}
