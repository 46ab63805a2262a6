// How far a crate is from home, and the squares from which it can't get there at all.
import ./grid { Direction, Square }
import ./plan { Cell, Plan }
import ./room { Room }

// Returns the open squares from which no crate could reach a goal, wherever the figure stood, and
// even with no other crate in the way.
pub fn dead_squares(room: Room) -> Set<Square> {
  floor = Plan(room)
  pushes = pushes_to_goal(room)
  Set.of(room.open_squares().filter(square => pushes[floor.cell(square)] is none))
}

// A lone crate, and the side of it that the figure stands on.
data Stance { crate: Cell, side: Direction }

// Returns, for each cell of the room's plan, the fewest pushes that take a lone crate from there to
// a goal. It pulls a crate outward from the goals, and only changes direction where the figure can
// get around the crate.
pub fn pushes_to_goal(room: Room) -> List<Int?> {
  var floor = Plan(room), seen = Set<Stance>(), pending = Deque<(Stance, Int)>()
  var pushes: List<Int?> = List.filled(floor.cell_count(), none)
  for goal in room.goals {
    pushes[floor.cell(goal)] = 0
    for side in Direction.all {
      pending.push_back((Stance { crate: floor.cell(goal), side }, 0))
    }
  }

  while pending.pop_front() is some((stance, pulls)) {
    crate = floor.next(stance.crate, stance.side)
    if not floor.can_enter(crate) or not floor.can_enter(floor.next(crate, stance.side)) {
      continue
    }

    pulled = Stance { crate, side: stance.side }
    if seen.has(pulled) { continue }
    if pushes[crate] is none { pushes[crate] = pulls + 1 }
    for side in sides_in_reach(edit floor, pulled) {
      seen.add(Stance { crate, side })
      pending.push_back((Stance { crate, side }, pulls + 1))
    }
  }

  pushes
}

// Returns the sides of the crate that the figure can walk to.
fn sides_in_reach(edit floor: Plan, stance: Stance) -> List<Direction> {
  around = Direction.all.map(side => floor.next(stance.crate, side))
  floor.block(stance.crate)
  floor.explore(floor.next(stance.crate, stance.side), around.filter(cell => floor.can_enter(cell)))
  floor.free(stance.crate)
  Direction.all.filter(side => floor.steps_to(floor.next(stance.crate, side)) is not none)
}
