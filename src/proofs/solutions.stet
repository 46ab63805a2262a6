// Why a solution that the search finds is legal, and as short as the search's tables say.
part of search

type Visits = Map<Layout, Visit>

// A walk and a push lead from one layout to the other, and cost no more than is `allowed`.
spec fn is_one_push_on(
  room: Room,
  measure: Measure,
  before: [u32],
  direction: Direction,
  after: [u32],
  allowed: Cost,
) -> Bool {
  is_push(Maze.of(room), before, direction, after) and any walk: Size {
    can_push(room, before, figure_in(after), direction, walk) and measure.of_push(walk) <= allowed
  }
}

// The layout is the start, or is one push on from an unsolved layout that has been visited.
spec fn is_way(
  puzzle: Puzzle,
  banned: Push?,
  pushes: [Int?],
  measure: Measure,
  visits: Visits,
  layout: [u32],
  visit: Visit,
) -> Bool {
  cost = measure.of(visit.score)
  push = visit.last_push else return depicts(puzzle.room, layout, puzzle.start) and cost == Cost {}
  if push.from >= visits.size { return false }
  before = visits.key_at(push.from)
  allowed = cost.minus(measure.of(visits.value_at(push.from).score))
  estimate(pushes, before) > 0
    and not is_banned(puzzle.room, banned, figure_in(layout), push.direction)
    and is_one_push_on(puzzle.room, measure, before, push.direction, layout, allowed)
}

spec fn is_traced(
  puzzle: Puzzle,
  banned: Push?,
  pushes: [Int?],
  measure: Measure,
  visits: Visits,
  index: Int,
) -> Bool {
  0 <= index < visits.size
    and is_way(
      puzzle,
      banned,
      pushes,
      measure,
      visits,
      visits.key_at(index),
      visits.value_at(index),
    )
}

spec fn is_hopeful(
  lead: Lead,
  pushes: [Int?],
  measure: Measure,
  visits: Visits,
  to_beat: Score?,
) -> Bool {
  lead.index < visits.size
    and lead.pushes_left == estimate(pushes, visits.key_at(lead.index))
    and measure.of(visits.value_at(lead.index).score) <= measure.of(lead.score)
    and measure.at_best(measure.of(lead.score), lead.pushes_left).is_under(measure.bound(to_beat))
}

// Every layout has kept its place, and costs no more than it did.
spec fn improves(measure: Measure, before: Visits, after: Visits) -> Bool {
  before.size <= after.size and every index in 0..before.size {
    after.key_at(index) == before.key_at(index)
      and measure.of(after.value_at(index).score) <= measure.of(before.value_at(index).score)
  }
}

// The moves solve every position that the layout depicts, at this cost, and with no banned push.
spec fn finishes(
  room: Room,
  measure: Measure,
  banned: Push?,
  layout: [u32],
  moves: [Direction],
  cost: Cost,
) -> Bool {
  every position: Position {
    if depicts(room, layout, position) {
      solves(room, position, moves)
        and avoids(room, position, moves, banned)
        and measure.of_moves(room, position, moves) == cost
    }
  }
}

proof fn push_leads_on(
  room: Room,
  measure: Measure,
  before: [u32],
  direction: Direction,
  walk: Size,
  after: [u32],
) {
  require is_layout(room, before) and is_push(Maze.of(room), before, direction, after)
  require can_push(room, before, figure_in(after), direction, walk)
  claim is_layout(room, after)
    and is_one_push_on(room, measure, before, direction, after, measure.of_push(walk))

  spec behind = Maze.of(room).next(figure_in(after), direction.opposite())
  prove every position: Position {
    if has_crates(room, before, position) and cell_of(room, position.figure) == behind {
      is_layout(room, after)
    }
  } by {
    push_matches(room, before, position, direction, after)
  }

  walk_has_an_end(room, before, behind, walk)
}

proof fn walk_has_an_end(room: Room, layout: [u32], cell: Int, walk: Int) {
  require is_layout(room, layout) and maze_of(room, layout).has_walk(figure_in(layout), cell, walk)
  claim any position: Position {
    has_crates(room, layout, position) and cell_of(room, position.figure) == cell
  }

  if walk > 0 {
    prove maze.is_open_cell(room, cell)
    prove every position: Position {
      every figure: Square {
        if depicts(room, layout, position)
            and room.is_open(figure)
            and cell_of(room, figure) == cell {
          has_crates(room, layout, Position { ..position, figure })
        }
      }
    }
  }
}

// Exploring a layout again finds a walk that's no longer than the one that was counted.
proof fn route_is_short_enough(
  room: Room,
  measure: Measure,
  before: [u32],
  direction: Direction,
  after: [u32],
  allowed: Cost,
  steps: [Size?],
  length: Int,
) {
  spec behind = Maze.of(room).next(figure_in(after), direction.opposite())

  require is_one_push_on(room, measure, before, direction, after, allowed)
  require is_complete(maze_of(room, before), figure_in(before), steps)
  require 0 <= behind < steps.size and steps[behind] is some(count) and count == length

  claim measure.of_push(length) <= allowed and can_shift(room, before, figure_in(after), direction)

  prove every walk: Size {
    if can_push(room, before, figure_in(after), direction, walk) { length <= walk }
  } by {
    no_walk_is_shorter(maze_of(room, before), figure_in(before), steps, behind, walk)
  }
}

proof fn earlier_push_finishes(
  room: Room,
  pushes: [Int?],
  measure: Measure,
  banned: Push?,
  before: [u32],
  route: [Direction],
  direction: Direction,
  after: [u32],
  rest: [Direction],
  cost: Cost,
) {
  require is_lower_bound(room, pushes)
    and counts_from_goals(room, pushes)
    and estimate(pushes, before) > 0
  require is_leg(room, before, figure_in(before), route, direction, after)
  require not is_banned(room, banned, figure_in(after), direction)
  require finishes(room, measure, banned, after, rest, cost)
  claim finishes(
    room,
    measure,
    banned,
    before,
    route + [direction] + rest,
    cost.plus(measure.of_push(route.size)),
  )

  spec moves = route + [direction] + rest
  prove every position: Position {
    if depicts(room, before, position) {
      solves(room, position, moves)
        and avoids(room, position, moves, banned)
        and measure.of_moves(room, position, moves) == cost.plus(measure.of_push(route.size))
    }
  } by {
    only_solved_has_no_estimate(room, pushes, before, position)
    leg_is_legal(room, measure, banned, before, position, route, direction, after, rest, cost)
  }
}

// The route leads from this cell to a push, which leaves the layout `after`.
spec fn is_leg(
  room: Room,
  before: [u32],
  from: Int,
  route: [Direction],
  direction: Direction,
  after: [u32],
) -> Bool {
  maze_of(room, before)
      .is_route(from, route, Maze.of(room).next(figure_in(after), direction.opposite()))
    and can_shift(room, before, figure_in(after), direction)
    and is_push(Maze.of(room), before, direction, after)
}

proof fn leg_is_legal(
  room: Room,
  measure: Measure,
  banned: Push?,
  before: [u32],
  position: Position,
  route: [Direction],
  direction: Direction,
  after: [u32],
  rest: [Direction],
  cost: Cost,
) {
  require has_crates(room, before, position) and not is_solved(room, position)
  require is_leg(room, before, cell_of(room, position.figure), route, direction, after)
  require not is_banned(room, banned, figure_in(after), direction)
  require finishes(room, measure, banned, after, rest, cost)

  spec moves = route + [direction] + rest
  claim solves(room, position, moves)
    and avoids(room, position, moves, banned)
    and measure.of_moves(room, position, moves) == cost.plus(measure.of_push(route.size))

  decreases route.size

  if route.first() is some(first) {
    walk_matches(room, before, position, first)
    if moved(room, position, first) is some(next) {
      leg_is_legal(room, measure, banned, before, next, route[1..], direction, after, rest, cost)
    }
  } else {
    push_matches(room, before, position, direction, after)
  }
}
