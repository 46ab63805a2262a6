// How the search's layouts and pushes correspond to the game's positions and moves.
part of search

// What a measure counts of a play. Pushes are compared first.
spec data Cost { pushes: Int = 0, moves: Int = 0 }

Cost is Ordered

spec fn Cost.plus(self, other: Cost) -> Cost {
  Cost { pushes: @pushes + other.pushes, moves: @moves + other.moves }
}

spec fn Cost.minus(self, other: Cost) -> Cost {
  Cost { pushes: @pushes - other.pushes, moves: @moves - other.moves }
}

spec fn Measure.cost(self, pushes: Int, moves: Int) -> Cost {
  Cost { pushes, moves: if self is :moves { moves } else { 0 } }
}

spec fn Measure.of(self, score: Score) -> Cost { @cost(score.pushes, score.moves) }

// The cost of a walk of this many steps, and then a push.
spec fn Measure.of_push(self, walk: Int) -> Cost { @cost(1, walk + 1) }

spec fn Measure.of_moves(self, room: Room, position: Position, moves: [Direction]) -> Cost {
  @cost(push_count(room, position, moves), moves.size)
}

// With no bound, any cost will do.
spec fn Cost.is_under(self, bound: Cost?) -> Bool { not (bound is some(most) and self >= most) }

spec fn Measure.bound(self, to_beat: Score?) -> Cost? {
  if to_beat is some(score) { @of(score) } else { none }
}

// No play that has cost `spent`, and needs this many more pushes, can end up costing less.
spec fn Measure.at_best(self, spent: Cost, pushes_left: Int) -> Cost {
  spent.plus(@cost(pushes_left, pushes_left))
}

spec fn figure_in(layout: [u32]) -> Int { Int(layout.first() else 0) }

spec fn crates_in(layout: [u32]) -> [Int] {
  if layout.size == 0 { [] } else { layout[1..].map(cell => Int(cell)) }
}

spec fn maze_of(room: Room, layout: [u32]) -> Maze { Maze.of(room).with_crates(crates_in(layout)) }

spec fn crate_cells(room: Room, position: Position) -> [Int] {
  position.crates.map(crate => cell_of(room, crate))
}

// The position has the layout's crates, in any order, and its figure anywhere.
spec fn has_crates(room: Room, layout: [u32], position: Position) -> Bool {
  fits(room, position)
    and room.goals.size <= position.crates.size
    and is_permutation(crates_in(layout), crate_cells(room, position))
}

spec fn depicts(room: Room, layout: [u32], position: Position) -> Bool {
  has_crates(room, layout, position) and figure_in(layout) == cell_of(room, position.figure)
}

spec fn is_layout(room: Room, layout: [u32]) -> Bool {
  opaque
  any position: Position { depicts(room, layout, position) }
}

// A dead cell counts as 1, so that only a solved layout has 0.
spec fn distance(pushes: [Int?], cell: Int) -> Int {
  if 0 <= cell < pushes.size and pushes[cell] is some(count) { count } else { 1 }
}

spec fn estimate(pushes: [Int?], layout: [u32]) -> Int {
  crates_in(layout).sum(cell => distance(pushes, cell))
}

// There's a crate on this cell, with room beyond it.
spec fn can_shift(room: Room, layout: [u32], crate: Int, direction: Direction) -> Bool {
  crates_in(layout).has(crate)
    and maze_of(room, layout).can_enter(Maze.of(room).next(crate, direction))
}

// The figure can also get behind it, in this many steps.
spec fn can_push(room: Room, layout: [u32], crate: Int, direction: Direction, walk: Int) -> Bool {
  can_shift(room, layout, crate, direction)
    and maze_of(room, layout)
      .has_walk(figure_in(layout), Maze.of(room).next(crate, direction.opposite()), walk)
}

spec fn is_banned(room: Room, banned: Push?, crate: Int, direction: Direction) -> Bool {
  banned is some(push) and push.direction == direction and cell_of(room, push.from) == crate
}

// The figure has taken a crate's place, and that crate has gone one cell on.
spec fn is_push(empty: Maze, before: [u32], direction: Direction, after: [u32]) -> Bool {
  crate = figure_in(after)
  is_permutation(crates_in(after) + [crate], crates_in(before) + [empty.next(crate, direction)])
}

proof fn enough_crates(room: Room, position: Position, moves: [Direction]) {
  require fits(room, position) and solves(room, position, moves)
  claim room.goals.size <= position.crates.size
  decreases moves.size

  if moves.first() is some(first) and moved(room, position, first) is some(after) {
    enough_crates(room, after, moves[1..])
  } else {
    pigeonhole(room.goals.keys(), goal => goal, position.crates)
  }
}

proof fn start_is_depicted(puzzle: Puzzle, cells: [u32], layout: [u32]) {
  require layout.size > 0 and layout[0] == cell_of(puzzle.room, puzzle.start.figure)
  require cells.map(cell => Int(cell)) == crate_cells(puzzle.room, puzzle.start)
  require is_permutation(layout[1..], cells)
  claim depicts(puzzle.room, layout, puzzle.start) and is_layout(puzzle.room, layout)

  enough_crates(puzzle.room, puzzle.start, puzzle.solution)
  permutation_map(layout[1..], cells, cell => Int(cell))
}

proof fn crates_are_on_open_cells(room: Room, layout: [u32]) {
  require is_layout(room, layout)
  claim every cell in crates_in(layout) { Maze.of(room).can_enter(cell) }
}

// An open square's neighbor holds the same thing in the layout as in the position.
proof fn step_matches(
  room: Room,
  layout: [u32],
  position: Position,
  square: Square,
  direction: Direction,
) {
  require has_crates(room, layout, position) and room.is_open(square)

  spec ahead = square.next(direction)
  spec cell = Maze.of(room).next(cell_of(room, square), direction)
  claim cell == cell_of(room, ahead)
  claim crates_in(layout).has(cell) == position.crates.has(ahead)
  claim maze_of(room, layout).can_enter(cell)
    == (room.is_open(ahead) and not position.crates.has(ahead))

  // The walls agree by this lemma, and the crates because no two squares share a cell.
  neighbors_match(room, square, direction)
  prove every crate in position.crates { (cell_of(room, crate) == cell) == (crate == ahead) }
}

// A step onto a free cell is a legal move that pushes nothing.
proof fn walk_matches(room: Room, layout: [u32], position: Position, direction: Direction) {
  require has_crates(room, layout, position)

  spec cell = Maze.of(room).next(cell_of(room, position.figure), direction)

  require maze_of(room, layout).can_enter(cell)

  claim moved(room, position, direction) is some(next)
    and has_crates(room, layout, next)
    and cell_of(room, next.figure) == cell
    and not position.crates.has(next.figure)

  step_matches(room, layout, position, position.figure, direction)
}

// A push in a layout is a legal move that pushes the same crate.
proof fn push_matches(
  room: Room,
  before: [u32],
  position: Position,
  direction: Direction,
  after: [u32],
) {
  require has_crates(room, before, position)
  require figure_in(after) == Maze.of(room).next(cell_of(room, position.figure), direction)
  require can_shift(room, before, figure_in(after), direction)
    and is_push(Maze.of(room), before, direction, after)
  claim moved(room, position, direction) is some(next)
    and depicts(room, after, next)
    and position.crates.has(next.figure)

  spec crate = position.figure.next(direction)
  spec target = Maze.of(room).next(figure_in(after), direction)
  step_matches(room, before, position, position.figure, direction)
  step_matches(room, before, position, crate, direction)
  if moved(room, position, direction) is some(next) and position.crates.find(crate) is some(index) {
    prove crate_cells(room, next) == crate_cells(room, position).with_item_at(index, target)
    same_after_exchange(
      crates_in(before),
      crates_in(after),
      crate_cells(room, position),
      index,
      target,
    )
  }
}

proof fn same_after_exchange(before: [Int], after: [Int], cells: [Int], index: Int, target: Int) {
  require 0 <= index < cells.size and is_permutation(before, cells)
  claim is_permutation(after + [cells[index]], before + [target])
    == is_permutation(after, cells.with_item_at(index, target))
}

proof fn sorting_keeps_the_push(
  empty: Maze,
  before: [u32],
  slot: Int,
  direction: Direction,
  unsorted: [u32],
  after: [u32],
) {
  require 1 <= slot < before.size and unsorted.size == before.size and after.size == before.size
  require crates_in(unsorted)
    == crates_in(before).with_item_at(slot - 1, empty.next(before[slot], direction))
  require after[0] == before[slot] and is_permutation(after[1..], unsorted[1..])
  claim is_push(empty, before, direction, after)

  permutation_map(after[1..], unsorted[1..], cell => Int(cell))
}

proof fn estimate_after_push(
  empty: Maze,
  pushes: [Int?],
  before: [u32],
  direction: Direction,
  after: [u32],
) {
  require is_push(empty, before, direction, after)

  spec crate = figure_in(after)
  spec target = empty.next(crate, direction)
  claim estimate(pushes, after)
    == estimate(pushes, before) - distance(pushes, crate) + distance(pushes, target)
}

proof fn only_solved_has_no_estimate(
  room: Room,
  pushes: [Int?],
  layout: [u32],
  position: Position,
) {
  require has_crates(room, layout, position)
  require is_lower_bound(room, pushes) and counts_from_goals(room, pushes)
  claim (estimate(pushes, layout) == 0) == is_solved(room, position)

  spec cells = crate_cells(room, position)
  permutation_sum(crates_in(layout), cells, cell => distance(pushes, cell))
  prove every cell in cells { distance(pushes, cell) >= 0 }
  prove every index, crate in position.crates {
    (distance(pushes, cells[index]) == 0) == room.goals.has(crate)
  } by {
    prove every goal in room.goals {
      (cell_of(room, goal) == cell_of(room, crate)) == (goal == crate)
    } by {
      cells_differ(room, goal, crate)
    }

    spec no_moves = List<Direction>()
    prove brings_home(room, position, no_moves, index) == room.goals.has(crate)
  }

  if is_solved(room, position) {
    prove every cell in cells { distance(pushes, cell) == 0 }
  } else if estimate(pushes, layout) == 0 {
    prove every cell in cells { distance(pushes, cell) == 0 }
    pigeonhole(position.crates, crate => crate, room.goals.keys())
  }
}
