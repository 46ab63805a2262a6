// A room as a flat list of cells, for the searches that visit it many times.
import ./grid { Direction, Square }
import ./maze { Maze, cell_of, is_open_cell }
import ./room { Room }

// Cells are numbered in reading order. They include the outer wall, so every open cell has four
// neighbors.
pub type Cell = Int

pub type Plan {
  stride: Int,
  is_free: List<Bool>,
  // The last `explore` reached these cells, nearest first, in this many steps each.
  pub readonly reached: List<Cell> = [],
  pub readonly steps: List<Size?>,
  // What it explored, and where it began.
  pub readonly explored: ProofOnly<Maze>,
  pub readonly start: ProofOnly<Cell> = proof_only(0),
}
  claim @steps.size == @is_free.size and @explored.stride == @stride
  claim every cell, known in @steps {
    if known is not none { @reached.has(cell) }
  }
  claim every cell, known in @steps {
    if known is some(steps) { @explored.has_walk(@start, cell, steps) }
  }

pub spec fn Plan.maze(self) -> Maze { Maze { stride: @stride, is_free: @is_free } }

pub fn Plan.new(room: Room) -> Plan {
  claim result.maze() == Maze.of(room)

  stride = room.width + 2
  size = stride * (room.height + 2)
  var plan = Plan {
    stride,
    is_free: List.filled(size, false),
    steps: List.filled(size, none),
    explored: proof_only(Maze { stride, is_free: [] }),
  }

  squares = room.open_squares()
  for square in squares { plan.free(plan.cell(square)) }

  prove every cell, is_free in plan.is_free { is_free == is_open_cell(room, cell) }
  plan
}

pub fn Plan.cell_count(self) -> Size { @is_free.size }

pub fn Plan.cell(self, square: Square) -> Cell { (square.y + 1) * @stride + square.x + 1 }

pub fn Plan.next(self, cell: Cell, direction: Direction) -> Cell {
  match direction {
    :up => cell - @stride
    :down => cell + @stride
    :left => cell - 1
    :right => cell + 1
  }
}

pub fn Plan.can_enter(self, cell: Cell) -> Bool { @is_free[cell] }

// These put a crate on an open cell, and take it off.
pub fn Plan.block(edit self, cell: Cell) { @is_free[cell] = false }
pub fn Plan.free(edit self, cell: Cell) { @is_free[cell] = true }

pub spec fn is_reached(steps: [Size?], cell: Int) -> Bool {
  0 <= cell < steps.size and steps[cell] is not none
}

pub spec fn is_reached_within(steps: [Size?], cell: Int, most: Int) -> Bool {
  0 <= cell < steps.size and steps[cell] is some(count) and count <= most
}

// If the cell was reached, so was each free neighbor, in at most one more step.
spec fn is_spread(maze: Maze, steps: [Size?], cell: Int) -> Bool {
  if 0 <= cell < steps.size and steps[cell] is some(count) {
    every direction: Direction {
      if maze.can_enter(maze.next(cell, direction)) {
        is_reached_within(steps, maze.next(cell, direction), count + 1)
      }
    }
  } else {
    true
  }
}

// Nothing is left to explore. `no_walk_is_shorter` says what follows from that.
pub spec fn is_complete(maze: Maze, start: Int, steps: [Size?]) -> Bool {
  is_reached_within(steps, start, 0)
    and every cell in 0..steps.size { is_spread(maze, steps, cell) }
}

pub proof fn no_walk_is_shorter(maze: Maze, start: Int, steps: [Size?], cell: Int, length: Int) {
  require is_complete(maze, start, steps) and maze.has_walk(start, cell, length)
  claim is_reached_within(steps, cell, length)
  decreases length

  if length > 0 {
    prove every back: Direction {
      if maze.has_walk(start, maze.next(cell, back), length - 1) {
        is_reached_within(steps, cell, length)
      }
    } by {
      no_walk_is_shorter(maze, start, steps, maze.next(cell, back), length - 1)
    }
  }
}

// A walk can be taken backward, so one that ends on a reached cell begins on one.
pub proof fn no_walk_leads_in(
  maze: Maze,
  start: Int,
  steps: [Size?],
  from: Int,
  to: Int,
  length: Int,
) {
  require is_complete(maze, start, steps) and is_reached(steps, to)
  require maze.can_enter(from) and maze.has_walk(from, to, length)
  claim is_reached(steps, from)
  decreases length

  if length > 0 {
    prove every back: Direction {
      if maze.has_walk(from, maze.next(to, back), length - 1) { is_reached(steps, from) }
    } by {
      no_walk_leads_in(maze, start, steps, from, maze.next(to, back), length - 1)
    }
  }
}

// Returns -1 for a cell that wasn't reached.
spec fn depth(steps: [Size?], cell: Int) -> Int {
  if 0 <= cell < steps.size and steps[cell] is some(count) { count } else { -1 }
}

spec fn is_nearest_first(reached: [Cell], steps: [Size?]) -> Bool {
  every i, cell in reached {
    depth(steps, cell) >= 0 and every j in 0..i { depth(steps, reached[j]) <= depth(steps, cell) }
  }
}

// Finds where the figure can walk without a push. If there are any `targets`, it stops as soon as
// it has reached them all.
pub fn Plan.explore(edit self, figure: Cell, targets: [Cell] = []) {
  claim @maze() == (old self).maze() and @explored == @maze() and @start == figure
  claim is_complete(@maze(), figure, @steps)
    or (not targets.is_empty() and every target in targets { is_reached(@steps, target) })

  for cell in @reached { @steps[cell] = none }

  @reached.clear()
  @reached.push(figure)
  @steps[figure] = 0
  @explored = proof_only((old self).maze())
  @start = proof_only(figure)

  var done = 0
  while done < @reached.size {
    invariant is_reached_within(@steps, figure, 0)
    invariant is_nearest_first(@reached, @steps)
    invariant if done < @reached.size {
      every other in @reached { depth(@steps, other) <= depth(@steps, @reached[done]) + 1 }
    }

    // This is what makes the steps the fewest, once every reached cell is done.
    invariant every i in 0..done { is_spread(@explored, @steps, @reached[i]) }

    if not targets.is_empty() and targets.all(target => @steps[target] is not none) { return }
    cell = @reached[done]
    steps = @steps[cell] else panic("a reached cell has its steps")
    for tried, direction in Direction.all {
      invariant done < @reached.size and @reached[done] == cell and depth(@steps, cell) == steps
      invariant every other in @reached { depth(@steps, other) <= steps + 1 }
      invariant every i in 0..done { is_spread(@explored, @steps, @reached[i]) }
      invariant every way: Direction {
        if Int(way) < tried and @explored.can_enter(@explored.next(cell, way)) {
          is_reached_within(@steps, @explored.next(cell, way), steps + 1)
        }
      }

      neighbor = @next(cell, direction)
      if @is_free[neighbor] and @steps[neighbor] is none {
        @steps[neighbor] = steps + 1
        @reached.push(neighbor)
      }
    }

    done += 1
  }
}

// Returns none if the last `explore` didn't reach the cell.
pub fn Plan.steps_to(self, cell: Cell) -> Size? { @steps[cell] }

// Returns a shortest walk to a cell that the last `explore` reached.
pub fn Plan.route_to(self, target: Cell) -> List<Direction> {
  claim @explored.is_route(@start, result, target) and @steps_to(target) == result.size

  length = @steps[target] else panic("the cell wasn't reached")
  var route = List<Direction>(), cell = target
  for steps in reverse 0..length {
    invariant depth(@steps, cell) == steps and route.size == length - steps
    invariant @explored.is_route(cell, route.reversed(), target)

    back = Direction.all.first_where(direction => @steps[@next(cell, direction)] == steps)
      else panic("a reached cell has a nearer neighbor")
    route.push(back.opposite())
    cell = @next(cell, back)
  }

  route.reversed()
}
