// A room as a flat list of cells, for the searches that visit it many times.
import ./grid { Direction, Square }
import ./room { Room }

// Cells are numbered in reading order. They include the outer wall, so every open cell has four
// neighbors.
pub type Cell = Int

pub type Plan {
  stride: Int,
  is_free: List<Bool>,
  // The last `explore` reached these cells, nearest first, in this many steps each.
  pub readonly reached: List<Cell> = [],
  steps: List<Size?>,
}

pub fn Plan.new(room: Room) -> Plan {
  stride = room.width + 2
  size = stride * (room.height + 2)
  var plan = Plan { stride, is_free: List.filled(size, false), steps: List.filled(size, none) }
  for square in room.open_squares() { plan.free(plan.cell(square)) }
  plan
}

pub fn Plan.cell_count(self) -> Size { @is_free.size }

pub fn Plan.cell(self, square: Square) -> Cell { (square.y + 1) * @stride + square.x + 1 }

pub fn Plan.next(self, cell: Cell, direction: Direction) -> Cell {
  match direction {
    :up => cell - @stride
    :down => cell + @stride
    :left => cell - 1
    :right => cell + 1
  }
}

pub fn Plan.can_enter(self, cell: Cell) -> Bool { @is_free[cell] }

// These put a crate on an open cell, and take it off.
pub fn Plan.block(edit self, cell: Cell) { @is_free[cell] = false }
pub fn Plan.free(edit self, cell: Cell) { @is_free[cell] = true }

// Finds where the figure can walk without a push. If there are any `targets`, it stops as soon as
// it has reached them all.
pub fn Plan.explore(edit self, figure: Cell, targets: [Cell] = []) {
  for cell in @reached { @steps[cell] = none }
  @reached.clear()
  @reached.push(figure)
  @steps[figure] = 0

  var done = 0
  while done < @reached.size {
    if not targets.is_empty() and targets.all(target => @steps[target] is not none) { return }
    cell = @reached[done]
    steps = @steps[cell] else panic("a reached cell has its steps")
    done += 1
    for direction in Direction.all {
      neighbor = @next(cell, direction)
      if @is_free[neighbor] and @steps[neighbor] is none {
        @steps[neighbor] = steps + 1
        @reached.push(neighbor)
      }
    }
  }
}

// Returns none if the last `explore` didn't reach the cell.
pub fn Plan.steps_to(self, cell: Cell) -> Size? { @steps[cell] }

// Returns a shortest walk to a cell that the last `explore` reached.
pub fn Plan.route_to(self, target: Cell) -> List<Direction> {
  length = @steps[target] else panic("the cell wasn't reached")
  var route = List<Direction>(), cell = target
  for steps in reverse 0..length {
    back = Direction.all.first_where(direction => @steps[@next(cell, direction)] == steps)
      else panic("a reached cell has a nearer neighbor")
    route.push(back.opposite())
    cell = @next(cell, back)
  }

  route.reversed()
}
