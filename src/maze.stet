// What the claims about a plan's cells mean. None of this is built into the program.
import ./grid { Direction, Square }
import ./room { Room }

// Which cells can be entered, in rows of `stride`.
pub spec data Maze { stride: Int, is_free: List<Bool> }

pub spec fn cell_of(room: Room, square: Square) -> Int {
  (square.y + 1) * (room.width + 2) + square.x + 1
}

pub spec fn cell_count(room: Room) -> Int { (room.width + 2) * (room.height + 2) }

pub spec fn is_open_cell(room: Room, cell: Int) -> Bool {
  any square: Square { room.is_open(square) and cell_of(room, square) == cell }
}

// The room with no crates in it.
pub spec fn Maze.of(room: Room) -> Maze {
  opaque

  claim result.stride == room.width + 2 and result.is_free.size == cell_count(room)
  claim every cell, is_free in result.is_free { is_free == is_open_cell(room, cell) }

  Maze {
    stride: room.width + 2,
    is_free: range_list(0, cell_count(room)).map(cell => is_open_cell(room, cell)),
  }
}

pub spec fn Maze.next(self, cell: Int, direction: Direction) -> Int {
  match direction {
    :up => cell - @stride
    :down => cell + @stride
    :left => cell - 1
    :right => cell + 1
  }
}

pub spec fn Maze.can_enter(self, cell: Int) -> Bool { 0 <= cell < @is_free.size and @is_free[cell] }

pub spec fn Maze.with_crate(self, crate: Int) -> Maze {
  if @can_enter(crate) {
    Maze { ..self, is_free: @is_free.with_item_at(crate, false) }
  } else {
    self
  }
}

pub spec fn Maze.with_crates(self, crates: [Int]) -> Maze {
  opaque

  claim result.stride == @stride and result.is_free.size == @is_free.size
  claim every cell, is_free in result.is_free {
    is_free == (@can_enter(cell) and not crates.has(cell))
  }

  Maze {
    ..self,
    is_free: range_list(0, @is_free.size).map(cell => @can_enter(cell) and not crates.has(cell)),
  }
}

// There's a walk of exactly this many steps.
pub spec fn Maze.has_walk(self, from: Int, to: Int, steps: Int) -> Bool {
  decreases steps

  if steps <= 0 { return steps == 0 and from == to }
  @can_enter(to) and any back: Direction { @has_walk(from, @next(to, back), steps - 1) }
}

pub spec fn Maze.is_route(self, from: Int, route: [Direction], to: Int) -> Bool {
  first = route.first() else return from == to
  @can_enter(@next(from, first)) and @is_route(@next(from, first), route[1..], to)
}

// No two squares of the room or its outer wall share a cell.
pub proof fn cells_differ(room: Room, a: Square, b: Square) {
  require -1 <= a.x <= room.width and -1 <= b.x <= room.width
  claim (cell_of(room, a) == cell_of(room, b)) == (a == b)
}

// An open square has the same neighbors in the maze as in the room.
pub proof fn neighbors_match(room: Room, square: Square, direction: Direction) {
  require room.is_open(square)
  claim Maze.of(room).can_enter(cell_of(room, square))
  claim Maze.of(room).next(cell_of(room, square), direction)
    == cell_of(room, square.next(direction))
  claim Maze.of(room).can_enter(cell_of(room, square.next(direction)))
    == room.is_open(square.next(direction))
}
