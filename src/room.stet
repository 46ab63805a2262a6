// What the author draws: walls and goals.
import ./grid { Square }

pub type Tile = floor | wall | goal
pub type Length = Size where it >= 1

// `width` and `height` measure the inside, whose top left square is (0, 0). All that's outside is
// wall, so a room can't leak.
pub type Room {
  pub readonly width: Length,
  pub readonly height: Length,
  pub readonly walls: Set<Square>,
  pub readonly goals: Set<Square>,
}
  claim every goal in @goals {
    0 <= goal.x < @width and 0 <= goal.y < @height and not @walls.has(goal)
  }

pub fn Room.new(width: Length, height: Length) -> Room {
  Room { width, height, walls: Set(), goals: Set() }
}

pub fn Room.contains(self, square: Square) -> Bool {
  0 <= square.x < @width and 0 <= square.y < @height
}

// Returns whether a crate or the figure may stand on the square.
pub fn Room.is_open(self, square: Square) -> Bool { @contains(square) and not @walls.has(square) }

pub fn Room.tile(self, square: Square) -> Tile {
  if not @is_open(square) { :wall } else if @goals.has(square) { :goal } else { :floor }
}

// Returns the open squares in reading order.
pub fn Room.open_squares(self) -> List<Square> {
  claim every square: Square { result.has(square) == @is_open(square) }

  var squares = List<Square>()
  for y in 0..@height {
    for x in 0..@width {
      if @is_open(Square { x, y }) { squares.push(Square { x, y }) }
    }
  }

  squares
}

// This is the other room with a wall on that square, and the same goals.
pub spec fn Room.adds_wall_to(self, other: Room, wall: Square) -> Bool {
  identical(@goals, other.goals) and every square: Square {
    @is_open(square) == (other.is_open(square) and square != wall)
  }
}

// This is the other room, apart from any walls on these squares.
pub spec fn Room.matches(self, other: Room, apart_from: Set<Square>) -> Bool {
  identical(@goals, other.goals) and every square: Square {
    apart_from.has(square) or @is_open(square) == other.is_open(square)
  }
}

// This is the other room, with any number of walls added.
pub spec fn Room.only_adds_walls_to(self, other: Room) -> Bool {
  identical(@goals, other.goals)
    and every square: Square { other.is_open(square) or not @is_open(square) }
}

pub fn Room.paint(edit self, square: Square, tile: Tile) {
  require @contains(square)
  claim @tile(square) == tile
  claim every other: Square { other == square or @tile(other) == (old self).tile(other) }
  claim if tile is :wall and not (old @goals).has(square) { @adds_wall_to(old self, square) }
  claim if tile is not :goal and not (old @goals).has(square) { identical(@goals, old @goals) }

  _ = @walls.swap_remove(square)
  _ = @goals.swap_remove(square)
  match tile {
    :floor => {}
    :wall => @walls.add(square)
    :goal => @goals.add(square)
  }
}

// Returns the walls and goals that wouldn't fit in a room of this size.
pub fn Room.drawn_beyond(self, width: Length, height: Length) -> List<(Square, Tile)> {
  (@walls.keys() + @goals.keys())
    .filter(square => square.x >= width or square.y >= height)
    .map(square => (square, @tile(square)))
}

// Moves the right and bottom edges. What was drawn beyond them is dropped.
pub fn Room.resize(edit self, width: Length, height: Length) {
  claim @width == width and @height == height
  claim every square: Square {
    if @contains(square) and (old self).contains(square) {
      @tile(square) == (old self).tile(square)
    }
  }

  @walls.retain(square => square.x < width and square.y < height)
  @goals.retain(square => square.x < width and square.y < height)
  @width = width
  @height = height
}
