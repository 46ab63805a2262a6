// Squares and the directions between them.

// `x` grows to the right and `y` grows downward.
pub data Square { x: Int, y: Int }

pub type Direction = up | down | left | right

pub fn Direction.opposite(self) -> Direction {
  match self {
    :up => :down
    :down => :up
    :left => :right
    :right => :left
  }
}

pub fn Square.next(self, direction: Direction) -> Square {
  claim (result.x - @x).abs() + (result.y - @y).abs() == 1

  match direction {
    :up => Square { x: @x, y: @y - 1 }
    :down => Square { x: @x, y: @y + 1 }
    :left => Square { x: @x - 1, y: @y }
    :right => Square { x: @x + 1, y: @y }
  }
}
