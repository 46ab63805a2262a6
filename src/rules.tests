// A position in a room that's one square high.
fn corridor(figure: Int, crates: [Int]) -> Position {
  Position { figure: Square { x: figure, y: 0 }, crates: crates.map(x => Square { x, y: 0 }) }
}

test "the figure walks, and pushes one crate" {
  expect moved(Room(5, 1), corridor(0, [2]), :right) == corridor(1, [2])
  expect moved(Room(5, 1), corridor(1, [4, 2]), :right) == corridor(2, [4, 3])
}

test "a player can't pull" {
  expect moved(Room(5, 1), corridor(1, [2]), :left) == corridor(0, [2])
}

test "walls and a second crate block a move" {
  expect moved(Room(5, 1), corridor(0, [2]), each(:left, :up, :down)) is none
  expect moved(Room(5, 1), corridor(3, [4]), :right) is none
  expect moved(Room(5, 1), corridor(0, [1, 2]), :right) is none
}

test "a room is solved when its crates and its goals match" {
  var room = Room(5, 1)
  for x in [2, 3] { room.paint(Square { x, y: 0 }, :goal) }
  expect is_solved(room, corridor(0, [3, 2]))
  expect not is_solved(room, corridor(0, [3, 1]))
  expect not is_solved(room, corridor(0, [3]))
  expect not is_solved(room, corridor(0, [2, 3, 4]))
}
