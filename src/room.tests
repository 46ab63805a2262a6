const corner = Square { x: 2, y: 1 }

test "a room is walled in" {
  room = Room(3, 2)
  expect room.open_squares().size == 6 and room.tile(corner) == :floor
  (x, y) = each((-1, 0), (0, -1), (3, 0), (0, 2))
  expect room.tile(Square { x, y }) == :wall
}

test "a tile replaces the one that was there" (first: Tile, second: Tile) {
  var room = Room(3, 2)
  room.paint(corner, first)
  room.paint(corner, second)
  expect room.tile(corner) == second
}

test "what a smaller room cuts off doesn't come back" (tile: Tile) {
  var room = Room(3, 2)
  room.paint(corner, tile)
  room.paint(Square { x: 1, y: 0 }, tile)
  if each(true, false) { room.resize(2, 2) } else { room.resize(3, 1) }
  room.resize(3, 2)
  expect room.tile(corner) == :floor and room.tile(Square { x: 1, y: 0 }) == tile
}
