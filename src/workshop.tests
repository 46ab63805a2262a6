import tasks

// Returns a room of 40 by 40, after the pen has drawn walls on all but its last row and column.
fn walled_workshop() -> Workshop {
  var shop = Workshop.blank()
  shop.grow(33, 34)
  for direction in [Direction.up, :up, :up, :left, :left, :left] { shop.move_cursor(direction) }
  shop.toggle(:wall)
  shop.toggle_pen()
  for row in 0..39 {
    if row > 0 { shop.move_cursor(:down) }
    for _ in 1..39 {
      shop.move_cursor(if row % 2 == 0 { :right } else { :left })
    }
  }

  shop.toggle_pen()
  shop
}

test "drawing a large room takes little memory" {
  run_as_written()
  limits = tasks.Limits { memory: 4 << 20 }
  expect tasks.isolated(limits, () => walled_workshop().draft.room.walls.size) == 39 * 39
}
