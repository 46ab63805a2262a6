import random
import ./notation
import ./rules { Position, moved }
import ./sketches { random_room, rows_of }

// In the sketch, x marks the squares that should be dead. The figure's square isn't compared.
fn expect_dead(sketch: Str) {
  (room, position) = notation.read_rows(rows_of(sketch.replace("x", "$")))
  expect dead_squares(room).filter(square => square != position.figure) == Set.of(position.crates)
}

test "corners are dead, and so is a wall with no goal along it" {
  expect_dead("xxxx|x.@x|xxxx")
  expect_dead("x. x|x @x|xxxx")
}

test "with no goal, every square is dead" { expect_dead("xxx|x@x|xxx") }

test "a turn is no use if the figure can't get around the crate" {
  expect_dead("##x##|@   .|##x##|##x##")
}

// Tries every way to push a lone crate, from every square that the figure could start on.
fn can_return(room: Room, crate: Square) -> Bool {
  var pending = room.open_squares()
    .filter(figure => figure != crate)
    .map(figure => Position { figure, crates: [crate] })
  var seen = Set.of(pending)
  while pending.pop() is some(position) {
    if room.goals.has(position.crates[0]) { return true }
    for direction in Direction.all {
      if moved(room, position, direction) is some(after) and seen.add(after) { pending.push(after) }
    }
  }

  false
}

test "a square is dead just if no play brings a crate home from it" (seed: u32) {
  var rng = random.new(seed)
  room = random_room(edit rng, 1 + rng.below(7), 3 + rng.below(4), 2)
  expect dead_squares(room)
    == Set.of(room.open_squares().filter(square => not can_return(room, square)))
}
