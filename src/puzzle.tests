import ./grid { Square }
import ./sketches { puzzle_of }

test "a puzzle counts its moves and pushes" {
  expect "{puzzle_of("@ $ .", "rRR").score()}" == "3 moves, 2 pushes"
}

test "a solution that doesn't replay is refused, with the move at fault" {
  expect puzzle_of("@ $ .", "rRuR") fails Flaw.illegal_move(3)
  expect puzzle_of("@$$..", "RR") fails Flaw.illegal_move(1)
  expect puzzle_of("@ $ .", "rRRl") fails Flaw.extra_move(4)
  expect puzzle_of("@ $ .", each("", "rR")) fails Flaw.unfinished
  expect puzzle_of(each("@$..", "@$.$"), "R") fails Flaw.unfinished
}

test "a room that needs no push isn't a puzzle" {
  expect puzzle_of(each("@*", "@ "), "") fails Flaw.starts_solved
}

test "a crate can't start in a wall, on the figure or on another crate" {
  crates = [2, each(-1, 0, 2)].map(x => Square { x, y: 0 })
  expect Puzzle(
    Room(4, 1),
    Position { figure: Square { x: 0, y: 0 }, crates },
    [],
  ) fails Flaw.overlap
}

test "a mark stands for the crate's square and the way that it's pushed" {
  expect puzzle_of("@ $ .", "rRR", [3]).trick
    == [Mark { move: 3, push: Push { from: Square { x: 3, y: 0 }, direction: :right } }]
}

test "a trick is refused unless it's pushes of the solution, in rising order" {
  stray = each(Int.min_value(), -1, 0, 1, 4, Int.max_value())
  expect puzzle_of("@ $ .", "rRR", [stray]) fails Flaw.mark_without_push(stray)
  expect puzzle_of("@ $ .", "rRR", [each(2, 3), 2]) fails Flaw.mark_out_of_order(2)
}
