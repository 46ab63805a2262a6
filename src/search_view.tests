import ./sketches { puzzle_of }

test "a shortcut is described by what it saves" {
  (pushes, words) = each(
    (3, "3 pushes. It may bypass your trick."),
    (2, "2 pushes. It saves walking, but nothing saves a push."),
  )
  expect verdict(:shortcut(puzzle_of("@ $ .", "rRR")), Score { moves: 9, pushes })
    == "There's a shortcut! It takes 3 moves, 2 pushes, and yours takes 9 moves, {words}"
}

test "a solution that nothing beats is called shortest" {
  expect verdict(:shortest, Score { moves: 3, pushes: 2 })
    == "Your solution is the shortest. No way has fewer pushes, or as many in fewer moves."
}
