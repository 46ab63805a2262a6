import ./sketches { puzzle_of }

test "a shortcut is described by what it saves" {
  (pushes, words) = each(
    (3, "3 pushes. It may bypass your trick."),
    (2, "2 pushes. It saves walking, but nothing saves a push."),
  )
  expect verdict(:shortcut(puzzle_of("@ $ .", "rRR")), Score { moves: 9, pushes }, :no_trick)
    == "There's a shortcut! It takes 3 moves, 2 pushes, and yours takes 9 moves, {words}"
}

test "with a trick, a shortcut is described by what it does with that" {
  (fate, words) = each((Fate.kept, "It keeps your trick."), (Fate.skipped(4), "It skips step 4."))
  pushes = each(2, 3)
  expect verdict(:shortcut(puzzle_of("@ $ .", "rRR")), Score { moves: 9, pushes }, fate)
    .ends_with("9 moves, {pushes} pushes. {words}")
}

test "a solution that nothing beats is called shortest" {
  expect verdict(:shortest, Score { moves: 3, pushes: 2 }, :no_trick)
    == "Your solution is the shortest. No way has fewer pushes, or as many in fewer moves."
}
