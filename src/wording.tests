import ./good_news { GoodNews }
import ./puzzle { Score }
import ./sketches { puzzle_of }
import ./trick { Fate }

// A shortcut of 3 moves and 2 pushes, where the author takes 9 moves and this many pushes.
fn shortcut_against(pushes: Int, fate: Fate) -> Answer {
  :shortcut(Shortcut { puzzle: puzzle_of("@ $ .", "rRR"), yours: Score { moves: 9, pushes }, fate })
}

test "a shortcut is described by what it saves" {
  (pushes, words) = each(
    (3, "3 pushes. It may bypass your trick."),
    (2, "2 pushes. It saves walking, but nothing saves a push."),
  )
  expect verdict(shortcut_against(pushes, :no_trick))
    == "There's a shortcut! It takes 3 moves, 2 pushes, and yours takes 9 moves, {words}"
}

test "with a trick, a shortcut is described by what it does with that" {
  (fate, words) = each((Fate.kept, "It keeps your trick."), (Fate.skipped(4), "It skips step 4."))
  pushes = each(2, 3)
  expect verdict(shortcut_against(pushes, fate)).ends_with("9 moves, {pushes} pushes. {words}")
}

test "a solution that nothing beats is called shortest" {
  expect verdict(:good_news(GoodNews { ruled_out: :shortcut, spare: Set() }))
    == "Your solution is the shortest. No way has fewer pushes, or as many in fewer moves."
}
