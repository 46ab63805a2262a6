import random
import ./notation
import ./sketches {
  fewest_moves, fewest_pushes, long_way, puzzle_of, random_recording, random_room, three_crates,
  two_ways,
}
import ./slow_solver

const roomy = Limits { time: 10s }

// Runs a search to its end, on a clock that has stopped at `elapsed`. Also returns the measure that
// it leaves open.
fn ending_of(take search: Search, elapsed: Duration = 0s) -> (Outcome, Measure) {
  loop {
    if search.advance(elapsed) is some(outcome) { return (outcome, search.open_measure()) }
  }
}

fn run(take search: Search, elapsed: Duration) -> Outcome { ending_of(search, elapsed).0 }

fn finish(puzzle: Puzzle, elapsed: Duration = 0s) -> Outcome { run(Search(puzzle, roomy), elapsed) }

fn banning(push: Push, made: Puzzle) -> Search {
  Search.without(push, made, roomy, Survey(made.room))
}

fn shortcut_in(sketch: Str, solution: Str) -> Text? {
  :found(found) = finish(puzzle_of(sketch, solution)) else return none
  notation.write_solution(found)
}

test "it finds fewer pushes, and failing that, fewer moves" {
  expect shortcut_in("    |@$. |    |    ", "urDldRdrU") == "R"
  expect shortcut_in("@$.|   ", "duR") == "R"
  expect finish(puzzle_of("@ $ .", "rRR")) is :ruled_out
}

test "it finds a shortcut that saves just one move" {
  expect shortcut_in(".$@ $.", "rRllL") == "LrrR"
  expect finish(puzzle_of(".$@ $.", "LrrR")) is :ruled_out
}

test "a search that runs out of time says so, however near its end it was" {
  made = puzzle_of("    |@ $.|    ", "rR")
  var search = Search(made, roomy)
  loop {
    var late = copy search
    expect late.advance(10s) == :ran_out(:time) and late.open_measure() == search.measure
    if search.advance(9s, work: 1) is some(outcome) {
      expect outcome is :ruled_out
      break
    }
  }
}

test "a search that has saved a push never denies it, and shows it once half of a limit is gone" {
  made = puzzle_of(three_crates, long_way)
  var search = Search(made, roomy)
  while search.fallback is none { expect search.advance(0s, work: 1) is none }
  expect ending_of(search, elapsed: 10s) == (:ran_out(:time), :pushes)
  expect run(search, elapsed: 5s) is :found(late) and late.score().pushes == 4

  search.limits.bytes = 0
  expect run(search, elapsed: 0s) is :found(cramped) and cramped.score().pushes == 4
}

test "a search that runs out of memory says so" {
  cramped = Limits { ..roomy, bytes: 300 }
  made = puzzle_of("     |@$  .|     ", "udRRR")
  expect ending_of(Search(made, cramped)) == (:ran_out(:memory), :moves)

  detour = puzzle_of("    |@$. |    |    ", "urDldRdrU")
  expect ending_of(Search(detour, cramped)) == (:ran_out(:memory), :pushes)
}

fn best_score(made: Puzzle) -> Score {
  slow_solver.best_score(made) else panic("a puzzle has a solution")
}

fn expect_answer(outcome: Outcome, yours: Score, best: Score, is_hurried: Bool) {
  expect (outcome is :ruled_out) == (yours == best)
  if yours == best { return }

  :found(found) = outcome else panic("it missed a shortcut")
  score = found.score()
  expect (score.pushes, score.moves) < (yours.pushes, yours.moves)
  if best.pushes < yours.pushes { expect score.pushes < yours.pushes }
  if not is_hurried { expect score == best }
}

// Runs a search a lead at a time. After 0, 1, 3, 7 … leads, a copy of it is hurried to its end.
fn finish_and_hurry_copies(made: Puzzle, best: Score) -> Outcome {
  var search = Search(made, roomy), leads = 0, next_copy = 0
  loop {
    // If it stopped now, it would say that no way has fewer pushes.
    if search.open_measure() is :moves { expect made.score().pushes == best.pushes }
    if leads == next_copy {
      expect_answer(run(search, elapsed: 9s), made.score(), best, is_hurried: true)
      next_copy = 2 * leads + 1
    }

    if search.advance(0s, work: 1) is some(outcome) { return outcome }
    leads += 1
  }
}

test "it agrees with trying every move, whenever it begins to hurry" (seed: u32) {
  var rng = random.new(seed)
  room = random_room(edit rng, 5, 4, 3)
  var made = random_recording(edit rng, room, 120).puzzle(room) else return
  best = best_score(made)

  // Taking each shortcut leads to solutions that are barely beaten, or not at all.
  for _ in 0..4 {
    outcome = finish_and_hurry_copies(made, best)
    expect_answer(outcome, made.score(), best, is_hurried: false)
    taken = if rng.below(2) == 0 { outcome } else { finish(made, elapsed: 9s) }
    :found(found) = taken else return
    made = found
  }
}

test "until half of its time is gone, it shows the best shortcut" {
  // Few rooms have several ways with the fewest pushes, so this takes many.
  var rng = random.new(each(0..300))
  room = random_room(edit rng, 4, 4, 3)
  made = random_recording(edit rng, room, 200).puzzle(room) else return
  expect_answer(finish(made, elapsed: 4999ms), made.score(), best_score(made), is_hurried: false)
}

test "with a push banned, it finds the best solution that's left, however long" {
  made = puzzle_of(two_ways, fewest_moves, [1, 8])
  expect run(banning(made.trick[0].push, made), 0s) is :found(found)
    and notation.write_solution(found) == fewest_pushes
  expect run(banning(made.trick[1].push, made), 0s) is :ruled_out
}

test "with a push banned, it agrees with trying every other move" {
  var rng = random.new(each(0..100))
  room = random_room(edit rng, 4, 4, 2)
  made = random_recording(edit rng, room, 100).puzzle(room) else return
  pushes = made.pushes().filter_map(push => push)
  banned = pushes[rng.below(pushes.size)]
  best = slow_solver.best_score(made, banned)
  for elapsed in [0s, 9s] {
    outcome = run(banning(banned, made), elapsed)
    expect (outcome is :ruled_out) == (best is none)
    if outcome is :found(found) {
      expect not found.pushes().has(banned) and (elapsed > 0s or found.score() == best)
    }
  }
}
