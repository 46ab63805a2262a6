import random
import ./notation
import ./sketches {
  fewest_moves, mark_at_random, puzzle_of, random_recording, random_room, room_a, trick_that_holds,
  trick_with_bypass,
}
import ./slow_solver

const roomy = Limits { time: 10s }

// Runs a hunt to its end, on a clock that has stopped at `elapsed`.
fn run(take hunt: Hunt, elapsed: Duration = 0s) -> Outcome {
  loop {
    if hunt.advance(elapsed) is some(outcome) { return outcome }
  }
}

test "it finds a way round a trick, or says that there's none" {
  expect run(Hunt(room_a(trick_with_bypass), roomy)) is :found(found)
    and notation.write_solution(found) == fewest_moves
  expect run(Hunt(room_a(trick_that_holds), roomy)) is :ruled_out
}

test "a hunt that runs out never says that the trick holds, however near its end it was" {
  var hunt = Hunt(room_a(trick_that_holds), roomy)
  loop {
    expect run(hunt, elapsed: 10s) is :ran_out(:time)
    if hunt.advance(9s, work: 1) is some(outcome) {
      expect outcome is :ruled_out
      break
    }
  }

  expect run(Hunt(hunt.puzzle, Limits { ..roomy, bytes: 1000 })) is :ran_out(:memory)
}

// The crate at the top left can only get to a goal by its first push. It takes a very long time to
// show that, since the crates in the hall can be moved in so many ways. The next push can be
// avoided.
fn slow_and_quick(trick: [Int]) -> Puzzle {
  hall = [
    "@$.#######", " #########", "          ", " $.  *  * ", "          ", "  *  *  * ",
    "          ", "          ",
  ]
  puzzle_of(hall.join("|"), "RldddR", trick)
}

test "a mark that's slow to settle doesn't hide another's quick bypass" {
  cramped = Limits { ..roomy, bytes: 2 << 20 }
  expect run(Hunt(slow_and_quick([1]), cramped)) is :ran_out(:memory)
  expect run(Hunt(slow_and_quick([1, 6]), cramped), elapsed: each(0s, 5s)) is :found(found)
    and not found.pushes().has(slow_and_quick([6]).trick[0].push)
}

test "a mark's search is given up once it can't match the bypass that's been found" {
  var hunt = Hunt(slow_and_quick([1, 6]), roomy)

  // The second crate goes round in five pushes, since a shorter way would need (2, 5) clear.
  expect hunt.advance(0s) is some(:found(found)) and found.score().pushes == 6
}

test "a bypass that's still being improved is shown once half of a limit is gone" {
  var hunt = Hunt(slow_and_quick([1, 6]), roomy)
  while hunt.best is none { expect hunt.advance(0s, work: 1) is none }
  expect hunt.advance(each(5s, 10s), work: 1) is some(:found(_))
}

test "it begins to hurry when half of its memory is gone, and no sooner" {
  var hunt = Hunt(slow_and_quick([1]), Limits { ..roomy, bytes: 100_000 })
  while hunt.bytes_used < 50_000 {
    expect hunt.advance(0s, work: 1) is none and not hunt.is_hurrying
  }

  expect hunt.advance(0s, work: 1) is none and hunt.is_hurrying
}

test "the marks share one limit on memory" {
  made = puzzle_of("@${" ".repeat(49)}.", "R".repeat(50), List.filled_by(50, i => i + 1))
  expect run(Hunt(made.with_trick([50]), Limits { ..roomy, bytes: 50_000 })) is :ruled_out
  expect run(Hunt(made, Limits { ..roomy, bytes: 50_000 })) is :ran_out(:memory)
  expect run(Hunt(made, roomy)) is :ruled_out
}

fn expect_answer(outcome: Outcome, made: Puzzle, best: Score?, is_hurried: Bool) {
  expect (outcome is :ruled_out) == (best is none)
  if best is none { return }

  :found(found) = outcome else panic("it missed a bypass")
  expect found.room == made.room and found.start == made.start
  expect made.trick.any(mark => not found.pushes().has(mark.push))
  if not is_hurried { expect found.score() == best }
}

test "it agrees with trying every move, whenever it begins to hurry" {
  var rng = random.new(each(0..200))
  room = random_room(edit rng, 4, 4, 3)
  var walk = random_recording(edit rng, room, 150)
  mark_at_random(edit rng, edit walk)
  made = walk.puzzle(room) else return
  scores = made.trick.filter_map(mark => slow_solver.best_score(made, mark.push))
  best: Score? = scores.min_by(score => (score.pushes, score.moves))

  // After 0, 3, 15, 63 … turns, a copy of it is hurried to its end.
  var hunt = Hunt(made, roomy), turns = 0, next_copy = 0
  loop {
    if turns == next_copy {
      expect_answer(run(hunt, elapsed: 5s), made, best, is_hurried: true)
      next_copy = 4 * turns + 3
    }

    if hunt.advance(4999ms, work: 1) is some(outcome) {
      return expect_answer(outcome, made, best, is_hurried: false)
    }

    turns += 1
  }
}
