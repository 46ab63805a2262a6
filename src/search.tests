import random
import ./notation
import ./rules { Position, is_solved, moved }
import ./sketches { puzzle_of, random_recording, random_room }

const roomy = Limits { time: 10s }

// Runs a search to its end, on a clock that has stopped at `elapsed`.
fn finish(puzzle: Puzzle, limits: Limits = roomy, elapsed: Duration = 0s) -> Outcome {
  var search = Search(puzzle, limits)
  loop {
    if search.advance(elapsed) is some(outcome) { return outcome }
  }
}

fn shortcut_in(sketch: Str, solution: Str) -> Text? {
  :shortcut(found) = finish(puzzle_of(sketch, solution)) else return none
  notation.write_solution(found)
}

test "it finds fewer pushes, and failing that, fewer moves" {
  expect shortcut_in("    |@$. |    |    ", "urDldRdrU") == "R"
  expect shortcut_in("@$.|   ", "duR") == "R"
  expect finish(puzzle_of("@ $ .", "rRR")) is :shortest
}

test "it finds a shortcut that saves just one move" {
  expect shortcut_in(".$@ $.", "rRllL") == "LrrR"
  expect finish(puzzle_of(".$@ $.", "LrrR")) is :shortest
}

test "a search that runs out of time says so, however near its end it was" {
  made = puzzle_of("    |@ $.|    ", "rR")
  var search = Search(made, roomy)
  loop {
    var late = copy search
    expect late.advance(10s) == :out_of_time(search.measure)
    if search.advance(9s, work: 1) is some(outcome) {
      expect outcome is :shortest
      break
    }
  }
}

test "a search that runs out of memory says so" {
  made = puzzle_of("     |@$  .|     ", "udRRR")
  expect finish(made, Limits { ..roomy, bytes: 300 }) == :out_of_memory(:moves)
}

// Tries every legal move from every position, with no pruning. A push costs 1.
fn least_cost(made: Puzzle, walk_cost: Int) -> Int {
  var pending = Deque<(Position, Int)>(), seen = Set<Position>()
  pending.push_back((made.start, 0))
  while pending.pop_front() is some((position, cost)) {
    if is_solved(made.room, position) { return cost }
    if not seen.add(position) { continue }
    for direction in Direction.all {
      after = moved(made.room, position, direction) else continue
      if after.crates == position.crates and walk_cost == 0 {
        pending.push_front((after, cost))
      } else {
        pending.push_back((after, cost + 1))
      }
    }
  }

  panic("a puzzle has a solution")
}

test "it agrees with trying every move, even when it hurries" (seed: u32, hurries: Bool) {
  var rng = random.new(seed)
  room = random_room(edit rng, 5, 4, 3)
  var made = random_recording(edit rng, room, 120).puzzle(room) else return
  best = Score { moves: least_cost(made, 1), pushes: least_cost(made, 0) }

  // Taking each shortcut leads to solutions that are barely beaten, or not at all.
  for _ in 0..4 {
    score = made.score()
    outcome = finish(made, elapsed: if hurries { 9s } else { 0s })
    expect (outcome is :shortest) == (score == best)
    if score == best { return }

    :shortcut(found) = outcome else panic("it missed a shortcut")
    if best.pushes < score.pushes {
      expect found.score().pushes < score.pushes
        and (hurries or found.score().pushes == best.pushes)
    } else {
      expect found.score().moves < score.moves and (hurries or found.score().moves == best.moves)
    }

    made = found
  }
}
