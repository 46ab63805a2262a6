// A plain solver, for tests to compare the searches with.
import ./grid { Direction }
import ./puzzle { Puzzle, Score }
import ./rules { Position, Push, is_solved, moved }

// Tries every legal move from every position, apart from any banned push, with no pruning. Returns
// the fewest pushes that solve the room, and the fewest moves that do so with those.
pub fn best_score(made: Puzzle, banned: Push? = none) -> Score? {
  var pending = Heap<(Int, Int, Position)>(), seen = Set<Position>()
  pending.push((0, 0, made.start), is_cheaper)
  while pending.pop(is_cheaper) is some((pushes, moves, position)) {
    if is_solved(made.room, position) { return Score { moves, pushes } }
    if not seen.add(position) { continue }
    for direction in Direction.all {
      after = moved(made.room, position, direction) else continue
      pushed = if after.crates == position.crates { 0 } else { 1 }
      if pushed == 1 and banned == (Push { from: after.figure, direction }) { continue }
      pending.push((pushes + pushed, moves + 1, after), is_cheaper)
    }
  }

  none
}

fn is_cheaper(a: (Int, Int, Position), b: (Int, Int, Position)) -> Bool { (a.0, a.1) < (b.0, b.1) }
