// A finished room. It can't be made without a solution.
import ./grid { Direction }
import ./room { Room }
import ./rules { Position, fits, is_solved, moved, push_count, solves }

pub type Puzzle {
  pub readonly room: Room,
  pub readonly start: Position,
  pub readonly solution: List<Direction>,
}
  claim fits(@room, @start) and not is_solved(@room, @start)
  claim solves(@room, @start, @solution)

// Moves are numbered from 1.
pub type Flaw = overlap | starts_solved | illegal_move(Int) | extra_move(Int) | unfinished

pub fn Flaw.message(self) -> Text {
  match self {
    :overlap => "two things share a square"
    :starts_solved => "it's solved before the first move"
    :illegal_move(number) => "move {number} of its solution isn't legal"
    :extra_move(number) => "it's already solved before move {number} of its solution"
    :unfinished => "its solution doesn't leave a crate on every goal, and none elsewhere"
  }
}

pub fn Puzzle.new(take room: Room, take start: Position, take solution: List<Direction>) -> Puzzle {
  claim succeeds
    == (fits(old room, old start)
      and not is_solved(old room, old start)
      and solves(old room, old start, old solution))
  claim if succeeds {
    identical(result.room, old room)
      and result.start == old start
      and result.solution == old solution
  }

  if has_overlap(room, start) { fail Flaw.overlap }
  if is_solved(room, start) { fail Flaw.starts_solved }

  var position = copy start
  for index, direction in solution {
    invariant room.is_open(position.figure)
    invariant solves(room, start, solution) == solves(room, position, solution[index..])

    if is_solved(room, position) { fail Flaw.extra_move(index + 1) }
    position = moved(room, position, direction) else fail Flaw.illegal_move(index + 1)
  }

  if not is_solved(room, position) { fail Flaw.unfinished }
  Puzzle { room, start, solution }
}

fn has_overlap(room: Room, position: Position) -> Bool {
  claim result == not fits(room, position)

  for index, crate in position.crates {
    if not room.is_open(crate) or crate == position.figure { return true }
    if position.crates[..index].has(crate) { return true }
  }

  not room.is_open(position.figure)
}

// Returns, for each move of the solution, whether it pushes a crate.
pub fn Puzzle.pushes(self) -> List<Bool> {
  claim result.count(is_push => is_push) == push_count(@room, @start, @solution)

  var pushes = List<Bool>(), position = copy @start
  for index, direction in @solution {
    invariant pushes.count(is_push => is_push) + push_count(@room, position, @solution[index..])
      == push_count(@room, @start, @solution)

    pushes.push(position.crates.has(position.figure.next(direction)))
    position = moved(@room, position, direction) else panic("a puzzle's solution is legal")
  }

  pushes
}

// How long a solution is. Its moves include its pushes.
pub data Score { moves: Int, pushes: Int }

pub Score is Shown {
  fn text(self) -> Text {
    "{@moves.with_noun("move", "moves")}, {@pushes.with_noun("push", "pushes")}"
  }
}

pub fn Puzzle.score(self) -> Score {
  claim result.moves == @solution.size and result.pushes == push_count(@room, @start, @solution)

  Score { moves: @solution.size, pushes: @pushes().count(is_push => is_push) }
}
