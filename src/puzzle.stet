// A finished room. It can't be made without a solution.
import ./grid { Direction }
import ./room { Room }
import ./rules { Position, Push, fits, is_solved, moved, push_count, pushes_made, solves }

// A move of the solution that's part of the author's trick. Moves are numbered from 1.
pub data Mark { move: Size, push: Push }

pub type Puzzle {
  pub readonly room: Room,
  pub readonly start: Position,
  pub readonly solution: List<Direction>,
  pub readonly trick: List<Mark> = [],
}
  claim fits(@room, @start) and not is_solved(@room, @start)
  claim solves(@room, @start, @solution)
  claim every mark in @trick {
    pushes_made(@room, @start, @solution).get(mark.move - 1) is some(push) and push == mark.push
  }
  claim every i, mark in @trick {
    every j in 0..i { @trick[j].move < mark.move }
  }

pub spec fn is_same_room(found: Puzzle, original: Puzzle) -> Bool {
  identical(found.room, original.room) and found.start == original.start
}

// Moves are numbered from 1.
pub type Flaw =
  | overlap
  | starts_solved
  | illegal_move(Int)
  | extra_move(Int)
  | unfinished
  | mark_out_of_order(Int)
  | mark_without_push(Int)

pub fn Flaw.message(self) -> Text {
  match self {
    :overlap => "two things share a square"
    :starts_solved => "it's solved before the first move"
    :illegal_move(number) => "move {number} of its solution isn't legal"
    :extra_move(number) => "it's already solved before move {number} of its solution"
    :unfinished => "its solution doesn't leave a crate on every goal, and none elsewhere"
    :mark_out_of_order(number) => "its trick has move {number} twice, or out of order"
    :mark_without_push(number) => "its trick has move {number}, which isn't a push of its solution"
  }
}

pub fn Puzzle.new(take room: Room, take start: Position, take solution: List<Direction>) -> Puzzle {
  claim succeeds
    == (fits(old room, old start)
      and not is_solved(old room, old start)
      and solves(old room, old start, old solution))
  claim if succeeds {
    identical(result.room, old room)
      and result.start == old start
      and result.solution == old solution
  }

  if has_overlap(room, start) { fail Flaw.overlap }
  if is_solved(room, start) { fail Flaw.starts_solved }

  var position = copy start
  for index, direction in solution {
    invariant room.is_open(position.figure)
    invariant solves(room, start, solution) == solves(room, position, solution[index..])

    if is_solved(room, position) { fail Flaw.extra_move(index + 1) }
    position = moved(room, position, direction) else fail Flaw.illegal_move(index + 1)
  }

  if not is_solved(room, position) { fail Flaw.unfinished }
  Puzzle { room, start, solution }
}

fn has_overlap(room: Room, position: Position) -> Bool {
  claim result == not fits(room, position)

  for index, crate in position.crates {
    if not room.is_open(crate) or crate == position.figure { return true }
    if position.crates[..index].has(crate) { return true }
  }

  not room.is_open(position.figure)
}

// Returns, for each move of the solution, the push that it makes, if any.
pub fn Puzzle.pushes(self) -> List<Push?> {
  claim never panics
  claim result == pushes_made(@room, @start, @solution)
  claim result.count(push => push is not none) == push_count(@room, @start, @solution)

  var pushes = List<Push?>(), position = copy @start
  for index, direction in @solution {
    invariant solves(@room, position, @solution[index..])
    invariant pushes + pushes_made(@room, position, @solution[index..])
      == pushes_made(@room, @start, @solution)
    invariant pushes.count(push => push is not none)
        + push_count(@room, position, @solution[index..])
      == push_count(@room, @start, @solution)

    from = position.figure.next(direction)
    pushes.push(if position.crates.has(from) { Push { from, direction } } else { none })
    position = moved(@room, position, direction) else panic("a puzzle's solution is legal")
  }

  pushes
}

// Returns the same puzzle, with just these moves marked.
pub fn Puzzle.with_trick(take self, moves: [Int]) -> Puzzle {
  claim succeeds == every index, move in moves {
    pushes_made(old @room, old @start, old @solution).get(move - 1) is some(some(_))
      and (index == 0 or moves[index - 1] < move)
  }

  claim if succeeds {
    identical(result, Puzzle { ..old self, trick: result.trick }) and result.marked_moves() == moves
  }

  pushes = @pushes()
  var trick = List<Mark>()
  for index, move in moves {
    if not 1 <= move <= pushes.size { fail Flaw.mark_without_push(move) }
    push = pushes[move - 1] else fail Flaw.mark_without_push(move)
    if index > 0 and move <= moves[index - 1] { fail Flaw.mark_out_of_order(move) }
    trick.push(Mark { move, push })
  }

  Puzzle { ..self, trick }
}

pub fn Puzzle.marked_moves(self) -> List<Int> { @trick.map(mark => Int(mark.move)) }

// How long a solution is. Its moves include its pushes.
pub data Score { moves: Int, pushes: Int }

pub Score is Shown {
  fn text(self) -> Text {
    "{@moves.with_noun("move", "moves")}, {@pushes.with_noun("push", "pushes")}"
  }
}

pub fn Puzzle.score(self) -> Score {
  claim result.moves == @solution.size and result.pushes == push_count(@room, @start, @solution)

  Score { moves: @solution.size, pushes: @pushes().count(push => push is not none) }
}
