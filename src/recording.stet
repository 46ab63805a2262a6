// The author's walk backward from the solved room, and the puzzle that it leaves behind.
part proofs/recording

import ./grid { Direction, Square }
import ./puzzle { Puzzle }
import ./room { Room }
import ./rules { Position, fits, is_solved, moved, pushes_made, solves }

// A step that pulls brings along the crate that's behind the figure. The author can mark it as part
// of the trick.
pub data Step { direction: Direction, pulls: Bool, is_marked: Bool = false }
  where pulls or not is_marked

// `origin` is where the figure stands in the solved room.
pub data Recording { origin: Square, steps: List<Step> = [] }

pub spec fn Recording.unmarked(self) -> [Step] {
  @steps.map(step => Step { ..step, is_marked: false })
}

pub type Obstacle = wall(Square) | crate(Square) | nothing_to_pull(Square)

// Steps are numbered from 1, and step 0 is standing at the origin.
pub data Break { step: Size, obstacle: Obstacle }

// A replay takes the steps that come before any break. `position` is where those end, and
// `last_solved` is the latest of them that leaves the room solved.
pub data Replay { position: Position, last_solved: Size, broken: Break? = none }

pub fn Obstacle.square(self) -> Square {
  claim self == :wall(result) or self == :crate(result) or self == :nothing_to_pull(result)

  match self {
    :wall(square) | :crate(square) | :nothing_to_pull(square) => square
  }
}

pub fn obstacle_at(room: Room, position: Position, square: Square) -> Obstacle? {
  if not room.is_open(square) { return :wall(square) }
  if position.crates.has(square) { return :crate(square) }
  none
}

// The figure needs an empty square ahead, and a pull needs a crate behind.
spec fn can_take(room: Room, position: Position, step: Step) -> Bool {
  room.is_open(position.figure)
    and room.is_open(position.figure.next(step.direction))
    and not position.crates.has(position.figure.next(step.direction))
    and (not step.pulls or position.crates.has(position.figure.next(step.direction.opposite())))
}

// The obstacle is really there, on the square that the step enters or pulls from.
spec fn stops(room: Room, position: Position, step: Step, obstacle: Obstacle) -> Bool {
  if not room.is_open(position.figure) { return false }
  ahead = position.figure.next(step.direction)
  behind = position.figure.next(step.direction.opposite())
  match obstacle {
    :wall(square) => square == ahead and room.tile(square) is :wall
    :crate(square) => square == ahead and position.crates.has(square)
    :nothing_to_pull(square) => square == behind and step.pulls and not position.crates.has(square)
  }
}

pub fn obstacle_to(room: Room, position: Position, step: Step) -> Obstacle? {
  require room.is_open(position.figure)
  claim (result is none) == can_take(room, position, step)
  claim if result is some(obstacle) { stops(room, position, step, obstacle) }

  behind = position.figure.next(step.direction.opposite())
  if step.pulls and not position.crates.has(behind) { return :nothing_to_pull(behind) }
  obstacle_at(room, position, position.figure.next(step.direction))
}

fn solved_position(room: Room, origin: Square) -> Position {
  claim is_solved(room, result)
  claim fits(room, result) == (room.tile(origin) is :floor)

  Position { figure: origin, crates: room.goals.keys() }
}

spec fn after_step(position: Position, step: Step) -> Position {
  behind = position.figure.next(step.direction.opposite())
  Position {
    figure: position.figure.next(step.direction),
    crates: position.crates.map(crate => if step.pulls and crate == behind {
      position.figure
    } else {
      crate
    }),
  }
}

fn stepped(room: Room, position: Position, step: Step) -> Position {
  proved require fits(room, position) and can_take(room, position, step)
  claim result == after_step(position, step)
  claim fits(room, result)

  // A player can undo any step of the author's, with one legal move.
  claim moved(room, result, step.direction.opposite()) == position

  var crates = copy position.crates
  if step.pulls and crates.find(position.figure.next(step.direction.opposite())) is some(pulled) {
    crates[pulled] = position.figure
  }

  Position { figure: position.figure.next(step.direction), crates }
}

// The position after these steps, or none if any of them can't be taken.
pub spec fn walked(room: Room, origin: Square, steps: [Step]) -> Position? {
  last = steps.last()
    else return if room.tile(origin) is :floor { solved_position(room, origin) } else { none }
  before = try walked(room, origin, steps[..steps.size - 1])
  if can_take(room, before, last) { after_step(before, last) } else { none }
}

// The latest of these steps that leaves the room solved, as step 0 does.
pub spec fn last_solved_step(room: Room, origin: Square, steps: [Step]) -> Int {
  claim 0 <= result <= steps.size

  if steps.is_empty() { return 0 }
  if walked(room, origin, steps) is some(end) and is_solved(room, end) { return steps.size }
  last_solved_step(room, origin, steps[..steps.size - 1])
}

pub fn replay(room: Room, origin: Square, steps: [Step]) -> Replay {
  claim walked(room, origin, steps)
    == if result.broken is none { some(result.position) } else { none }
  claim result.last_solved == last_solved_step(room, origin, steps)

  // The step that's named can't be taken, and every step before it can.
  claim if result.broken is some(broken) {
    broken.step <= steps.size
      and walked(room, origin, steps[..broken.step]) is none
      and every count in 0..broken.step { walked(room, origin, steps[..count]) is not none }
  }

  // The position is the one just before that step, and the obstacle is what stops it.
  claim if result.broken is some(broken) and 0 < broken.step <= steps.size {
    walked(room, origin, steps[..broken.step - 1]) == result.position
      and stops(room, result.position, steps[broken.step - 1], broken.obstacle)
  }

  claim if result.broken is some(broken) and broken.step == 0 {
    result.position == solved_position(room, origin)
      and broken.obstacle == if room.tile(origin) is :wall { :wall(origin) } else { :crate(origin) }
  }

  var position = solved_position(room, origin), last_solved: Size = 0
  if obstacle_at(room, position, origin) is some(obstacle) {
    proof stays_broken(room, origin, steps, 0)
    return Replay { position, last_solved, broken: Break { step: 0, obstacle } }
  }

  for index, step in steps {
    invariant walked(room, origin, steps[..index]) == position and fits(room, position)
    invariant every count in 0..index { walked(room, origin, steps[..count]) is not none }
    invariant last_solved == last_solved_step(room, origin, steps[..index])

    if obstacle_to(room, position, step) is some(obstacle) {
      proof stays_broken(room, origin, steps, index + 1)
      return Replay { position, last_solved, broken: Break { step: index + 1, obstacle } }
    }

    // `is_solved` is slow with many crates. Only a pull onto a goal can solve an unsolved room.
    may_be_solved = if step.pulls { room.goals.has(position.figure) } else { last_solved == index }
    position = stepped(room, position, step)
    if may_be_solved and is_solved(room, position) { last_solved = index + 1 }
  }

  Replay { position, last_solved }
}

// A recording of this many steps has a solution if it's whole, and doesn't end in the solved room.
pub fn Replay.has_solution(self, step_count: Size) -> Bool {
  @broken is none and @last_solved < step_count
}

// Returns the walk whose reverse is the puzzle's solution.
pub fn Recording.of(made: Puzzle) -> Recording {
  var figure = made.start.figure, steps = List<Step>()
  for index, push in made.pushes() {
    figure = figure.next(made.solution[index])
    steps.push(Step { direction: made.solution[index].opposite(), pulls: push is not none })
  }

  for mark in made.trick { steps[mark.move - 1].is_marked = true }

  Recording { origin: figure, steps: steps.reversed() }
}

// The moves undo the latest steps, one for one.
spec fn retraces(moves: [Direction], steps: [Step]) -> Bool {
  moves.size <= steps.size and every index, direction in moves {
    direction == steps[steps.size - 1 - index].direction.opposite()
  }
}

// The puzzle starts where the recording ends, and its solution and trick are the recording's.
pub spec fn Recording.leads_to(self, made: Puzzle) -> Bool {
  walked(made.room, @origin, @steps) == made.start
    and retraces(made.solution, @steps)
    and every move in 1..=made.solution.size {
      made.marked_moves().has(move) == @steps[@steps.size - move].is_marked
    }
}

// Returns the puzzle that starts where the recording ends. A game is over as soon as it's solved,
// so the solution leaves out any steps from before the room was last solved, and their marks.
pub fn Recording.puzzle(self, room: Room) -> Puzzle? {
  claim never panics

  // Every unbroken recording that leaves a crate off its goal makes a puzzle.
  claim if walked(room, @origin, @steps) is some(start) and not is_solved(room, start) {
    result is some(made) and made.start == start and identical(made.room, room)
  } else {
    result is none
  }

  claim if result is some(made) {
    @leads_to(made) and made.solution.size == @steps.size - last_solved_step(room, @origin, @steps)
  }

  end = replay(room, @origin, @steps)
  if not end.has_solution(@steps.size) { return none }

  solution = @steps[end.last_solved..].reversed().map(step => step.direction.opposite())
  proof retracing_solves(room, @origin, @steps, solution)
  marked = @marked_moves(solution.size)
  made = Puzzle(room, end.position, solution) catch _ {
    panic("retracing the steps solves the room")
  }

  made.with_trick(marked) catch _ {
    // A panic here would lose the draft, so this shows that it's never reached.
    prove false
    panic("only pulls are marked, and a push undoes each")
  }
}

// Returns the numbers of the moves that undo marked steps, in a solution of this length.
fn Recording.marked_moves(self, length: Size) -> List<Int> {
  require length <= @steps.size
  claim every move: Int {
    result.has(move) == (1 <= move <= length and @steps[@steps.size - move].is_marked)
  }

  claim every index in 1..result.size { result[index - 1] < result[index] }

  var marked = List<Int>()
  for move in 1..=length {
    if @steps[@steps.size - move].is_marked { marked.push(move) }
  }

  marked
}
