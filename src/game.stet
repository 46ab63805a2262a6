// A puzzle that's being played, by a person or from its solution.
import ./distances
import ./grid { Direction, Square }
import ./puzzle { Puzzle, Score }
import ./rules { Position, is_solved, moved }

data Turn { position: Position, pushes: Int }

pub type Game {
  pub readonly title: Text,
  pub readonly puzzle: Puzzle,
  pub readonly dead: Set<Square>,
  now: Turn,
  past: List<Turn> = [],
}
  claim distances.are_dead(@puzzle.room, @dead)

pub fn Game.new(title: Str, puzzle: Puzzle) -> Game {
  Game {
    title,
    puzzle,
    dead: distances.dead_squares(puzzle.room),
    now: Turn { position: puzzle.start, pushes: 0 },
  }
}

pub fn Game.position(self) -> read Position { @now.position }

pub fn Game.score(self) -> Score { Score { moves: @past.size, pushes: @now.pushes } }

pub fn Game.is_won(self) -> Bool { is_solved(@puzzle.room, @now.position) }

// Returns a crate that can never reach a goal.
pub fn Game.stranded_crate(self) -> Square? {
  @now.position.crates.first_where(crate => @dead.has(crate))
}

// Does nothing if the move isn't legal, or the game is won.
pub fn Game.move(edit self, direction: Direction) {
  if @is_won() { return }
  position = moved(@puzzle.room, @now.position, direction) else return
  pushes = if position.crates == @now.position.crates { @now.pushes } else { @now.pushes + 1 }
  @past.push(replace(edit @now, Turn { position, pushes }))
}

pub fn Game.undo(edit self) {
  if @past.pop() is some(turn) { @now = turn }
}

pub fn Game.restart(edit self) {
  @past.truncate(1)
  @undo()
}

// A game that only ever follows its puzzle's solution.
pub type Demo { pub readonly game: Game, pub is_paused: Bool = false }

pub fn Demo.new(title: Str, puzzle: Puzzle) -> Demo { Demo { game: Game(title, puzzle) } }

pub fn Demo.forward(edit self) {
  if @game.puzzle.solution.get(@game.past.size) is some(direction) { @game.move(direction) }
}

pub fn Demo.back(edit self) { @game.undo() }
