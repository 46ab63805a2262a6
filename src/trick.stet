// What another solution does with the author's trick.
part proofs/dots

import ./bypass { is_bypass }
import ./grid { Direction, Square }
import ./puzzle { Mark, Puzzle, Score, is_same_room }
import ./recording { Recording, walked }
import ./room { Room }
import ./rules { Position, makes, moved, push_count, solves }
import ./search { improves_on }
import ./spare { is_trail, spare_floor, trail }

// The two kinds of solution that the author can search for.
pub type Sought = shortcut | bypass

pub type Fate = no_trick | kept | skipped(step: Int)

// The moves make this marked push of the author's, at least once.
pub spec fn keeps(moves: [Direction], made: Puzzle, mark: Mark) -> Bool {
  makes(made.room, made.start, moves, mark.push)
}

// `made` is the puzzle of a recording with this many steps. The last of those is the first move.
pub spec fn Fate.is_true_of(self, moves: [Direction], made: Puzzle, step_count: Int) -> Bool {
  match self {
    :no_trick => made.trick.is_empty()
    :kept => not made.trick.is_empty() and every mark in made.trick { keeps(moves, made, mark) }
    :skipped(step) => any mark in made.trick {
      step_count + 1 - mark.move == step and not keeps(moves, made, mark)
    }
      and every mark in made.trick {
        step_count + 1 - mark.move >= step or keeps(moves, made, mark)
      }
  }
}

// If `other` skips any marked steps, this names the lowest.
pub fn fate(other: Puzzle, made: Puzzle, step_count: Size) -> Fate {
  claim if is_same_room(other, made) { result.is_true_of(other.solution, made, step_count) }

  if made.trick.is_empty() { return :no_trick }
  pushes = other.pushes()
  skipped = made.trick.last_where(mark => not pushes.has(mark.push)) else return :kept
  :skipped(step_count + 1 - skipped.move)
}

// Returns `other`, with each of the author's marks on the last move that makes the same push. That
// becomes the lowest step.
pub fn carry_over(take other: Puzzle, made: Puzzle) -> Puzzle {
  pushes = other.pushes()
  indexes = made.trick.filter_map(mark => pushes.find_last_where(push => push == mark.push))
  moves = Set.of(indexes).keys().sorted().map(index => index + 1)
  other.with_trick(moves) catch _ { panic("the moves are pushes, in rising order") }
}

// A solution that's shorter than the author's, whose score is `yours`.
pub data Shortcut { puzzle: Puzzle, yours: Score, fate: Fate }

// `made` is the recording's puzzle.
pub spec fn Shortcut.is_true_of(self, made: Puzzle, walk: Recording) -> Bool {
  improves_on(@puzzle, made, none)
    and @yours.moves == made.solution.size
    and @yours.pushes == push_count(made.room, made.start, made.solution)
    and @fate.is_true_of(@puzzle.solution, made, walk.steps.size)
}

pub fn Shortcut.of(take found: Puzzle, made: Puzzle, walk: Recording) -> Shortcut {
  proved require improves_on(found, made, none)
  claim result.is_true_of(made, walk)

  Shortcut { yours: made.score(), fate: fate(found, made, walk.steps.size), puzzle: found }
}

// A solution that never makes the push of this marked step. `dots` are the squares that it uses,
// and that the recording never touches.
pub data Bypass { puzzle: Puzzle, skipped_step: Int, dots: Set<Square> }

// `made` is the recording's puzzle.
pub spec fn Bypass.is_true_of(self, made: Puzzle, walk: Recording) -> Bool {
  is_same_room(@puzzle, made)
    and Fate.skipped(@skipped_step).is_true_of(@puzzle.solution, made, walk.steps.size)
    and every dot in @dots { is_safe_to_wall(dot, @puzzle, walk) }
}

// A wall on the square stops the solution, and the recording still ends where it did.
spec fn is_safe_to_wall(dot: Square, found: Puzzle, walk: Recording) -> Bool {
  not found.room.goals.has(dot) and every walled: Room {
    if walled.adds_wall_to(found.room, dot) {
      not solves(walled, found.start, found.solution)
        and walked(walled, walk.origin, walk.steps) == walked(found.room, walk.origin, walk.steps)
    }
  }
}

pub fn Bypass.of(take found: Puzzle, made: Puzzle, walk: Recording) -> Bypass {
  proved require is_same_room(found, made) and is_bypass(found.solution, made)
  claim result.is_true_of(made, walk)

  :skipped(skipped_step) = fate(found, made, walk.steps.size) else panic("a bypass skips a mark")
  dots = dots_of(found, walk)
  Bypass { puzzle: found, skipped_step, dots }
}

// A solution uses only the goals and the figure's trail, just as a recording does.
fn dots_of(found: Puzzle, walk: Recording) -> Set<Square> {
  claim every dot in result { is_safe_to_wall(dot, found, walk) }

  used = trail(found.start.figure, found.solution)
  dots = Set.of(used).intersection(spare_floor(found.room, walk))
  prove every dot in dots {
    every walled: Room {
      if walled.adds_wall_to(found.room, dot) {
        not solves(walled, found.start, found.solution)
          and walked(walled, walk.origin, walk.steps) == walked(found.room, walk.origin, walk.steps)
      }
    }
  } by {
    trail_is_open(walled, found.start, found.solution, used)
  }

  dots
}
