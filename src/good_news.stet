// The answers that a solution is the shortest, and that a trick holds. Each says that a kind of
// solution doesn't exist, and more walls can't make one.
part proofs/good_news

import ./bypass { trick_holds }
import ./draft { Edit }
import ./grid { Direction, Square }
import ./puzzle { Puzzle }
import ./recording { Recording, walked }
import ./room { Room }
import ./rules { Position, is_solved, moved, push_count, pushes_made, solves }
import ./search { cannot_be_beaten }
import ./spare { is_spare, spare_floor }
import ./trick { Sought }

// `spare` is the floor that was spare when the search ran. It leaves out the walls that stood then,
// since taking one off could open a way that was never tried.
pub data GoodNews { ruled_out: Sought, spare: Set<Square> }

pub spec fn has_none(sought: Sought, made: Puzzle) -> Bool {
  match sought {
    :shortcut => cannot_be_beaten(made, none)
    :bypass => trick_holds(made)
  }
}

// The news is true of the recording's puzzle, and would be whichever of the spare squares had
// walls.
pub spec fn GoodNews.is_true_of(self, made: Puzzle, walk: Recording) -> Bool {
  has_none(@ruled_out, made)
    and every square in @spare { not made.room.goals.has(square) }
    and every room: Room {
      if room.matches(made.room, @spare) { @stands_in(room, walk) }
    }
}

// The recording makes a puzzle in this room, the news is true of that, and `spare` has all the
// spare floor that's left.
pub spec fn GoodNews.stands_in(self, room: Room, walk: Recording) -> Bool {
  walked(room, walk.origin, walk.steps) is some(start)
    and not is_solved(room, start)
    and every square: Square { @spare.has(square) or not is_spare(square, room, walk) }
    and every made: Puzzle {
      if identical(made.room, room) and walk.leads_to(made) { has_none(@ruled_out, made) }
    }
}

pub fn GoodNews.of(ruled_out: Sought, made: Puzzle, walk: Recording) -> GoodNews {
  proved require walk.leads_to(made) and has_none(ruled_out, made)
  claim result.is_true_of(made, walk)

  spare = spare_floor(made.room, walk)
  proof good_news_outlasts_spare_walls(made, walk, spare)
  GoodNews { ruled_out, spare }
}

pub fn GoodNews.outlasts(self, change: Edit) -> Bool {
  change is :paint(square, :wall | :floor) and @spare.has(square)
}
