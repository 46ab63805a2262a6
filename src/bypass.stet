// The hunt for a solution that never makes some marked push.
//
// Each marked push has a search of its own, which bans it. They follow a lead each in turn, so one
// that's slow to settle can't hold up the others, and they share the limits.
import ./grid { Direction }
import ./puzzle { Puzzle, Score, is_same_room }
import ./rules { Push, makes, push_count, solves }
import ./search { Limits, Outcome, Search, Survey, beats, work_per_slice }

// Roughly what a search holds for each square of the room and each move of the solution, before it
// has visited anything.
const bytes_per_item = 60

// The moves solve the puzzle, and never make the push.
spec fn skips(moves: [Direction], puzzle: Puzzle, push: Push) -> Bool {
  solves(puzzle.room, puzzle.start, moves) and not makes(puzzle.room, puzzle.start, moves, push)
}

pub spec fn is_bypass(moves: [Direction], puzzle: Puzzle) -> Bool {
  any mark in puzzle.trick { skips(moves, puzzle, mark.push) }
}

pub spec fn trick_holds(puzzle: Puzzle) -> Bool {
  every moves: List<Direction> { not is_bypass(moves, puzzle) }
}

spec fn is_true_of_hunt(outcome: Outcome, puzzle: Puzzle) -> Bool {
  match outcome {
    :found(found) => is_same_room(found, puzzle) and is_bypass(found.solution, puzzle)
    :ruled_out => trick_holds(puzzle)
    :ran_out(_) => true
  }
}

type Best { puzzle: Puzzle, score: Score }
  claim @score.moves == @puzzle.solution.size
    and @score.pushes == push_count(@puzzle.room, @puzzle.start, @puzzle.solution)

pub type Hunt {
  pub readonly puzzle: Puzzle,
  pub readonly limits: Limits,
  survey: Survey,
  // The pushes whose searches haven't begun, and the searches that are waiting for their turns.
  unstarted: List<Push>,
  searches: Deque<Search> = Deque(),
  best: Best? = none,
  bytes_used: Int = 0,
  is_hurrying: Bool = false,
}
  claim @survey.is_of(@puzzle.room)
  claim every push in @unstarted { is_marked(@puzzle, push) }
  claim every search in @searches.items() { is_sound(search, @puzzle, @is_hurrying) }
  claim if @best is some(best) {
    is_same_room(best.puzzle, @puzzle) and is_bypass(best.puzzle.solution, @puzzle)
  }
  // No mark is overlooked.
  claim every mark in @puzzle.trick {
    @unstarted.has(mark.push)
      or any search in @searches.items() { search.banned == mark.push }
      or is_settled(mark.push, @puzzle, @best, @is_hurrying)
  }

spec fn is_marked(puzzle: Puzzle, push: Push) -> Bool {
  any mark in puzzle.trick { mark.push == push }
}

spec fn is_sound(search: Search, puzzle: Puzzle, is_hurrying: Bool) -> Bool {
  identical(search.puzzle, puzzle)
    and search.banned is some(push)
    and is_marked(puzzle, push)
    and search.has_missed_nothing()
    and (is_hurrying or not search.is_hurrying)
}

// If any solution skips the push, a bypass has been found. It's as short, unless that was in a
// hurry.
spec fn is_settled(push: Push, puzzle: Puzzle, best: Best?, is_hurrying: Bool) -> Bool {
  every moves: List<Direction> {
    if skips(moves, puzzle, push) {
      best is some(found) and (is_hurrying or not beats(moves, found.puzzle, :moves, none))
    }
  }
}

pub fn Hunt.new(puzzle: Puzzle, limits: Limits) -> Hunt {
  claim identical(result.puzzle, puzzle) and result.limits == limits
  claim not result.is_hurrying

  Hunt {
    puzzle,
    limits,
    survey: Survey(puzzle.room),
    unstarted: Set.of(puzzle.trick.map(mark => mark.push)).keys(),
  }
}

pub fn Hunt.layouts_seen(self) -> Int { @searches.map(search => search.layouts_seen()).sum() }

// Does one slice of the work, and returns none if there's more to do. `elapsed` is the time since
// the hunt began.
pub fn Hunt.advance(edit self, elapsed: Duration, work: Int = work_per_slice) -> Outcome? {
  claim identical(@puzzle, old @puzzle) and @limits == old @limits
  claim if result is some(outcome) { is_true_of_hunt(outcome, @puzzle) }

  // A hunt whose time is up says so, unless it has already found a bypass. No other says so.
  claim if elapsed >= @limits.time {
    if old @best is none { result is some(:ran_out(:time)) } else { result is some(:found(_)) }
  } else {
    result is not some(:ran_out(:time))
  }

  claim if result is some(:ran_out(:memory)) { @bytes_used > @limits.bytes }
  claim if result is some(:ruled_out | :ran_out(_)) { @best is none }

  // Until half of a limit is gone, a bypass is the best there is.
  claim if result is some(:found(found)) and not @is_hurrying {
    every moves: List<Direction> {
      not (is_bypass(moves, @puzzle) and beats(moves, found, :moves, none))
    }
  }

  if elapsed >= @limits.time {
    @is_hurrying = true
    return @best_or(:ran_out(:time))
  }

  var work_done = 0
  while work_done < work {
    if @limits.is_half_gone(elapsed, @bytes_used) { @is_hurrying = true }
    if @is_hurrying and @best is some(best) { return :found(best.puzzle) }
    if @bytes_used > @limits.bytes { return :ran_out(:memory) }

    if not @unstarted.is_empty() {
      work_done += @start_search()
    } else if not @searches.is_empty() {
      @take_turn(edit work_done)
    } else {
      return @best_or(:ruled_out)
    }
  }

  none
}

fn Hunt.best_or(self, take otherwise: Outcome) -> Outcome {
  if @best is some(best) { :found(best.puzzle) } else { otherwise }
}

// Returns how much work that was.
fn Hunt.start_search(edit self) -> Int {
  banned = @unstarted.pop() else panic("a push is waiting")
  search = Search.without(banned, @puzzle, @limits, @survey)
  @bytes_used += bytes_held_by(search)
  @searches.push_back(search)
  items_in(@puzzle)
}

fn Hunt.take_turn(edit self, edit work_done: Int) {
  var search = @searches.pop_front() else panic("a search is waiting")
  @bytes_used -= bytes_held_by(search)
  if @best is some(best) and search.fewest_pushes() > best.score.pushes { return }
  if @is_hurrying { search.hurry() }

  had_fallback = search.fallback is not none
  if search.step(edit work_done) is some(outcome) {
    if outcome is :found(found) { keep_shorter(edit @best, found) }
    return
  }

  if not had_fallback and search.fallback is some(found) { keep_shorter(edit @best, found) }
  @bytes_used += bytes_held_by(search)
  @searches.push_back(search)
}

fn keep_shorter(edit best: Best?, found: Puzzle) {
  score = found.score()
  if best is some(kept) and (kept.score.pushes, kept.score.moves) <= (score.pushes, score.moves) {
    return
  }

  best = Best { puzzle: found, score }
}

fn items_in(puzzle: Puzzle) -> Int {
  puzzle.room.width * puzzle.room.height + puzzle.solution.size
}

fn bytes_held_by(search: Search) -> Int {
  search.bytes_used() + bytes_per_item * items_in(search.puzzle)
}
