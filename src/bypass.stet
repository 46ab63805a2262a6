// The hunt for a solution that never makes some marked push.
//
// Each marked push has a search of its own, which bans it. They follow a lead each in turn, so one
// that's slow to settle can't hold up the others, and they share the limits.
import ./puzzle { Puzzle, Score }
import ./rules { Push }
import ./search { Limits, Search, work_per_slice }

// Roughly what a search holds for each square of the room and each move of the solution, before it
// has visited anything.
const bytes_per_item = 60

// Why there's no bypass to show.
pub type Reason = holds | out_of_time | out_of_memory

pub type Finding = bypass(Puzzle) | nothing(Reason)

data Best { puzzle: Puzzle, score: Score }

pub type Hunt {
  // The searches are copied from this one, which never runs.
  pub readonly model: Search,
  // The pushes whose searches haven't begun, and the searches that are waiting for their turns.
  unstarted: List<Push>,
  searches: Deque<Search> = Deque(),
  best: Best? = none,
  bytes_used: Int = 0,
  is_hurrying: Bool = false,
}

pub fn Hunt.new(puzzle: Puzzle, limits: Limits) -> Hunt {
  Hunt {
    model: Search(puzzle, limits),
    unstarted: Set.of(puzzle.trick.map(mark => mark.push)).keys(),
  }
}

pub fn Hunt.layouts_seen(self) -> Int { @searches.map(search => search.layouts_seen()).sum() }

// Does one slice of the work, and returns none if there's more to do. `elapsed` is the time since
// the hunt began.
pub fn Hunt.advance(edit self, elapsed: Duration, work: Int = work_per_slice) -> Finding? {
  limits = @model.limits
  if elapsed >= limits.time {
    @is_hurrying = true
    return @best_or(:out_of_time)
  }

  var work_done = 0
  while work_done < work {
    if elapsed >= limits.time / 2 or @bytes_used >= limits.bytes / 2 { @is_hurrying = true }
    if @is_hurrying and @best is some(best) { return :bypass(best.puzzle) }
    if @bytes_used > limits.bytes { return :nothing(:out_of_memory) }

    if not @unstarted.is_empty() {
      work_done += @start_search()
    } else if not @searches.is_empty() {
      @take_turn(edit work_done)
    } else {
      return @best_or(:holds)
    }
  }

  none
}

fn Hunt.best_or(self, reason: Reason) -> Finding {
  if @best is some(best) { :bypass(best.puzzle) } else { :nothing(reason) }
}

// Returns how much work that was.
fn Hunt.start_search(edit self) -> Int {
  search = @model.without(@unstarted.pop() else panic("a push is waiting"))
  @bytes_used += bytes_held_by(search)
  @searches.push_back(search)
  items_in(@model.puzzle)
}

fn Hunt.take_turn(edit self, edit work_done: Int) {
  var search = @searches.pop_front() else panic("a search is waiting")
  @bytes_used -= bytes_held_by(search)
  if @best is some(best) and search.fewest_pushes() > best.score.pushes { return }
  if @is_hurrying { search.hurry() }

  had_fallback = search.fallback is not none
  if search.step(edit work_done) is some(outcome) {
    if outcome is :shortcut(found) { @consider(found) }
    return
  }

  if not had_fallback and search.fallback is some(found) { @consider(found) }
  @bytes_used += bytes_held_by(search)
  @searches.push_back(search)
}

fn Hunt.consider(edit self, found: Puzzle) {
  score = found.score()
  if @best is some(best) and (best.score.pushes, best.score.moves) <= (score.pushes, score.moves) {
    return
  }

  @best = Best { puzzle: found, score }
}

fn items_in(puzzle: Puzzle) -> Int {
  puzzle.room.width * puzzle.room.height + puzzle.solution.size
}

fn bytes_held_by(search: Search) -> Int {
  search.bytes_used() + bytes_per_item * items_in(search.puzzle)
}
