// The search for a solution that beats the author's.
//
// It's an A* search in which each edge is a walk and then a push. It runs once for the fewest
// pushes, and again for the fewest moves with that many. The first pass is far quicker, so what it
// finds is kept in case the second takes too long. It works in short slices, so that the screen can
// answer keys between them.
//
// A search can ban one of the author's pushes. That rules out the author's solution, so any other
// beats it, however long.
part proofs/layouts, proofs/solutions, proofs/thoroughness

import ./distances { brings_home, counts_from_goals, is_lower_bound, pushes_of }
import ./grid { Direction, Square }
import ./maze { Maze, cell_of, cells_differ, neighbors_match }
import ./plan { Cell, Plan, is_complete, is_reached, no_walk_is_shorter }
import ./puzzle { Puzzle, Score, is_same_room }
import ./room { Room }
import ./rules { Position, Push, avoids, fits, is_solved, makes, moved, push_count, solves }

// Counted in cells that are visited or copied. A slice takes some tens of milliseconds.
pub const work_per_slice = 1_000_000

// Roughly what the tables hold for each layout, apart from its cells.
const bytes_per_layout = 200

pub data Limits { time: Duration, bytes: Size = 1 << 29 }

// From then on a search hurries, and settles for any solution that will do.
pub fn Limits.is_half_gone(self, elapsed: Duration, bytes_used: Int) -> Bool {
  elapsed >= @time / 2 or bytes_used >= @bytes / 2
}

// Pushes always count first. Under `:moves`, the moves settle a tie.
pub type Measure = pushes | moves

pub type Resource = time | memory

// A search, or a hunt, finds what it seeks, shows that there's no such thing, or reaches a limit.
pub type Outcome = found(Puzzle) | ruled_out | ran_out(Resource)

// The figure's cell, and then the crates' cells in order, since crates are all alike.
type Layout = List<u32>

// The best known way to a layout. `from` is the position in `visits` of the layout before it.
data Visit { score: Score, last_push: LastPush? = none }
data LastPush { from: u32, direction: Direction }

// A layout that's waiting to be expanded. It needs at least `pushes_left` more pushes.
data Lead { index: u32, pushes_left: u32, score: Score }

// What a search has to know of its room before it begins. That's slow to work out in a large room,
// so several searches can be given copies of one.
pub type Survey { plan: Plan, pushes_to_goal: List<Int?> }

pub spec fn Survey.is_of(self, room: Room) -> Bool {
  @plan.maze() == Maze.of(room)
    and is_lower_bound(room, @pushes_to_goal)
    and counts_from_goals(room, @pushes_to_goal)
}

pub fn Survey.new(room: Room) -> Survey {
  claim result.is_of(room)

  Survey { plan: Plan(room), pushes_to_goal: distances.pushes_to_goal(room) }
}

pub type Search {
  pub readonly puzzle: Puzzle,
  pub readonly limits: Limits,
  pub readonly banned: Push? = none,
  measure: Measure = :pushes,
  // What the first pass found. The second then has to beat that, and not just the author.
  pub readonly fallback: Puzzle? = none,
  to_beat: Score? = none,
  plan: Plan,
  pushes_to_goal: List<Int?>,
  visits: Map<Layout, Visit> = Map(),
  leads: Heap<Lead> = Heap(),
  pub readonly is_hurrying: Bool = false,
}
  claim if @banned is some(push) { makes(@puzzle.room, @puzzle.start, @puzzle.solution, push) }
  claim (@to_beat is none) == (@banned is not none and @fallback is none)
  claim if @to_beat is some(score) {
    score.moves == @rival().solution.size
      and score.pushes == push_count(@puzzle.room, @puzzle.start, @rival().solution)
  }
  claim if @fallback is some(found) { @measure is :moves and saves_pushes(found, @puzzle, @banned) }
  claim @plan.maze() == Maze.of(@puzzle.room)
  claim is_lower_bound(@puzzle.room, @pushes_to_goal)
    and counts_from_goals(@puzzle.room, @pushes_to_goal)
  // Every layout can really be reached, as cheaply as its visit says.
  claim every index in 0..@visits.size { is_layout(@puzzle.room, @visits.key_at(index)) }
  claim every index in 0..@visits.size {
    is_traced(@puzzle, @banned, @pushes_to_goal, @measure, @visits, index)
  }
  // Every lead could still beat the rival.
  claim every lead in @leads.items() {
    is_hopeful(lead, @pushes_to_goal, @measure, @visits, @to_beat)
  }
  claim is_heap_of_leads(@leads.items(), Order { measure: @measure, is_hurrying: @is_hurrying })

pub fn Search.new(puzzle: Puzzle, limits: Limits) -> Search {
  claim identical(result.puzzle, puzzle) and result.limits == limits and result.has_missed_nothing()
  claim not result.is_hurrying and result.banned is none

  Survey { plan, pushes_to_goal } = Survey(puzzle.room)
  var search = Search { puzzle, limits, to_beat: puzzle.score(), plan, pushes_to_goal }
  search.begin(:pushes, none)
  search
}

// Returns a search for a solution that never makes this push.
pub fn Search.without(banned: Push, puzzle: Puzzle, limits: Limits, survey: Survey) -> Search {
  proved require makes(puzzle.room, puzzle.start, puzzle.solution, banned)
    and survey.is_of(puzzle.room)
  claim identical(result.puzzle, puzzle) and result.banned == banned
  claim result.has_missed_nothing() and not result.is_hurrying

  Survey { plan, pushes_to_goal } = survey
  var search = Search { puzzle, limits, banned, plan, pushes_to_goal }
  search.begin(:pushes, none)
  search
}

pub fn Search.layouts_seen(self) -> Size { @visits.size }

// Returns a number of pushes that every solution needs, unless it makes the banned push.
pub fn Search.fewest_pushes(self) -> Int {
  proved require @has_missed_nothing()
  claim every moves: List<Direction> {
    if solves(@puzzle.room, @puzzle.start, moves)
        and avoids(@puzzle.room, @puzzle.start, moves, @banned) {
      result <= push_count(@puzzle.room, @puzzle.start, moves)
    }
  }

  if not @is_hurrying and @leads.peek() is some(lead) {
    proof first_lead_is_best(self, lead)
    lead.score.pushes + lead.pushes_left
  } else {
    0
  }
}

// Returns the first count on which the author's solution may still be beaten.
pub fn Search.open_measure(self) -> Measure {
  if @fallback is none { @measure } else { :pushes }
}

// Does one slice of the work, and returns none if there's more to do. `elapsed` is the time since
// the search began. Once it has given an outcome, it mustn't be called again.
pub fn Search.advance(edit self, elapsed: Duration, work: Int = work_per_slice) -> Outcome? {
  proved require @has_missed_nothing()
  claim if result is none { @has_missed_nothing() }
  claim (result is some(:ran_out(:time))) == (elapsed >= old @limits.time)
  claim if result is some(:ran_out(:memory)) { @bytes_used() > @limits.bytes }
  claim if result is some(:ran_out(_)) and @open_measure() is :moves {
    is_unbeaten(@puzzle, :pushes, @banned)
  }

  claim if result is some(:ruled_out) {
    (@measure is :moves or @banned is not none) and @leads.is_empty()
  }

  claim identical(@puzzle, old @puzzle) and @limits == old @limits and @banned == old @banned
  claim if result is some(outcome) { is_true_of_search(outcome, @puzzle, @banned) }

  // Until half of a limit is gone, what it finds is the best there is.
  claim if result is some(:found(found)) and not @is_hurrying {
    is_unbeaten(found, :moves, @banned)
  }

  claim if @is_hurrying and not old @is_hurrying {
    elapsed >= @limits.time / 2 or @bytes_used() >= @limits.bytes / 2
  }

  if elapsed >= @limits.time { return :ran_out(:time) }

  var work_done = 0
  while work_done < work {
    invariant @has_missed_nothing()
    invariant identical(@puzzle, old @puzzle) and @limits == old @limits and @banned == old @banned
    invariant if @is_hurrying and not old @is_hurrying {
      @limits.is_half_gone(elapsed, @bytes_used())
    }

    if @limits.is_half_gone(elapsed, @bytes_used()) { @hurry() }
    if @is_hurrying and @fallback is some(found) { return :found(found) }
    if @bytes_used() > @limits.bytes { return :ran_out(:memory) }
    if @step(edit work_done) is some(outcome) { return outcome }
  }

  none
}

// Like `advance`, but follows just one lead, and leaves the limits to its caller.
pub fn Search.step(edit self, edit work_done: Int) -> Outcome? {
  proved require @has_missed_nothing()
  claim if result is none { @has_missed_nothing() }
  claim result is none | some(:found(_) | :ruled_out)
  claim if result is some(:ruled_out) {
    (@measure is :moves or @banned is not none) and @leads.is_empty()
  }

  claim identical(@puzzle, old @puzzle) and @limits == old @limits and @banned == old @banned
  claim if result is some(outcome) { is_true_of_search(outcome, @puzzle, @banned) }
  claim if result is some(:found(found)) and not @is_hurrying {
    is_unbeaten(found, :moves, @banned)
  }

  claim if @is_hurrying { old @is_hurrying and @visits.size >= old @visits.size }

  proof if @leads.is_empty() { nothing_wins(self) }
  match @next_lead() {
    some(lead) if lead.pushes_left > 0 => work_done += @expand(lead)
    some(lead) => {
      proof if not @is_hurrying { first_lead_is_best(self, lead) }
      found = @puzzle_solved_by(lead)
      if @measure is :moves or @is_hurrying { return :found(found) }
      @begin(:moves, found)
    }
    none if @measure is :pushes and @banned is none => @begin(:moves, none)
    none => return if @fallback is some(found) { :found(found) } else { :ruled_out }
  }

  none
}

// The solution that this pass has to beat.
spec fn Search.rival(self) -> Puzzle { @fallback else @puzzle }

spec fn saves_pushes(found: Puzzle, original: Puzzle, banned: Push?) -> Bool {
  is_same_room(found, original) and beats(found.solution, original, :pushes, banned)
}

// The moves solve the puzzle in fewer pushes than its own solution, or under `:moves`, in as many
// pushes and fewer moves. A solution that makes a banned push beats none, and loses to any other.
pub spec fn beats(moves: [Direction], puzzle: Puzzle, measure: Measure, banned: Push?) -> Bool {
  pushes = push_count(puzzle.room, puzzle.start, moves)
  to_beat = push_count(puzzle.room, puzzle.start, puzzle.solution)
  solves(puzzle.room, puzzle.start, moves)
    and avoids(puzzle.room, puzzle.start, moves, banned)
    and (not avoids(puzzle.room, puzzle.start, puzzle.solution, banned)
      or pushes < to_beat
      or (measure is :moves and pushes == to_beat and moves.size < puzzle.solution.size))
}

pub spec fn is_unbeaten(puzzle: Puzzle, measure: Measure, banned: Push?) -> Bool {
  every moves: List<Direction> { not beats(moves, puzzle, measure, banned) }
}

// The solution beats the puzzle's own, and it saves a push if any does.
pub spec fn improves_on(found: Puzzle, puzzle: Puzzle, banned: Push?) -> Bool {
  is_same_room(found, puzzle)
    and (beats(found.solution, puzzle, :pushes, banned)
      or (beats(found.solution, puzzle, :moves, banned) and is_unbeaten(puzzle, :pushes, banned)))
}

pub spec fn cannot_be_beaten(puzzle: Puzzle, banned: Push?) -> Bool {
  is_unbeaten(puzzle, :pushes, banned) and is_unbeaten(puzzle, :moves, banned)
}

spec fn is_true_of_search(outcome: Outcome, puzzle: Puzzle, banned: Push?) -> Bool {
  match outcome {
    :found(found) => improves_on(found, puzzle, banned)
    :ruled_out => cannot_be_beaten(puzzle, banned)
    :ran_out(_) => true
  }
}

// A score beats those that rank above it.
fn Measure.rank(self, score: Score) -> (Int, Int) {
  (score.pushes, if self is :moves { score.moves } else { 0 })
}

// Returns the score after this many more pushes, with no walking between them.
fn after_pushes(score: Score, pushes: Int) -> Score {
  Score { moves: score.moves + pushes, pushes: score.pushes + pushes }
}

data Order { measure: Measure, is_hurrying: Bool }

fn Order.is_before(self, a: Lead, b: Lead) -> Bool { @key(a) < @key(b) }

// Leads are taken by the rank that they can hope for, and then the nearest to being solved. The
// numbers are wide so that any two leads can be compared.
fn Order.key(self, lead: Lead) -> (i128, i128, u32, Int) {
  left = i128(lead.pushes_left) * if @is_hurrying { 4 } else { 1 }
  moves = if @measure is :moves { left + lead.score.moves } else { 0 }
  (left + lead.score.pushes, moves, lead.pushes_left, lead.score.moves)
}

spec fn is_heap_of_leads(leads: [Lead], order: Order) -> Bool {
  is_heap(leads, (a, b) => order.is_before(a, b))
}

fn Search.order(self) -> Order { Order { measure: @measure, is_hurrying: @is_hurrying } }

fn Search.next_lead(edit self) -> Lead? {
  proved require @has_missed_nothing()
  claim if result is some(lead) {
    @is_covered_by(@leads.items() + [lead]) and @comes_first(lead)
  } else {
    identical(self, old self) and @leads.is_empty()
  }

  order = @order()
  @leads.pop((a, b) => order.is_before(a, b))
}

// With half of a limit gone, any solution that beats the rival will do. So this favors the leads
// that are nearly solved.
pub fn Search.hurry(edit self) {
  // No lead is dropped, so a search that runs out of them has still tried everything.
  claim is_permutation(@leads.items(), (old @leads).items())
  claim identical(self, Search { ..old self, leads: @leads, is_hurrying: true })
  claim if (old self).has_missed_nothing() { @has_missed_nothing() }

  if @is_hurrying { return }
  order = Order { measure: @measure, is_hurrying: true }
  @is_hurrying = true
  @leads = Heap.of(replace(edit @leads, Heap()).into_list(), (a, b) => order.is_before(a, b))
}

pub fn Search.bytes_used(self) -> Int {
  @visits.size * (bytes_per_layout + 4 * @puzzle.start.crates.size)
}

fn Search.begin(edit self, measure: Measure, take fallback: Puzzle?) {
  proved require match fallback {
    some(found) => measure is :moves and saves_pushes(found, @puzzle, @banned)
    none => measure is :pushes or is_unbeaten(@puzzle, :pushes, @banned)
  }

  claim @has_missed_nothing() and not @is_hurrying

  @measure = measure
  @to_beat = if @banned is none { (fallback else @puzzle).score() } else { fallback?.score() }
  @fallback = fallback
  @is_hurrying = false
  @visits.clear()
  @leads.clear()

  start = @puzzle.start
  cells = start.crates.map(crate => u32(@plan.cell(crate)))
  spec unsorted = cells
  crates = cells.sorted()
  pushes_left = crates.sum(crate => @pushes_from(crate))
  layout = [u32(@plan.cell(start.figure))] + crates
  proof start_is_depicted(@puzzle, unsorted, layout)

  // The sum above is the first layout's estimate. Without this step, the proof takes a long search.
  prove pushes_left == estimate(@pushes_to_goal, layout)
  prove every moves: List<Direction> {
    if beats(moves, @rival(), measure, @banned) {
      @contest().can_win(layout, Cost {}, @par_of(moves))
    }
  }

  @offer(layout, Visit { score: Score { moves: 0, pushes: 0 } }, pushes_left)
}

fn Search.pushes_from(self, crate: Cell) -> Int {
  @pushes_to_goal[crate] else panic("no crate in a search is on a dead square")
}

fn Search.bans(self, crate: Cell, direction: Direction) -> Bool {
  claim result == is_banned(@puzzle.room, @banned, crate, direction)

  @banned is some(push) and push.direction == direction and @plan.cell(push.from) == crate
}

// Adds a lead, unless it can't beat the rival, or the layout has been reached as cheaply before.
fn Search.offer(edit self, layout: [u32], visit: Visit, pushes_left: Int) {
  proved require is_layout(@puzzle.room, layout)
    and pushes_left == estimate(@pushes_to_goal, layout)
  proved require is_way(@puzzle, @banned, @pushes_to_goal, @measure, @visits, layout, visit)
  claim @keeps_leads_of(old self)
  claim every par: Par {
    if @contest().has_winner(old @visits, par)
        or @contest().can_win(layout, @measure.of(visit.score), par) {
      @contest().has_winner(@visits, par)
    }
  } by {
    winner_is_kept(
      @contest(),
      @pushes_to_goal,
      old @visits,
      @visits,
      layout,
      @measure.of(visit.score),
      par,
    )
  }

  hope = @measure.rank(after_pushes(visit.score, pushes_left))
  if @to_beat is some(score) and hope >= @measure.rank(score) { return }

  known_count = @visits.size
  index = @visits.position_or_insert(layout, visit)
  if index < known_count {
    edit known = @visits.value_at(index)
    if @measure.rank(known.score) <= @measure.rank(visit.score) { return }
    known = visit
  }

  prove improves(@measure, old @visits, @visits)
  prove every other in 0..@visits.size {
    is_traced(@puzzle, @banned, @pushes_to_goal, @measure, @visits, other)
  }

  order = @order()
  lead = Lead { index: u32(index), pushes_left: u32(pushes_left), score: visit.score }
  @leads.push(lead, (a, b) => order.is_before(a, b))
}

// Offers every push that the figure can walk to, and returns how much work that was.
fn Search.expand(edit self, lead: Lead) -> Int {
  proved require is_hopeful(lead, @pushes_to_goal, @measure, @visits, @to_beat)
    and lead.pushes_left > 0
  proved require @is_covered_by(@leads.items() + [lead])
  claim @has_missed_nothing() and @visits.size >= old @visits.size

  // A cheaper way to this layout has a lead of its own.
  if @visits.value_at(lead.index).score != lead.score { return 1 }

  layout = copy @visits.key_at(lead.index)
  @explore(layout)
  var work = @plan.reached.size + layout.size, after = Layout()
  spec contest = @contest()
  spec spent = @measure.of(lead.score)
  for slot in 1..layout.size {
    invariant @keeps_leads_of(old self)
    invariant every done in 1..slot {
      every way: Direction { contest.is_tried(@visits, layout, spent, layout[done], way) }
    }

    crate = Int(layout[slot])
    for tried, direction in Direction.all {
      invariant @keeps_leads_of(old self)
      invariant every done in 1..slot {
        every way: Direction { contest.is_tried(@visits, layout, spent, layout[done], way) }
      }

      invariant every way: Direction {
        if Int(way) < tried { contest.is_tried(@visits, layout, spent, crate, way) }
      }

      proof winning_push_is_seen(
        contest, @pushes_to_goal, @plan.steps, layout, spent, crate, direction,
      )
      walk = @plan.steps_to(@plan.next(crate, direction.opposite())) else continue
      target = @plan.next(crate, direction)
      pushes_from_target = @pushes_to_goal[target] else continue
      if layout[1..].has(u32(target)) or @bans(crate, direction) { continue }

      after.clear()
      after.extend(layout)
      (after[0], after[slot]) = (u32(crate), u32(target))
      spec unsorted = after
      after[1..].sort()
      proof sorting_keeps_the_push(Maze.of(@puzzle.room), layout, slot, direction, unsorted, after)
      prove can_push(@puzzle.room, layout, crate, direction, walk)
      proof push_leads_on(@puzzle.room, @measure, layout, direction, walk, after)
      proof winning_push_leads_on(contest, @plan.steps, layout, spent, direction, walk, after)
      proof estimate_after_push(Maze.of(@puzzle.room), @pushes_to_goal, layout, direction, after)

      score = Score { moves: lead.score.moves + walk + 1, pushes: lead.score.pushes + 1 }
      visit = Visit { score, last_push: LastPush { from: lead.index, direction } }
      @offer(after, visit, Int(lead.pushes_left) - @pushes_from(crate) + pushes_from_target)
      work += layout.size
    }
  }

  proof lead_is_used_up(old self, self, lead)
  work
}

fn Search.explore(edit self, layout: [u32]) {
  proved require is_layout(@puzzle.room, layout)
  claim @plan.explored == maze_of(@puzzle.room, layout) and @plan.start == figure_in(layout)
  claim is_complete(@plan.explored, @plan.start, @plan.steps)

  spec empty = Maze.of(@puzzle.room)
  spec crates = crates_in(layout)
  proof crates_are_on_open_cells(@puzzle.room, layout)
  for index, crate in layout[1..] {
    invariant @plan.maze() == empty.with_crates(crates[..index])

    @plan.block(crate)
  }

  @plan.explore(layout[0])
  for index, crate in layout[1..] {
    invariant @plan.maze().stride == empty.stride
      and @plan.maze().is_free.size == empty.is_free.size
    invariant every cell, is_free in @plan.maze().is_free {
      is_free == empty.is_free[cell] or crates[index..].has(cell)
    }

    @plan.free(crate)
  }
}

fn Search.puzzle_solved_by(edit self, lead: Lead) -> Puzzle {
  proved require is_hopeful(lead, @pushes_to_goal, @measure, @visits, @to_beat)
    and lead.pushes_left == 0

  moves = @moves_to(lead)
  Puzzle(@puzzle.room, @puzzle.start, moves) catch _ {
    panic("`moves_to` is proved to give a solution")
  }
}

// Follows the pushes back from a solved layout, and fills in the walks between them.
fn Search.moves_to(edit self, lead: Lead) -> List<Direction> {
  proved require is_hopeful(lead, @pushes_to_goal, @measure, @visits, @to_beat)
    and lead.pushes_left == 0
  claim beats(result, @rival(), @measure, @banned)
    and @par_of(result).cost <= @measure.of(lead.score)

  var moves = List<Direction>(), index = Int(lead.index)
  spec room = @puzzle.room
  spec var spent = Cost {}
  while @visits.value_at(index).last_push is some(push) {
    // The moves so far solve the room from this layout, and leave enough to reach it.
    invariant finishes(room, @measure, @banned, @visits.key_at(index), moves.reversed(), spent)
    invariant @measure.of(@visits.value_at(index).score).plus(spent) <= @measure.of(lead.score)

    prove is_traced(@puzzle, @banned, @pushes_to_goal, @measure, @visits, index)
    spec after = @visits.key_at(index)
    spec rest = moves.reversed()
    spec allowed = @measure.of(@visits.value_at(index).score)
      .minus(@measure.of(@visits.value_at(push.from).score))

    figure = @plan.next(@visits.key_at(index)[0], push.direction.opposite())
    index = push.from
    @explore(@visits.key_at(index))
    route = @plan.route_to(figure)
    moves.push(push.direction)
    moves.append(route.reversed())

    proof route_is_short_enough(
      room,
      @measure,
      @visits.key_at(index),
      push.direction,
      after,
      allowed,
      @plan.steps,
      route.size,
    )
    proof earlier_push_finishes(
      room,
      @pushes_to_goal,
      @measure,
      @banned,
      @visits.key_at(index),
      route,
      push.direction,
      after,
      rest,
      spent,
    )
    spec spent = spent.plus(@measure.of_push(route.size))
  }

  moves.reversed()
}
