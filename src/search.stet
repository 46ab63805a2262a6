// The search for a solution that beats the author's.
//
// It's an A* search in which each edge is a walk and then a push. It runs once for fewer pushes,
// and if that finds nothing, again for fewer moves. It works in short slices, so that the screen
// can answer keys between them.
import ./distances
import ./grid { Direction }
import ./plan { Cell, Plan }
import ./puzzle { Puzzle, Score }

// Counted in cells that are visited or copied. A slice takes some tens of milliseconds.
const work_per_slice = 1_000_000

// Roughly what the tables hold for each layout, apart from its cells.
const bytes_per_layout = 200

pub data Limits { time: Duration, bytes: Size = 1 << 29 }

pub type Measure = pushes | moves

// A search that stops early says which measure it was still trying to beat.
pub type Outcome = shortcut(Puzzle) | shortest | out_of_time(Measure) | out_of_memory(Measure)

// The figure's cell, and then the crates' cells in order, since crates are all alike.
type Layout = List<u32>

// The best known way to a layout. `from` is the position in `visits` of the layout before it.
data Visit { score: Score, last_push: Push? = none }
data Push { from: u32, direction: Direction }

// A layout that's waiting to be expanded. It needs at least `pushes_left` more pushes.
data Lead { index: u32, pushes_left: u32, score: Score }

pub type Search {
  pub readonly puzzle: Puzzle,
  pub readonly limits: Limits,
  pub readonly measure: Measure = :pushes,
  to_beat: Score,
  floor: Plan,
  pushes_to_goal: List<Int?>,
  visits: Map<Layout, Visit> = Map(),
  leads: Heap<Lead> = Heap(),
  is_hurrying: Bool = false,
}

pub fn Search.new(puzzle: Puzzle, limits: Limits) -> Search {
  var search = Search {
    puzzle,
    limits,
    to_beat: puzzle.score(),
    floor: Plan(puzzle.room),
    pushes_to_goal: distances.pushes_to_goal(puzzle.room),
  }

  search.begin(:pushes)
  search
}

pub fn Search.layouts_seen(self) -> Size { @visits.size }

// Does one slice of the work, and returns none if there's more to do. `elapsed` is the time since
// the search began.
pub fn Search.advance(edit self, elapsed: Duration, work: Int = work_per_slice) -> Outcome? {
  claim (result is some(:out_of_time(_))) == (elapsed >= old @limits.time)
  claim if result is some(:out_of_time(measure) | :out_of_memory(measure)) { measure == @measure }
  claim if result is some(:shortest) { @measure is :moves and @leads.is_empty() }
  claim if result is some(:shortcut(found)) { is_same_room(found, old @puzzle) }

  if elapsed >= @limits.time { return :out_of_time(@measure) }
  if elapsed >= @limits.time / 2 or @bytes_used() >= @limits.bytes / 2 { @hurry() }

  var work_done = 0
  while work_done < work {
    if @bytes_used() > @limits.bytes { return :out_of_memory(@measure) }
    if @next_lead() is some(lead) {
      if lead.pushes_left == 0 { return :shortcut(@shortcut_to(lead.index)) }
      work_done += @expand(lead)
    } else if @measure is :pushes {
      @begin(:moves)
    } else {
      return :shortest
    }
  }

  none
}

spec fn is_same_room(found: Puzzle, original: Puzzle) -> Bool {
  identical(found.room, original.room) and found.start == original.start
}

// The other count only settles a tie.
fn Measure.rank(self, score: Score) -> (Int, Int) {
  match self {
    :pushes => (score.pushes, score.moves)
    :moves => (score.moves, score.pushes)
  }
}

data Order { measure: Measure, is_hurrying: Bool }

fn Order.is_before(self, a: Lead, b: Lead) -> Bool { @key(a) < @key(b) }

fn Order.key(self, lead: Lead) -> (Int, Int, Int) {
  (spent, other) = @measure.rank(lead.score)
  left = Int(lead.pushes_left)
  (spent + if @is_hurrying { 4 * left } else { left }, left, other)
}

fn Search.order(self) -> Order { Order { measure: @measure, is_hurrying: @is_hurrying } }

fn Search.next_lead(edit self) -> Lead? {
  order = @order()
  @leads.pop((a, b) => order.is_before(a, b))
}

// With half of a limit gone, any shortcut will do, so this favors the leads that are nearly solved.
fn Search.hurry(edit self) {
  // No lead is dropped, so a search that runs out of them has still tried everything.
  claim is_permutation(@leads.items(), (old @leads).items())
  claim identical(self, Search { ..old self, leads: @leads, is_hurrying: true })

  if @is_hurrying { return }
  @is_hurrying = true
  order = @order()
  @leads = Heap.of(replace(edit @leads, Heap()).into_list(), (a, b) => order.is_before(a, b))
}

fn Search.bytes_used(self) -> Int {
  @visits.size * (bytes_per_layout + 4 * @puzzle.start.crates.size)
}

fn Search.begin(edit self, measure: Measure) {
  @measure = measure
  @visits.clear()

  start = @puzzle.start
  crates = start.crates.map(crate => u32(@floor.cell(crate))).sorted()
  pushes_left = crates.sum(crate => @pushes_from(crate))
  layout = [u32(@floor.cell(start.figure))] + crates
  @offer(layout, Visit { score: Score { moves: 0, pushes: 0 } }, pushes_left)
}

fn Search.pushes_from(self, crate: Cell) -> Int {
  @pushes_to_goal[crate] else panic("no crate in a search is on a dead square")
}

// Adds a lead, unless it can't beat the author, or the layout has been reached as cheaply before.
fn Search.offer(edit self, layout: [u32], visit: Visit, pushes_left: Int) {
  rank = @measure.rank(visit.score)
  if rank.0 + pushes_left >= @measure.rank(@to_beat).0 { return }

  known_count = @visits.size
  index = @visits.position_or_insert(layout, visit)
  if index < known_count {
    edit known = @visits.value_at(index)
    if @measure.rank(known.score).0 <= rank.0 { return }
    known = visit
  }

  order = @order()
  lead = Lead { index: u32(index), pushes_left: u32(pushes_left), score: visit.score }
  @leads.push(lead, (a, b) => order.is_before(a, b))
}

// Offers every push that the figure can walk to, and returns how much work that was.
fn Search.expand(edit self, lead: Lead) -> Int {
  // A cheaper way to this layout has a lead of its own.
  if @visits.value_at(lead.index).score != lead.score { return 1 }

  layout = copy @visits.key_at(lead.index)
  @explore(layout)
  var work = @floor.reached.size + layout.size, after = Layout()
  for slot in 1..layout.size {
    crate = Int(layout[slot])
    for direction in Direction.all {
      walk = @floor.steps_to(@floor.next(crate, direction.opposite())) else continue
      target = @floor.next(crate, direction)
      pushes_from_target = @pushes_to_goal[target] else continue
      if layout[1..].has(u32(target)) { continue }

      after.clear()
      after.extend(layout)
      (after[0], after[slot]) = (u32(crate), u32(target))
      after[1..].sort()
      score = Score { moves: lead.score.moves + walk + 1, pushes: lead.score.pushes + 1 }
      visit = Visit { score, last_push: Push { from: lead.index, direction } }
      @offer(after, visit, Int(lead.pushes_left) - @pushes_from(crate) + pushes_from_target)
      work += layout.size
    }
  }

  work
}

fn Search.explore(edit self, layout: [u32]) {
  for crate in layout[1..] { @floor.block(crate) }
  @floor.explore(layout[0])
  for crate in layout[1..] { @floor.free(crate) }
}

// Follows the pushes back from a solved layout, and fills in the walks between them.
fn Search.shortcut_to(edit self, solved: Int) -> Puzzle {
  var moves = List<Direction>(), index = solved
  while @visits.value_at(index).last_push is some(push) {
    figure = @floor.next(@visits.key_at(index)[0], push.direction.opposite())
    index = push.from
    @explore(@visits.key_at(index))
    moves.push(push.direction)
    moves.append(@floor.route_to(figure).reversed())
  }

  found = Puzzle(@puzzle.room, @puzzle.start, moves.reversed()) catch _ {
    panic("the search made an illegal move")
  }

  if @measure.rank(found.score()).0 >= @measure.rank(@to_beat).0 { panic("it isn't a shortcut") }
  found
}
