// Why a search that runs out of leads has overlooked nothing.
//
// A layout can *win* if some play from it beats the rival. Each visited layout that can win either
// has a lead, or has been expanded into one that wins by a shorter play. Plays can't get shorter
// forever, so once there's no lead, there's no winner.
part of search

// A solution wins if it costs less than `bound`.
spec data Contest { room: Room, measure: Measure, bound: Cost }

data Play { position: Position, moves: List<Direction> }

spec fn Search.contest(self) -> Contest {
  Contest { room: @puzzle.room, measure: @measure, bound: @measure.of(@to_beat) }
}

// `spent` is what it cost to reach the play's position.
spec fn Contest.is_won_by(self, play: Play, spent: Cost) -> Bool {
  solves(@room, play.position, play.moves)
    and spent.plus(@measure.of_moves(@room, play.position, play.moves)) < @bound
}

// A play of at most `length` moves wins from the layout.
spec fn Contest.can_win(self, layout: [u32], spent: Cost, length: Int) -> Bool {
  opaque
  any play: Play {
    depicts(@room, layout, play.position) and play.moves.size <= length and @is_won_by(play, spent)
  }
}

spec fn Contest.has_winner(self, visits: Visits, length: Int) -> Bool {
  any index in 0..visits.size {
    @can_win(visits.key_at(index), @measure.of(visits.value_at(index).score), length)
  }
}

// A winning play, split at its first push: the steps before it, the position that it's made from,
// and what follows it.
data Opening { walk: Size, position: Position, rest: Play }

spec fn Contest.opens(
  self,
  opening: Opening,
  layout: [u32],
  spent: Cost,
  crate: Int,
  direction: Direction,
) -> Bool {
  can_push(@room, layout, crate, direction, opening.walk)
    and has_crates(@room, layout, opening.position)
    and Maze.of(@room).next(cell_of(@room, opening.position.figure), direction) == crate
    and moved(@room, opening.position, direction) == opening.rest.position
    and @is_won_by(opening.rest, spent.plus(@measure.of_push(opening.walk)))
}

// A play wins from the layout by this first push, and at most `length` moves after it.
spec fn Contest.can_win_after(
  self,
  layout: [u32],
  spent: Cost,
  crate: Int,
  direction: Direction,
  length: Int,
) -> Bool {
  opaque
  any opening: Opening {
    @opens(opening, layout, spent, crate, direction) and opening.rest.moves.size <= length
  }
}

// If this push can win, what it leads to has been visited, or something as good.
spec fn Contest.is_tried(
  self,
  visits: Visits,
  layout: [u32],
  spent: Cost,
  crate: Int,
  direction: Direction,
) -> Bool {
  every length: Size {
    if @can_win_after(layout, spent, crate, direction, length) { @has_winner(visits, length) }
  }
}

// If the layout can win, then one that has been visited wins by a shorter play.
spec fn Contest.is_expanded(self, visits: Visits, layout: [u32], spent: Cost) -> Bool {
  every length: Size {
    if @can_win(layout, spent, length) { length > 0 and @has_winner(visits, length - 1) }
  }
}

spec fn has_lead(leads: [Lead], index: Int, score: Score) -> Bool {
  any lead in leads { lead.index == index and lead.score == score }
}

// Following these leads would find any solution that beats the rival.
spec fn Search.is_covered_by(self, leads: [Lead]) -> Bool {
  (@open_measure() is :pushes or is_unbeaten(@puzzle, :pushes))
    and every moves: List<Direction> {
      if beats(moves, @rival(), @measure) { @contest().has_winner(@visits, moves.size) }
    }
    and every index in 0..@visits.size {
      score = @visits.value_at(index).score
      has_lead(leads, index, score)
        or @contest().is_expanded(@visits, @visits.key_at(index), @measure.of(score))
    }
}

pub spec fn Search.has_missed_nothing(self) -> Bool { @is_covered_by(@leads.items()) }

// No lead has gone since `earlier`, and every visit that's new or cheaper has one.
spec fn Search.follows(self, earlier: Search) -> Bool {
  improves(@measure, earlier.visits, @visits)
    and every lead in earlier.leads.items() { has_lead(@leads.items(), lead.index, lead.score) }
    and every index in 0..@visits.size {
      score = @visits.value_at(index).score
      has_lead(@leads.items(), index, score)
        or (index < earlier.visits.size and earlier.visits.value_at(index).score == score)
    }
}

proof fn every_crate_comes_home(room: Room, position: Position, moves: [Direction], index: Int) {
  require fits(room, position)
    and solves(room, position, moves)
    and 0 <= index < position.crates.size
  claim brings_home(room, position, moves, index)
  decreases moves.size

  if moves.first() is some(first) and moved(room, position, first) is some(after) {
    every_crate_comes_home(room, after, moves[1..], index)
  }
}

proof fn pushes_add_up(room: Room, position: Position, moves: [Direction]) {
  require fits(room, position)

  spec indexes = range_list(0, position.crates.size)
  claim indexes.sum(index => pushes_of(room, position, moves, index))
    == push_count(room, position, moves)

  decreases moves.size

  if moves.first() is some(first) and moved(room, position, first) is some(after) {
    pushes_add_up(room, after, moves[1..])
    if position.crates.find(after.figure) is some(pushed) {
      sum_differs_at(
        indexes,
        pushed,
        index => pushes_of(room, position, moves, index),
        index => pushes_of(room, after, moves[1..], index),
      )
    } else {
      sum_same(
        indexes,
        index => pushes_of(room, position, moves, index),
        index => pushes_of(room, after, moves[1..], index),
      )
    }
  }
}

proof fn estimate_is_never_high(room: Room, pushes: [Int?], layout: [u32], play: Play) {
  require is_lower_bound(room, pushes)
  require has_crates(room, layout, play.position) and solves(room, play.position, play.moves)
  claim estimate(pushes, layout) <= push_count(room, play.position, play.moves)

  spec cells = crate_cells(room, play.position)
  spec indexes = range_list(0, cells.size)
  prove every index, cell in cells {
    distance(pushes, cell) <= pushes_of(room, play.position, play.moves, index)
  } by {
    every_crate_comes_home(room, play.position, play.moves, index)
  }

  prove cells.sum(cell => distance(pushes, cell))
    <= indexes.sum(index => pushes_of(room, play.position, play.moves, index))
  pushes_add_up(room, play.position, play.moves)
}

// An offer is only turned down if it can't win, or if its layout has been reached as cheaply.
proof fn winner_is_kept(
  contest: Contest,
  pushes: [Int?],
  before: Visits,
  after: Visits,
  layout: [u32],
  spent: Cost,
  length: Int,
) {
  require is_lower_bound(contest.room, pushes) and improves(contest.measure, before, after)
  require contest.measure.at_best(spent, estimate(pushes, layout)) >= contest.bound
    or any index in 0..after.size {
      after.key_at(index) == layout and contest.measure.of(after.value_at(index).score) <= spent
    }

  claim if contest.has_winner(before, length) or contest.can_win(layout, spent, length) {
    contest.has_winner(after, length)
  }

  if contest.measure.at_best(spent, estimate(pushes, layout)) >= contest.bound {
    prove every play: Play {
      not (depicts(contest.room, layout, play.position) and contest.is_won_by(play, spent))
    } by {
      estimate_is_never_high(contest.room, pushes, layout, play)
    }
  }
}

// `expand` skips no push that can win.
proof fn winning_push_is_seen(
  contest: Contest,
  pushes: [Int?],
  steps: [Size?],
  layout: [u32],
  spent: Cost,
  crate: Int,
  direction: Direction,
) {
  spec room = contest.room
  spec behind = Maze.of(room).next(crate, direction.opposite())
  spec target = Maze.of(room).next(crate, direction)
  spec is_seen = is_reached(steps, behind)
    and 0 <= target < pushes.size
    and pushes[target] is not none
    and not crates_in(layout).has(target)

  require is_lower_bound(room, pushes)
    and is_complete(maze_of(room, layout), figure_in(layout), steps)

  claim is_seen or every length: Size {
    not contest.can_win_after(layout, spent, crate, direction, length)
  }

  prove every opening: Opening {
    if contest.opens(opening, layout, spent, crate, direction) { is_seen }
  } by {
    no_walk_is_shorter(maze_of(room, layout), figure_in(layout), steps, behind, opening.walk)
    spec square = opening.position.figure.next(direction)
    step_matches(room, layout, opening.position, opening.position.figure, direction)
    step_matches(room, layout, opening.position, square, direction)
    if opening.position.crates.find(square) is some(index) {
      every_crate_comes_home(room, opening.rest.position, opening.rest.moves, index)
      prove cell_of(room, opening.rest.position.crates[index]) == target
    }
  }
}

// A push that can win leaves a layout that can, if it's made after a shortest walk.
proof fn winning_push_leads_on(
  contest: Contest,
  steps: [Size?],
  layout: [u32],
  spent: Cost,
  direction: Direction,
  walk: Size,
  after: [u32],
) {
  spec room = contest.room
  spec crate = figure_in(after)
  spec behind = Maze.of(room).next(crate, direction.opposite())
  spec cost = spent.plus(contest.measure.of_push(walk))

  require is_complete(maze_of(room, layout), figure_in(layout), steps)
  require 0 <= behind < steps.size and steps[behind] == walk
  require is_push(Maze.of(room), layout, direction, after)

  claim every length: Size {
    if contest.can_win_after(layout, spent, crate, direction, length) {
      contest.can_win(after, cost, length)
    }
  }

  prove every opening: Opening {
    if contest.opens(opening, layout, spent, crate, direction) {
      depicts(room, after, opening.rest.position) and contest.is_won_by(opening.rest, cost)
    }
  } by {
    no_walk_is_shorter(maze_of(room, layout), figure_in(layout), steps, behind, opening.walk)
    push_matches(room, layout, opening.position, direction, after)
  }
}

// The figure has walked this far from where the layout has it, and the play then wins. It has a
// first push, which has been tried.
proof fn first_push_is_tried(
  contest: Contest,
  visits: Visits,
  layout: [u32],
  spent: Cost,
  walk: Size,
  play: Play,
  length: Size,
) {
  spec room = contest.room

  require every crate in crates_in(layout) {
    every way: Direction { contest.is_tried(visits, layout, spent, crate, way) }
  }

  require has_crates(room, layout, play.position) and not is_solved(room, play.position)
  require maze_of(room, layout)
    .has_walk(figure_in(layout), cell_of(room, play.position.figure), walk)
  require contest.is_won_by(play, spent.plus(contest.measure.cost(0, walk)))
    and walk + play.moves.size <= length

  claim length > 0 and contest.has_winner(visits, length - 1)

  decreases play.moves.size

  if play.moves.first() is some(first) and moved(room, play.position, first) is some(next) {
    spec rest = Play { position: next, moves: play.moves[1..] }
    spec cell = cell_of(room, next.figure)
    step_matches(room, layout, play.position, play.position.figure, first)
    prove maze_of(room, layout).next(cell, first.opposite()) == cell_of(room, play.position.figure)
    if play.position.crates.has(next.figure) {
      step_matches(room, layout, play.position, next.figure, first)
      prove contest.opens(
        Opening { walk, position: play.position, rest },
        layout,
        spent,
        cell,
        first,
      )
      prove contest.can_win_after(layout, spent, cell, first, length - 1)
    } else {
      walk_matches(room, layout, play.position, first)
      first_push_is_tried(contest, visits, layout, spent, walk + 1, rest, length)
    }
  }
}

proof fn trying_every_push_expands(
  contest: Contest,
  pushes: [Int?],
  visits: Visits,
  layout: [u32],
  spent: Cost,
) {
  require is_lower_bound(contest.room, pushes)
    and counts_from_goals(contest.room, pushes)
    and estimate(pushes, layout) > 0
  require every crate in crates_in(layout) {
    every way: Direction { contest.is_tried(visits, layout, spent, crate, way) }
  }

  claim contest.is_expanded(visits, layout, spent)

  prove every length: Size {
    every play: Play {
      if depicts(contest.room, layout, play.position)
          and play.moves.size <= length
          and contest.is_won_by(play, spent) {
        length > 0 and contest.has_winner(visits, length - 1)
      }
    }
  } by {
    only_solved_has_no_estimate(contest.room, pushes, layout, play.position)
    first_push_is_tried(contest, visits, layout, spent, 0, play, length)
  }
}

// Once every push from a lead has been tried, the other leads cover all that it did.
proof fn lead_is_used_up(before: Search, after: Search, lead: Lead) {
  require identical(before.puzzle, after.puzzle)
    and before.measure == after.measure
    and identical(before.fallback, after.fallback)
  require before.is_covered_by(before.leads.items() + [lead]) and after.follows(before)
  require is_hopeful(lead, before.pushes_to_goal, before.measure, before.visits, before.to_beat)
    and lead.pushes_left > 0

  spec contest = before.contest()
  spec layout = before.visits.key_at(lead.index)
  spec spent = before.measure.of(lead.score)

  require every slot in 1..layout.size {
    every way: Direction {
      contest.is_tried(after.visits, layout, spent, layout[slot], way)
    }
  }

  claim after.has_missed_nothing()

  prove identical(after.contest(), contest)
  trying_every_push_expands(contest, before.pushes_to_goal, after.visits, layout, spent)
  prove every length: Size {
    if contest.has_winner(before.visits, length) { contest.has_winner(after.visits, length) }
  }
}

proof fn no_winner_is_left(search: Search, length: Size) {
  require search.is_covered_by([])
  claim not search.contest().has_winner(search.visits, length)
  decreases length

  if length > 0 { no_winner_is_left(search, length - 1) }
}

proof fn nothing_wins(search: Search) {
  require search.is_covered_by([])
  claim is_unbeaten(search.rival(), search.measure)

  prove every moves: List<Direction> { not beats(moves, search.rival(), search.measure) } by {
    no_winner_is_left(search, moves.size)
  }
}
