// Why a search that runs out of leads has overlooked nothing, and why its first solution is best.
//
// A layout can *win* if some play from it beats the rival. Each visited layout that can win either
// has a lead, or has been expanded into one that wins as cheaply by a play of fewer moves. Plays
// can't get shorter forever, so for every winner there's a lead that can do as well.
part of search

// A solution wins if it costs less than `bound`, and doesn't make the banned push.
spec data Contest { room: Room, measure: Measure, banned: Push?, bound: Cost? }

data Play { position: Position, moves: List<Direction> }

spec fn Search.contest(self) -> Contest {
  Contest {
    room: @puzzle.room,
    measure: @measure,
    banned: @banned,
    bound: @measure.bound(@to_beat),
  }
}

// The most moves that a play may have, and the most that the solution which it ends may cost.
spec data Par { length: Int, cost: Cost }

spec fn Par.shorter(self) -> Par { Par { ..self, length: @length - 1 } }

spec fn Search.par_of(self, moves: [Direction]) -> Par {
  Par { length: moves.size, cost: @measure.of_moves(@puzzle.room, @puzzle.start, moves) }
}

// `spent` is what it cost to reach the play's position.
spec fn Contest.is_won_by(self, play: Play, spent: Cost, par: Par) -> Bool {
  cost = spent.plus(@measure.of_moves(@room, play.position, play.moves))
  solves(@room, play.position, play.moves)
    and avoids(@room, play.position, play.moves, @banned)
    and cost.is_under(@bound)
    and cost <= par.cost
    and play.moves.size <= par.length
}

spec fn Contest.can_win(self, layout: [u32], spent: Cost, par: Par) -> Bool {
  opaque
  any play: Play {
    depicts(@room, layout, play.position) and @is_won_by(play, spent, par)
  }
}

spec fn Contest.has_winner(self, visits: Visits, par: Par) -> Bool {
  any index in 0..visits.size {
    @can_win(visits.key_at(index), @measure.of(visits.value_at(index).score), par)
  }
}

// A winning play, split at its first push: the steps before it, the position that it's made from,
// and what follows it.
spec data Opening { walk: Int, position: Position, rest: Play }

spec fn Contest.opens(
  self,
  opening: Opening,
  layout: [u32],
  spent: Cost,
  crate: Int,
  direction: Direction,
  par: Par,
) -> Bool {
  can_push(@room, layout, crate, direction, opening.walk)
    and not is_banned(@room, @banned, crate, direction)
    and has_crates(@room, layout, opening.position)
    and Maze.of(@room).next(cell_of(@room, opening.position.figure), direction) == crate
    and moved(@room, opening.position, direction) == opening.rest.position
    and @is_won_by(opening.rest, spent.plus(@measure.of_push(opening.walk)), par)
}

// A play wins from the layout by this first push, and what follows that is within par.
spec fn Contest.can_win_after(
  self,
  layout: [u32],
  spent: Cost,
  crate: Int,
  direction: Direction,
  par: Par,
) -> Bool {
  opaque
  any opening: Opening { @opens(opening, layout, spent, crate, direction, par) }
}

// If this push can win, what it leads to has been visited, or something as good.
spec fn Contest.is_tried(
  self,
  visits: Visits,
  layout: [u32],
  spent: Cost,
  crate: Int,
  direction: Direction,
) -> Bool {
  every par: Par {
    if @can_win_after(layout, spent, crate, direction, par) { @has_winner(visits, par) }
  }
}

// If the layout can win, then one that has been visited wins by a shorter play.
spec fn Contest.is_expanded(self, visits: Visits, layout: [u32], spent: Cost) -> Bool {
  every par: Par {
    if @can_win(layout, spent, par) { par.length > 0 and @has_winner(visits, par.shorter()) }
  }
}

spec fn has_lead(leads: [Lead], index: Int, score: Score) -> Bool {
  any lead in leads { lead.index == index and lead.score == score }
}

// Following these leads would find any solution that beats the rival.
spec fn Search.is_covered_by(self, leads: [Lead]) -> Bool {
  (@open_measure() is :pushes or is_unbeaten(@puzzle, :pushes, @banned))
    and every moves: List<Direction> {
      if beats(moves, @rival(), @measure, @banned) {
        @contest().has_winner(@visits, @par_of(moves))
      }
    }
    and every index in 0..@visits.size {
      score = @visits.value_at(index).score
      has_lead(leads, index, score)
        or @contest().is_expanded(@visits, @visits.key_at(index), @measure.of(score))
    }
}

pub spec fn Search.has_missed_nothing(self) -> Bool { @is_covered_by(@leads.items()) }

// No lead has gone since `earlier`, and every visit that's new or cheaper has one.
spec fn Search.keeps_leads_of(self, earlier: Search) -> Bool {
  improves(@measure, earlier.visits, @visits)
    and every lead in earlier.leads.items() { has_lead(@leads.items(), lead.index, lead.score) }
    and every index in 0..@visits.size {
      score = @visits.value_at(index).score
      has_lead(@leads.items(), index, score)
        or (index < earlier.visits.size and earlier.visits.value_at(index).score == score)
    }
}

proof fn every_crate_comes_home(room: Room, position: Position, moves: [Direction], index: Int) {
  require fits(room, position)
    and solves(room, position, moves)
    and 0 <= index < position.crates.size
  claim brings_home(room, position, moves, index)
  decreases moves.size

  if moves.first() is some(first) and moved(room, position, first) is some(after) {
    every_crate_comes_home(room, after, moves[1..], index)
  }
}

proof fn pushes_add_up(room: Room, position: Position, moves: [Direction]) {
  require fits(room, position)

  spec indexes = range_list(0, position.crates.size)
  claim indexes.sum(index => pushes_of(room, position, moves, index))
    == push_count(room, position, moves)

  decreases moves.size

  if moves.first() is some(first) and moved(room, position, first) is some(after) {
    pushes_add_up(room, after, moves[1..])
    if position.crates.find(after.figure) is some(pushed) {
      sum_differs_at(
        indexes,
        pushed,
        index => pushes_of(room, position, moves, index),
        index => pushes_of(room, after, moves[1..], index),
      )
    } else {
      sum_same(
        indexes,
        index => pushes_of(room, position, moves, index),
        index => pushes_of(room, after, moves[1..], index),
      )
    }
  }
}

proof fn estimate_is_never_high(room: Room, pushes: [Int?], layout: [u32], play: Play) {
  require is_lower_bound(room, pushes)
  require has_crates(room, layout, play.position) and solves(room, play.position, play.moves)
  claim estimate(pushes, layout) <= push_count(room, play.position, play.moves)

  spec cells = crate_cells(room, play.position)
  spec indexes = range_list(0, cells.size)
  prove every index, cell in cells {
    distance(pushes, cell) <= pushes_of(room, play.position, play.moves, index)
  } by {
    every_crate_comes_home(room, play.position, play.moves, index)
  }

  prove cells.sum(cell => distance(pushes, cell))
    <= indexes.sum(index => pushes_of(room, play.position, play.moves, index))
  pushes_add_up(room, play.position, play.moves)
}

proof fn winner_costs_its_estimate(
  contest: Contest,
  pushes: [Int?],
  layout: [u32],
  spent: Cost,
  par: Par,
) {
  spec least = contest.measure.at_best(spent, estimate(pushes, layout))

  require is_lower_bound(contest.room, pushes)

  claim if contest.can_win(layout, spent, par) {
    least.is_under(contest.bound) and least <= par.cost
  }

  prove every play: Play {
    if depicts(contest.room, layout, play.position) and contest.is_won_by(play, spent, par) {
      least.is_under(contest.bound) and least <= par.cost
    }
  } by {
    estimate_is_never_high(contest.room, pushes, layout, play)
  }
}

// An offer is only turned down if it can't win, or if its layout has been reached as cheaply.
proof fn winner_is_kept(
  contest: Contest,
  pushes: [Int?],
  before: Visits,
  after: Visits,
  layout: [u32],
  spent: Cost,
  par: Par,
) {
  require is_lower_bound(contest.room, pushes) and improves(contest.measure, before, after)
  require not contest.measure.at_best(spent, estimate(pushes, layout)).is_under(contest.bound)
    or any index in 0..after.size {
      after.key_at(index) == layout and contest.measure.of(after.value_at(index).score) <= spent
    }

  claim if contest.has_winner(before, par) or contest.can_win(layout, spent, par) {
    contest.has_winner(after, par)
  }

  winner_costs_its_estimate(contest, pushes, layout, spent, par)
}

// `expand` skips no push that can win.
proof fn winning_push_is_seen(
  contest: Contest,
  pushes: [Int?],
  steps: [Size?],
  layout: [u32],
  spent: Cost,
  crate: Int,
  direction: Direction,
) {
  spec room = contest.room
  spec behind = Maze.of(room).next(crate, direction.opposite())
  spec target = Maze.of(room).next(crate, direction)
  spec is_seen = is_reached(steps, behind)
    and 0 <= target < pushes.size
    and pushes[target] is not none
    and not crates_in(layout).has(target)
    and not is_banned(room, contest.banned, crate, direction)

  require is_lower_bound(room, pushes)
    and is_complete(maze_of(room, layout), figure_in(layout), steps)

  claim is_seen or every par: Par {
    not contest.can_win_after(layout, spent, crate, direction, par)
  }

  prove every opening: Opening {
    if any par: Par { contest.opens(opening, layout, spent, crate, direction, par) } { is_seen }
  } by {
    no_walk_is_shorter(maze_of(room, layout), figure_in(layout), steps, behind, opening.walk)
    spec square = opening.position.figure.next(direction)
    step_matches(room, layout, opening.position, opening.position.figure, direction)
    step_matches(room, layout, opening.position, square, direction)
    if opening.position.crates.find(square) is some(index) {
      every_crate_comes_home(room, opening.rest.position, opening.rest.moves, index)
      prove cell_of(room, opening.rest.position.crates[index]) == target
    }
  }
}

// A push that can win leaves a layout that can, if it's made after a shortest walk.
proof fn winning_push_leads_on(
  contest: Contest,
  steps: [Size?],
  layout: [u32],
  spent: Cost,
  direction: Direction,
  walk: Size,
  after: [u32],
) {
  spec room = contest.room
  spec crate = figure_in(after)
  spec behind = Maze.of(room).next(crate, direction.opposite())
  spec cost = spent.plus(contest.measure.of_push(walk))

  require is_complete(maze_of(room, layout), figure_in(layout), steps)
  require 0 <= behind < steps.size and steps[behind] == walk
  require is_push(Maze.of(room), layout, direction, after)

  claim every par: Par {
    if contest.can_win_after(layout, spent, crate, direction, par) {
      contest.can_win(after, cost, par)
    }
  }

  prove every opening: Opening {
    every par: Par {
      if contest.opens(opening, layout, spent, crate, direction, par) {
        depicts(room, after, opening.rest.position) and contest.is_won_by(opening.rest, cost, par)
      }
    }
  } by {
    no_walk_is_shorter(maze_of(room, layout), figure_in(layout), steps, behind, opening.walk)
    push_matches(room, layout, opening.position, direction, after)
  }
}

// The figure has walked this far from where the layout has it, and the play then wins. It has a
// first push, which has been tried.
proof fn first_push_is_tried(
  contest: Contest,
  visits: Visits,
  layout: [u32],
  spent: Cost,
  walk: Int,
  play: Play,
  par: Par,
) {
  spec room = contest.room

  require if contest.banned is some(push) { contest.room.is_open(push.from) }
  require every crate in crates_in(layout) {
    every way: Direction { contest.is_tried(visits, layout, spent, crate, way) }
  }

  require has_crates(room, layout, play.position) and not is_solved(room, play.position)
  require maze_of(room, layout)
    .has_walk(figure_in(layout), cell_of(room, play.position.figure), walk)
  require contest.is_won_by(play, spent.plus(contest.measure.cost(0, walk)), par)

  claim par.length > 0 and contest.has_winner(visits, par.shorter())

  decreases play.moves.size

  if play.moves.first() is some(first) and moved(room, play.position, first) is some(next) {
    spec rest = Play { position: next, moves: play.moves[1..] }
    spec cell = cell_of(room, next.figure)
    step_matches(room, layout, play.position, play.position.figure, first)
    prove maze_of(room, layout).next(cell, first.opposite()) == cell_of(room, play.position.figure)
    if play.position.crates.has(next.figure) {
      step_matches(room, layout, play.position, next.figure, first)
      prove contest.opens(
        Opening { walk, position: play.position, rest },
        layout,
        spent,
        cell,
        first,
        par.shorter(),
      )
      prove contest.can_win_after(layout, spent, cell, first, par.shorter())
    } else {
      walk_matches(room, layout, play.position, first)
      first_push_is_tried(contest, visits, layout, spent, walk + 1, rest, par)
    }
  }
}

proof fn trying_every_push_expands(
  contest: Contest,
  pushes: [Int?],
  visits: Visits,
  layout: [u32],
  spent: Cost,
) {
  require is_lower_bound(contest.room, pushes)
    and counts_from_goals(contest.room, pushes)
    and estimate(pushes, layout) > 0
  require if contest.banned is some(push) { contest.room.is_open(push.from) }
  require every crate in crates_in(layout) {
    every way: Direction { contest.is_tried(visits, layout, spent, crate, way) }
  }

  claim contest.is_expanded(visits, layout, spent)

  prove every par: Par {
    every play: Play {
      if depicts(contest.room, layout, play.position) and contest.is_won_by(play, spent, par) {
        par.length > 0 and contest.has_winner(visits, par.shorter())
      }
    }
  } by {
    only_solved_has_no_estimate(contest.room, pushes, layout, play.position)
    first_push_is_tried(contest, visits, layout, spent, 0, play, par)
  }
}

// Once every push from a lead has been tried, the other leads cover all that it did.
proof fn lead_is_used_up(before: Search, after: Search, lead: Lead) {
  require identical(before.puzzle, after.puzzle)
    and before.measure == after.measure
    and before.banned == after.banned
    and identical(before.fallback, after.fallback)
  require before.is_covered_by(before.leads.items() + [lead]) and after.keeps_leads_of(before)
  require is_hopeful(lead, before.pushes_to_goal, before.measure, before.visits, before.to_beat)
    and lead.pushes_left > 0

  spec contest = before.contest()
  spec layout = before.visits.key_at(lead.index)
  spec spent = before.measure.of(lead.score)

  require every slot in 1..layout.size {
    every way: Direction {
      contest.is_tried(after.visits, layout, spent, layout[slot], way)
    }
  }

  claim after.has_missed_nothing()

  prove identical(after.contest(), contest)
  trying_every_push_expands(contest, before.pushes_to_goal, after.visits, layout, spent)
  prove every par: Par {
    if contest.has_winner(before.visits, par) { contest.has_winner(after.visits, par) }
  }
}

// The least that a solution through this lead can cost.
spec fn Search.hope_of(self, lead: Lead) -> Cost {
  @measure.at_best(@measure.of(lead.score), lead.pushes_left)
}

// No winner does better than every lead can hope to.
proof fn no_winner_is_left(search: Search, leads: [Lead], par: Par) {
  require search.is_covered_by(leads)
  require every lead in leads {
    is_hopeful(lead, search.pushes_to_goal, search.measure, search.visits, search.to_beat)
      and par.cost < search.hope_of(lead)
  }

  claim not search.contest().has_winner(search.visits, par)
  decreases par.length

  if par.length > 0 { no_winner_is_left(search, leads, par.shorter()) }
  prove every lead in leads {
    not search.contest()
      .can_win(search.visits.key_at(lead.index), search.measure.of(lead.score), par)
  } by {
    winner_costs_its_estimate(
      search.contest(),
      search.pushes_to_goal,
      search.visits.key_at(lead.index),
      search.measure.of(lead.score),
      par,
    )
  }
}

proof fn nothing_wins(search: Search) {
  require search.is_covered_by([])
  claim is_unbeaten(search.rival(), search.measure, search.banned)

  prove every moves: List<Direction> {
    not beats(moves, search.rival(), search.measure, search.banned)
  } by {
    no_winner_is_left(search, [], search.par_of(moves))
  }
}

spec fn Search.comes_first(self, lead: Lead) -> Bool {
  @is_hurrying or every other in @leads.items() { @hope_of(lead) <= @hope_of(other) }
}

proof fn first_lead_is_best(search: Search, lead: Lead) {
  spec leads = search.leads.items() + [lead]

  require search.is_covered_by(leads) and search.comes_first(lead) and not search.is_hurrying
  require is_hopeful(lead, search.pushes_to_goal, search.measure, search.visits, search.to_beat)

  claim every moves: List<Direction> {
    if beats(moves, search.rival(), search.measure, search.banned) {
      search.hope_of(lead) <= search.par_of(moves).cost
    }
  } by {
    if search.par_of(moves).cost < search.hope_of(lead) {
      no_winner_is_left(search, leads, search.par_of(moves))
    }
  }
}
