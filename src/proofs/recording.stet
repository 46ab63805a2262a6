// Why a break is final, and why retracing a recording solves its room.
part of recording

// No later step mends a broken recording, or solves its room.
proof fn stays_broken(room: Room, origin: Square, steps: [Step], count: Int) {
  require 0 <= count <= steps.size and walked(room, origin, steps[..count]) is none
  claim walked(room, origin, steps) is none
  claim last_solved_step(room, origin, steps)
    == last_solved_step(room, origin, steps[..max(count - 1, 0)])

  if count < steps.size { stays_broken(room, origin, steps[..steps.size - 1], count) }
}

// Each move that undoes a pull is a push.
spec fn pushes_undo_pulls(room: Room, start: Position, moves: [Direction], steps: [Step]) -> Bool {
  pushes = pushes_made(room, start, moves)
  pushes.size == moves.size
    and moves.size <= steps.size
    and every index, push in pushes { push is not none or not steps[steps.size - 1 - index].pulls }
}

// The moves go back to the latest step that leaves the room solved.
proof fn retracing_solves(room: Room, origin: Square, steps: [Step], moves: [Direction]) {
  require retraces(moves, steps)
    and moves.size == steps.size - last_solved_step(room, origin, steps)
  claim if walked(room, origin, steps) is some(end) {
    solves(room, end, moves) and pushes_undo_pulls(room, end, moves, steps)
  }

  decreases steps.size

  walk_fits(room, origin, steps)
  if moves.size > 0 and walked(room, origin, steps[..steps.size - 1]) is some(before) {
    walk_fits(room, origin, steps[..steps.size - 1])
    step_is_undone(room, before, steps[steps.size - 1])
    retracing_solves(room, origin, steps[..steps.size - 1], moves[1..])
  }
}

proof fn walk_fits(room: Room, origin: Square, steps: [Step]) {
  claim if walked(room, origin, steps) is some(end) { fits(room, end) }
  decreases steps.size

  if steps.size > 0 and walked(room, origin, steps[..steps.size - 1]) is some(before) {
    walk_fits(room, origin, steps[..steps.size - 1])
  }
}

proof fn step_is_undone(room: Room, position: Position, step: Step) {
  require fits(room, position)
  claim if can_take(room, position, step) {
    fits(room, after_step(position, step))
      and moved(room, after_step(position, step), step.direction.opposite()) == position
  }
}
