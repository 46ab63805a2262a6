import random
import ./notation
import ./sketches { mark_at_random, random_recording, random_room, rows_of }

// In `letters`, a capital is a pull.
fn record(sketch: Str, letters: Str) -> (Room, Recording) {
  (room, position) = notation.read_rows(rows_of(sketch))
  directions = notation.read_moves(letters)
  steps =
    List.filled_by(letters.size, i => Step { direction: directions[i], pulls: letters[i] < 'a' })
  (room, Recording { origin: position.figure, steps })
}

fn break_in(sketch: Str, letters: Str) -> Break? {
  (room, walk) = record(sketch, letters)
  replay(room, walk.origin, walk.steps).broken
}

fn column(x: Int) -> Square { Square { x, y: 0 } }

test "the solution is the recording in reverse" {
  (room, walk) = record(".@   ", "RRr")
  made = walk.puzzle(room) else panic("no puzzle")
  expect notation.write_rows(made.room, made.start) == rows_of(". $ @")
  expect notation.write_solution(made) == "lLL"
}

test "the solution ends when the room is first solved" {
  (room, walk) = record(".  @ ", "llR")
  expect walk.puzzle(room).map(notation.write_solution) == "L"

  // This takes the crate around a square and back to its goal, before one more pull.
  (hall, tour) = record("    | .@ |    |    ", "RdlDluLurUrdR")
  expect tour.puzzle(hall).map(notation.write_solution) == "L"
}

test "marks on the steps that a solution leaves out don't count" {
  var (hall, tour) = record("    | .@ |    |    ", "RdlDluLurUrdR")
  for index in [0, 9] { tour.steps[index].is_marked = true }
  expect tour.puzzle(hall)?.marked_moves() == []
  tour.steps[12].is_marked = true
  expect tour.puzzle(hall)?.marked_moves() == [1]
}

test "a mark stands for the push that undoes its pull, and comes back on the same step" (
  seed: u32,
) {
  var rng = random.new(seed)
  room = random_room(edit rng, 5, 5, 3)
  var walk = random_recording(edit rng, room, 80)
  mark_at_random(edit rng, edit walk)
  made = walk.puzzle(room) else return
  expect Recording.of(made).steps == walk.steps.last_items(made.solution.size)
  for mark in made.trick {
    index = walk.steps.size - mark.move
    expect mark.push.from == replay(room, walk.origin, walk.steps[..index]).position.figure
    expect mark.push.direction == walk.steps[index].direction.opposite()
  }
}

test "there's no puzzle without a pull, or if the recording is broken" {
  (room, walk) = record(".@  ", each("", "rr", "RRR"))
  expect walk.puzzle(room) is none
}

test "a break names its step and what's in the way" {
  expect break_in(".@   ", "RRr") is none
  expect break_in(".@ ##", "RRr") == Break { step: 2, obstacle: :wall(column(3)) }
  expect break_in(".@  .", "RRr") == Break { step: 3, obstacle: :crate(column(4)) }
  expect break_in("#@   ", "rlR") == Break { step: 3, obstacle: :nothing_to_pull(column(0)) }
}

test "a replay says when the room was last solved, even if it breaks later" {
  (room, walk) = record(".  @ ", each("ll", "llR", "llRrrr"))
  expect replay(room, walk.origin, walk.steps).last_solved == 2
}

test "a new wall breaks the first step that touches its square, and no other" (seed: u32) {
  var rng = random.new(seed)
  room = random_room(edit rng, 5, 5, 3)
  walk = random_recording(edit rng, room, 40)

  // The first step at which the figure stands on each square, or a crate is pulled from it.
  var first_use = Map.of_pairs([(walk.origin, 0)]), figure = walk.origin
  for index, step in walk.steps {
    if step.pulls {
      _ = first_use.get_or_insert(figure.next(step.direction.opposite()), index + 1)
    }

    figure = figure.next(step.direction)
    _ = first_use.get_or_insert(figure, index + 1)
  }

  for square in room.open_squares() {
    var walled = copy room
    walled.paint(square, :wall)
    expect replay(walled, walk.origin, walk.steps).broken?.step == first_use.get(square)
  }
}

test "the crates that a walk leaves can be pushed home" (seed: u32) {
  var rng = random.new(seed)
  room = random_room(edit rng, 5, 5, 3)
  walk = random_recording(edit rng, room, 80)
  end = replay(room, walk.origin, walk.steps).position
  expect walk.puzzle(room)?.start == if is_solved(room, end) { none } else { some(end) }
}
