import random
import tasks
import ./sketches {
  mark_at_random, puzzle_of, random_recording, random_room, room_a, trick_with_bypass,
}
import ./slow_solver { best_score }

// Returns a room of 40 by 40, after the pen has drawn walls on all but its last row and column.
fn walled_workshop() -> Workshop {
  var shop = Workshop.blank()
  shop.grow(33, 34)
  for direction in [Direction.up, :up, :up, :left, :left, :left] { shop.move_cursor(direction) }
  shop.toggle(:wall)
  shop.toggle_pen()
  for row in 0..39 {
    if row > 0 { shop.move_cursor(:down) }
    for _ in 1..39 {
      shop.move_cursor(if row % 2 == 0 { :right } else { :left })
    }
  }

  shop.toggle_pen()
  shop
}

test "drawing a large room takes little memory" {
  run_as_written()
  limits = tasks.Limits { memory: 4 << 20 }
  expect tasks.isolated(limits, () => walled_workshop().draft.room.walls.size) == 39 * 39
}

type Tool = wall | goal | widen | heighten | place_figure | walk | mark | cut | undo | redo

// Uses the tool one way and then, if it has one, the other.
fn Workshop.use(edit self, tool: Tool) {
  for (direction, growth) in [(Direction.left, 1), (Direction.right, -1)] {
    match tool {
      :wall => @toggle(:wall)
      :goal => @toggle(:goal)
      :widen => @grow(growth, 0)
      :heighten => @grow(0, growth)
      :place_figure => {
        @move_cursor(direction)
        @place_figure()
      }
      :walk => @walk(direction)
      :mark => @toggle_mark()
      :cut => {
        @look_earlier()
        @cut()
      }
      :undo => @undo()
      :redo => @redo()
    }
  }
}

test "no tool keeps a copy of the room or the recording" {
  run_as_written()
  tool = each(Tool.all)
  is_changed = tasks.isolated(tasks.Limits { memory: 4 << 20 }, () => {
    walls = List.filled(20, "#".repeat(40)).join("|")
    made = puzzle_of("{walls}|{" ".repeat(37)}@$.|{walls}", "lr".repeat(10_000) + "R")
    var shop = Workshop.open(Entry { name: "large", puzzle: made })

    // Only the first step is a pull.
    if tool is :mark { shop.rewound = 20_000 }
    for _ in 0..100 { shop.use(tool) }
    for _ in 0..100 { shop.use(:undo) }
    shop.has_changes()
  })

  expect not is_changed
}

test "a hunt that has found a bypass when its time goes shows it, and says that it ran out" {
  var shop = Workshop.open(Entry { name: "a", puzzle: room_a(trick_with_bypass) })
  shop.start_search(:bypass, Limits { time: 5s }, 0s)
  while edit shop.inquiry is :running(:bypass(hunt), _)
      and (copy hunt).advance(5s) is some(:ruled_out | :ran_out(_)) {
    expect hunt.advance(0s, work: 1) is none
  }

  shop.continue_search(5s)
  expect shop.inquiry is :answered(:bypass(_, _))
    and shop.notice.starts_with("The search ran out of time.")
}

// The square was bare floor in the room, and neither the figure nor a crate ever stands on it.
fn was_spare(room: Room, walk: Recording, square: Square) -> Bool {
  for count in 0..=walk.steps.size {
    position = replay(room, walk.origin, walk.steps[..count]).position
    if position.figure == square or position.crates.has(square) { return false }
  }

  room.tile(square) is :floor
}

// The draft is the one that was searched, with no change but walls on its spare floor.
fn is_walled_up(draft: Draft, room: Room, walk: Recording) -> Bool {
  var walled = copy room
  for wall in draft.room.walls {
    if was_spare(room, walk, wall) { walled.paint(wall, :wall) }
  }

  draft.room == walled and draft.recording == walk
}

// Returns what the answer says there's none of, if it's good news.
fn Workshop.ruled_out(self) -> Sought? {
  if @inquiry is :answered(:good_news(news)) { news.ruled_out } else { none }
}

fn Workshop.fiddle(edit self, edit rng: random.Rng) {
  direction = Direction.all[rng.below(4)]
  match rng.below(40) {
    0..=17 => @move_cursor(direction)
    18..=25 => @toggle(:wall)
    26..=28 => @toggle_pen()
    29..=32 => @undo()
    33..=35 => @redo()
    36 => @toggle(:goal)
    37 => @grow(rng.below(2) * 2 - 1, 0)
    38 => @walk(direction)
    else => @toggle_mark()
  }
}

test "good news lasts just as long as only spare floor is walled, and is true all the while" {
  var rng = random.new(each(0..150))
  room = random_room(edit rng, 5, 4, 1 + rng.below(2))
  var walk = random_recording(edit rng, room, 20)
  mark_at_random(edit rng, edit walk)
  var shop = Workshop.open(Entry { name: "a", puzzle: walk.puzzle(room) else return })
  limits = Limits { time: 5s }
  for _ in 0..8 {
    trick = (shop.finished_puzzle() else return).trick
    hunts = not trick.is_empty() and rng.below(2) == 0
    shop.start_search(if hunts { :bypass } else { :shortcut }, limits, 0s)
    while shop.is_searching() { shop.continue_search(0s) }
    if shop.inquiry is :answered(:shortcut(shortcut)) { shop.adopt(shortcut.puzzle) }

    ruled_out = shop.ruled_out() else continue
    searched = copy shop.draft
    for _ in 0..30 {
      shop.fiddle(edit rng)
      if not is_walled_up(shop.draft, searched.room, searched.recording) {
        expect shop.inquiry is :unasked
        shop.undo()
        expect shop.inquiry is :unasked
        break
      }

      made = shop.draft.recording.puzzle(shop.draft.room) else panic("the recording is whole")
      expect shop.ruled_out() == ruled_out
      if ruled_out is :shortcut {
        expect best_score(made) == made.score()
      } else {
        expect made.trick.all(mark => best_score(made, mark.push) is none)
      }
    }
  }
}
