import tasks
import ./sketches { puzzle_of, two_ways }

// Returns a room of 40 by 40, after the pen has drawn walls on all but its last row and column.
fn walled_workshop() -> Workshop {
  var shop = Workshop.blank()
  shop.grow(33, 34)
  for direction in [Direction.up, :up, :up, :left, :left, :left] { shop.move_cursor(direction) }
  shop.toggle(:wall)
  shop.toggle_pen()
  for row in 0..39 {
    if row > 0 { shop.move_cursor(:down) }
    for _ in 1..39 {
      shop.move_cursor(if row % 2 == 0 { :right } else { :left })
    }
  }

  shop.toggle_pen()
  shop
}

test "drawing a large room takes little memory" {
  run_as_written()
  limits = tasks.Limits { memory: 4 << 20 }
  expect tasks.isolated(limits, () => walled_workshop().draft.room.walls.size) == 39 * 39
}

type Tool = wall | goal | widen | heighten | place_figure | walk | mark | cut | undo | redo

// Uses the tool one way and then, if it has one, the other.
fn Workshop.use(edit self, tool: Tool) {
  for (direction, growth) in [(Direction.left, 1), (Direction.right, -1)] {
    match tool {
      :wall => @toggle(:wall)
      :goal => @toggle(:goal)
      :widen => @grow(growth, 0)
      :heighten => @grow(0, growth)
      :place_figure => {
        @move_cursor(direction)
        @place_figure()
      }
      :walk => @walk(direction)
      :mark => @toggle_mark()
      :cut => {
        @look_earlier()
        @cut()
      }
      :undo => @undo()
      :redo => @redo()
    }
  }
}

test "no tool keeps a copy of the room or the recording" {
  run_as_written()
  tool = each(Tool.all)
  is_changed = tasks.isolated(tasks.Limits { memory: 4 << 20 }, () => {
    walls = List.filled(20, "#".repeat(40)).join("|")
    made = puzzle_of("{walls}|{" ".repeat(37)}@$.|{walls}", "lr".repeat(10_000) + "R")
    var shop = Workshop.open(Entry { name: "large", puzzle: made })

    // Only the first step is a pull.
    if tool is :mark { shop.rewound = 20_000 }
    for _ in 0..100 { shop.use(tool) }
    for _ in 0..100 { shop.use(:undo) }
    shop.has_changes()
  })

  expect not is_changed
}

test "a hunt that has found a bypass when its time goes shows it, and says that it ran out" {
  var shop = Workshop.open(Entry { name: "a", puzzle: puzzle_of(two_ways, "luurrdLulD", [7]) })
  shop.start_hunt(Limits { time: 5s }, 0s)
  while edit shop.inquiry is :hunting(hunt, _) and (copy hunt).advance(5s) is some(:nothing(_)) {
    expect hunt.advance(0s, work: 1) is none
  }

  shop.continue_search(5s)
  expect shop.inquiry is :bypassed(_) and shop.notice.starts_with("The search ran out of time.")
}
