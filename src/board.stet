// Draws a room. Everything has a shape of its own, so that it can be read without color.
import extra/term_ui as ui
import extra/tui { Frame, Style }
import ./grid { Square }
import ./room { Room, Tile }
import ./rules { Position }

// What the board shows on top of the room and its crates.
pub data Overlay {
  cursor: Square? = none,
  obstacle: Square? = none,
  dots: Set<Square> = Set(),
  is_gripping: Bool = false,
}

// The colors are among the terminal's 256. With no `paper`, the floor's shows through.
table Look       | small: Str | top: Str | bottom: Str | ink: u8 | paper: u8? {
  wall           | "██"       | "████"   | "████"      | 60      | 60
  floor          | "  "       | "    "   | "    "      | 240     | none
  dead           | "░░"       | "░░░░"   | "░░░░"      | 131     | none
  goal           | "()"       | " ╭╮ "   | " ╰╯ "      | 114     | none
  crate          | "[]"       | "┌──┐"   | "└──┘"      | 52      | 179
  crate_on_goal  | "<>"       | "╔══╗"   | "╚══╝"      | 22      | 114
  figure         | "oo"       | "(oo)"   | " ╯╰ "      | 123     | none
  figure_on_goal | "OO"       | "(OO)"   | " ╯╰ "      | 123     | 22
}

const cursor_style = Style { color: :numbered(226), background: :numbered(16), bold: true }
const dot_style = Style { color: :numbered(213), background: :numbered(16), bold: true }
const obstacle_style = Style { color: :numbered(231), background: :numbered(160), bold: true }

// A square is 4 cells by 2 if the room fits that way, and otherwise 2 by 1. A room that's still too
// large scrolls to keep the cursor, or else the figure, in view.
pub fn show(room: Room, position: Position, dead: Set<Square>, overlay: Overlay = Overlay {}) {
  ui.canvas((edit frame) => {
    is_large = 4 * (room.width + 2) <= frame.columns and 2 * (room.height + 2) <= frame.rows
    (width, height) = if is_large { (4, 2) } else { (2, 1) }
    (across, down) = (frame.columns / width, frame.rows / height)
    if across == 0 or down == 0 { return }

    focus = overlay.cursor else position.figure
    left = first_shown(room.width, across, focus.x)
    top = first_shown(room.height, down, focus.y)
    crates = Set.of(position.crates)

    for y in max(top, -1)..min(top + down, room.height + 1) {
      for x in max(left, -1)..min(left + across, room.width + 1) {
        square = Square { x, y }
        (column, row) = ((x - left) * width, (y - top) * height)
        look = look_of(
          room.tile(square),
          crates.has(square),
          square == position.figure,
          dead.has(square),
        )
        style = style_of(look, square)
        frame.put(column, row, if is_large { look.top } else { look.small }, style)
        if is_large {
          has_arms_out = overlay.is_gripping and look is :figure | :figure_on_goal
          frame.put(column, row + 1, if has_arms_out { "═╯╰═" } else { look.bottom }, style)
        }

        // A dot leaves part of the square's shading in view, and the cursor doesn't cover it.
        if overlay.dots.has(square) { frame.put(column + 1, row, "•".repeat(width / 2), dot_style) }
        if square == overlay.cursor { draw_cursor(edit frame, column, row, is_large) }
      }
    }

    if overlay.obstacle is some(obstacle) {
      x = obstacle.x.clamp(left, left + across - 1)
      y = obstacle.y.clamp(top, top + down - 1)
      sign = sign_toward(obstacle, Square { x, y }).repeat(width / 2)
      frame.put((x - left) * width + 1, (y - top) * height, sign, obstacle_style)
    }
  })
}

// An obstacle that's out of view is pointed to, from the `nearest` square that's in view.
fn sign_toward(obstacle: Square, nearest: Square) -> Str {
  match ((obstacle.x - nearest.x).sign(), (obstacle.y - nearest.y).sign()) {
    (-1, _) => "←"
    (1, _) => "→"
    (_, -1) => "↑"
    (_, 1) => "↓"
    else => "!"
  }
}

table look_of(tile: Tile, has_crate: Bool, has_figure: Bool, is_dead: Bool) -> Look {
  :wall  | _    | _    | _    => :wall
  :goal  | true | _    | _    => :crate_on_goal
  :goal  | _    | true | _    => :figure_on_goal
  :goal  | _    | _    | _    => :goal
  :floor | true | _    | _    => :crate
  :floor | _    | true | _    => :figure
  :floor | _    | _    | true => :dead
  :floor | _    | _    | _    => :floor
}

fn style_of(look: Look, square: Square) -> Style {
  checker: u8 = if (square.x + square.y) % 2 == 0 { 234 } else { 235 }
  Style { color: :numbered(look.ink), background: :numbered(look.paper else checker), bold: true }
}

fn draw_cursor(edit frame: Frame, column: Int, row: Int, is_large: Bool) {
  if not is_large { return frame.put(column, row, "»", cursor_style) }
  for (right, down, corner) in [(0, 0, "▛"), (3, 0, "▜"), (0, 1, "▙"), (3, 1, "▟")] {
    frame.put(column + right, row + down, corner, cursor_style)
  }
}

// Returns the coordinate at the frame's edge, when `shown` squares fit along one of a room's sides.
fn first_shown(length: Int, shown: Int, focus: Int) -> Int {
  spare = shown - (length + 2)
  if spare >= 0 { -1 - spare / 2 } else { (focus - shown / 2).clamp(-1, length + 1 - shown) }
}

test "the square in focus is always in view" (length: u8, shown: u8, focus: u8) {
  first = first_shown(length, shown, focus)
  if shown > 0 and focus < length { expect first <= focus < first + shown }
}

test "an obstacle is always marked or pointed to" (size: (u8, u8), cursor: (u8, u8), at: (u8, u8)) {
  room = Room(1 + size.0 % 40, 1 + size.1 % 30)
  focus = Square { x: cursor.0 % room.width, y: cursor.1 % room.height }
  obstacle = Square { x: at.0 % 45, y: at.1 % 35 }
  var session = ui.Session.new((54, 19))
  frame = session.render((edit provider) => with ui.View = edit provider {
    show(room, Position { figure: focus, crates: [] }, Set(), Overlay { cursor: focus, obstacle })
  })

  var signs = ""
  for runs in frame.runs() {
    for run in runs {
      if run.style == obstacle_style { signs.add(run.text) }
    }
  }

  expect match signs.char_list().first() {
    some('!') => true
    some('←') => obstacle.x < focus.x
    some('→') => obstacle.x > focus.x
    some('↑') => obstacle.y < focus.y
    some('↓') => obstacle.y > focus.y
    else => false
  }
}
