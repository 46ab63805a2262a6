// The pieces that every screen is made of.
import extra/term_ui as ui
import extra/tui { Key, Run, Style }
import ./grid { Direction }

pub const good = Style { color: :green, bold: true }
pub const caution = Style { color: :yellow }
pub const bad = Style { color: :red, bold: true }

pub fn title(screen: Str, subject: Str) {
  ui.styled_text(
    [
      Run { text: " {screen} ", style: Style { reverse: true, bold: true } },
      Run { text: " {subject}", style: Style { bold: true } },
    ],
    wraps: false,
  )
}

pub fn sidebar(children: fn()) { ui.column(width: :fixed(26), padding: (1, 0), children) }

// Lists a key with what it does, and returns true when it's pressed.
pub fn command(key: Key, help: Str) -> Bool {
  legend(key_name(key), help)
  ui.is_pressed(key)
}

pub fn legend(keys: Str, help: Str) {
  key_style = Style { color: :cyan, bold: true }
  ui.styled_text(
    [Run { text: keys.pad_end(6), style: key_style }, Run { text: help }],
    wraps: false,
  )
}

fn key_name(key: Key) -> Text {
  match key {
    :char(' ') => "Space"
    :char(char) => "{char}"
    :enter => "Enter"
    :tab => "Tab"
    :backspace => "Bksp"
    else => "{key}"
  }
}

table arrow(direction: Direction) -> (Key, Str, Str, Str) {
  :up    => (:up, "↑", "▲", "⇑")
  :down  => (:down, "↓", "▼", "⇓")
  :left  => (:left, "←", "◄", "⇐")
  :right => (:right, "→", "►", "⇒")
}

// Like `command`, for the four arrow keys.
pub fn arrows(help: Str) -> Direction? {
  legend("←↑↓→", help)
  var pressed: Direction? = none
  for direction in Direction.all {
    if ui.is_pressed(arrow(direction).0) { pressed = direction }
  }

  pressed
}

const tape_length = 56
const screen_width = 80

// A step or a move on the tape. It's solid if a crate moves too, and double if it's marked as part
// of the trick.
pub data Arrow { direction: Direction, shifts_crate: Bool, is_marked: Bool }

// A row of arrows for the steps near the last one that's `done`. `arrow_at` takes an index, and
// steps are numbered from 1.
pub fn tape(noun: Str, done: Int, count: Int, broken_step: Int?, arrow_at: fn(Int) -> Arrow) {
  is_on_mark = done > 0 and arrow_at(done - 1).is_marked
  label = "{noun} {done} of {count}{if is_on_mark { " (trick)" } else { "" }} "

  // There may be an ellipsis at each end.
  length = min(tape_length, screen_width - label.size - 2)
  first = max(0, min(done - length / 2, count - length))
  end = min(count, first + length)
  var runs: List<Run> = [Run { text: "{label}{if first > 0 { "…" } else { " " }}" }]
  for index in first..end {
    Arrow { direction, shifts_crate, is_marked } = arrow_at(index)
    (_, thin, solid, double) = arrow(direction)
    style = if index + 1 == broken_step {
      Style { ..bad, reverse: true }
    } else {
      Style {
        color: if is_marked { :magenta } else if shifts_crate { :yellow } else { :usual },
        dim: index >= done,
        underline: index + 1 == done,
      }
    }

    text = if is_marked { double } else if shifts_crate { solid } else { thin }
    runs.push(Run { text, style })
  }

  if end < count { runs.push(Run { text: "…" }) }
  ui.styled_text(runs, wraps: false)
}
