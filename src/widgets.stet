// The pieces that every screen is made of.
import extra/term_ui as ui
import extra/tui { Key, Run, Style }
import ./grid { Direction }

pub const good = Style { color: :green, bold: true }
pub const caution = Style { color: :yellow }
pub const bad = Style { color: :red, bold: true }

pub fn title(screen: Str, subject: Str) {
  ui.styled_text(
    [
      Run { text: " {screen} ", style: Style { reverse: true, bold: true } },
      Run { text: " {subject}", style: Style { bold: true } },
    ],
    wraps: false,
  )
}

pub fn sidebar(children: fn()) { ui.column(width: :fixed(26), padding: (1, 0), children) }

// Lists a key with what it does, and returns true when it's pressed.
pub fn command(key: Key, help: Str) -> Bool {
  legend(key_name(key), help)
  ui.is_pressed(key)
}

pub fn legend(keys: Str, help: Str) {
  key_style = Style { color: :cyan, bold: true }
  ui.styled_text(
    [Run { text: keys.pad_end(6), style: key_style }, Run { text: help }],
    wraps: false,
  )
}

fn key_name(key: Key) -> Text {
  match key {
    :char(' ') => "Space"
    :char(char) => "{char}"
    :enter => "Enter"
    :tab => "Tab"
    :escape => "Esc"
    :backspace => "Bksp"
    else => "{key}"
  }
}

table arrow(direction: Direction) -> (Key, Str, Str) {
  :up    => (:up, "↑", "▲")
  :down  => (:down, "↓", "▼")
  :left  => (:left, "←", "◄")
  :right => (:right, "→", "►")
}

// Like `command`, for the four arrow keys.
pub fn arrows(help: Str) -> Direction? {
  legend("←↑↓→", help)
  var pressed: Direction? = none
  for direction in Direction.all {
    if ui.is_pressed(arrow(direction).0) { pressed = direction }
  }

  pressed
}

const tape_length = 56

// A row of arrows for the steps near the last one that's `done`. `step` gives the direction at an
// index, and whether a crate moves too, which makes the arrow solid. Steps are numbered from 1.
pub fn tape(
  noun: Str,
  done: Int,
  count: Int,
  broken_step: Int?,
  step: fn(Int) -> (Direction, Bool),
) {
  first = max(0, min(done - tape_length / 2, count - tape_length))
  end = min(count, first + tape_length)
  var runs: List<Run> = [
    Run { text: "{noun} {done} of {count} {if first > 0 { "…" } else { " " }}" },
  ]
  for index in first..end {
    (direction, shifts_crate) = step(index)
    (_, thin, solid) = arrow(direction)
    style = if index + 1 == broken_step {
      Style { ..bad, reverse: true }
    } else {
      Style {
        color: if shifts_crate { :yellow } else { :usual },
        dim: index >= done,
        underline: index + 1 == done,
      }
    }

    runs.push(Run { text: if shifts_crate { solid } else { thin }, style })
  }

  if end < count { runs.push(Run { text: "…" }) }
  ui.styled_text(runs, wraps: false)
}
