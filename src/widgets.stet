// The pieces that every screen is made of.
import extra/term_ui as ui
import extra/tui { Key, Run, Style }

pub const good = Style { color: :green, bold: true }
pub const caution = Style { color: :yellow }
pub const bad = Style { color: :red, bold: true }

pub fn title(screen: Str, subject: Str) {
  ui.styled_text(
    [
      Run { text: " {screen} ", style: Style { reverse: true, bold: true } },
      Run { text: " {subject}", style: Style { bold: true } },
    ],
    wraps: false,
  )
}

pub fn sidebar(children: fn()) { ui.column(width: :fixed(26), padding: (1, 0), children) }

// Lists a key with what it does, and returns true when it's pressed.
pub fn command(key: Key, help: Str) -> Bool {
  legend(key_name(key), help)
  ui.is_pressed(key)
}

pub fn legend(keys: Str, help: Str) {
  key_style = Style { color: :cyan, bold: true }
  ui.styled_text(
    [Run { text: keys.pad_end(6), style: key_style }, Run { text: help }],
    wraps: false,
  )
}

fn key_name(key: Key) -> Text {
  match key {
    :char(' ') => "Space"
    :char(char) => "{char}"
    :enter => "Enter"
    :tab => "Tab"
    :escape => "Esc"
    :backspace => "Bksp"
    else => "{key}"
  }
}
