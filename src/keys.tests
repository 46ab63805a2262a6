// The keys that tests press. In a text of keys, an arrow stands for its key.

pub const esc = "\x1b"
pub const backspace = "\x7f"
pub const ctrl_c = "\x03"
pub const ctrl_d = "\x04"
pub const ctrl_u = "\x15"

pub fn alt(key: Str) -> Text { esc + key }

// Returns what a terminal sends for these keys.
pub fn codes_for(keys: Str) -> Text {
  keys.replace("↑", "\x1b[A").replace("↓", "\x1b[B").replace("→", "\x1b[C").replace("←", "\x1b[D")
}
