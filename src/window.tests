// A window on the whole interface, which tests type into with no terminal. Its file is "rooms".
import io
import extra/term_ui as ui
import extra/tui { Frame }
import ./app { App }
import ./collection { Entry }
import ./keys { codes_for, esc }
import ./notation
import ./puzzle { Puzzle }
import ./screens { status_of }
import ./search { Limits }
import ./view

pub const samples: [u8] = embed "../samples.json"

// Puts a goal in the middle of a new room and the figure beside it, pulls the crate two squares to
// the right, and steps up. The cursor stays where the figure started.
pub const two_pulls = "ng→f\t→→↑"

// Pulls the crate right, down and left, which leaves it one push from its goal.
pub const detour = "ng→f\t→↓←↓←↑←"

pub data Window { app: App, session: ui.Session }

pub fn Window.new() -> Window {
  Window {
    app: App { path: "rooms", limits: Limits { time: 5s }, entries: collection.load("rooms") },
    session: ui.Session.new((80, 24)),
  }
}

pub fn with_samples() -> Window {
  io.save("rooms", samples)
  Window.new()
}

// Saves a room, and shows the collection.
pub fn with_room(made: Puzzle, name: Str = "A") -> Window {
  save_room(name, made)
  Window.new()
}

// Saves a room, and opens it in the workshop.
pub fn editing(made: Puzzle, name: Str = "A") -> Window {
  var window = with_room(made, name)
  _ = window.press("e")
  window
}

// Opens a saved room, and starts a search.
pub fn searching(made: Puzzle) -> Window {
  var window = editing(made)
  _ = window.press("s")
  window
}

pub fn Window.frame(edit self) -> Frame {
  @session.render((edit provider) => with ui.View = edit provider { view.show(edit @app) })
}

// Returns the text on the screen after these keys.
pub fn Window.press(edit self, keys: Str) -> Text {
  for key in keys.chars {
    @session.send_keys(codes_for("{key}"))

    // A key that came right behind it would have Alt.
    if "{key}" == esc { _ = @wait(1ms) }
  }

  @frame().text()
}

pub fn Window.wait(edit self, time: Duration) -> Text {
  _ = @press("")
  @session.advance(time)
  @press("")
}

// Returns the answer to `b`.
pub fn Window.hunt(edit self) -> Text {
  _ = @press("b")
  status_of(@wait(1ms))
}

pub fn save_room(name: Str, made: Puzzle) {
  _ = collection.store("rooms", Entry { name, puzzle: made }, none)
}

pub fn room_named(name: Str) -> Entry? {
  collection.load("rooms").first_where(entry => entry.name == name)
}

pub fn saved_rooms() -> List<Text> {
  collection.load("rooms").map(entry => "{entry.name} {notation.write_solution(entry.puzzle)}")
}
