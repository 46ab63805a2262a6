// crates [FILE] [--search-time TIME]
//
// A workshop for crate-pushing puzzles, which are built backward from the solved room.
import cli
import io
import screen_io { ScreenIo }
import system
import terminal
import extra/term_ui as ui
import ./app { App }
import ./collection
import ./search { Limits }
import ./view

// Nothing is written except by the function that first replays every solution.
claim never uses files except [files.read, collection.change]

// The screen takes no keys while it waits for another window's turn at the file.
claim before io.update(wait: longest) { longest <= 5s }

// Builds crate-pushing puzzles backward, and plays them.
data Options {
  file: cli.File?,             // the collection of rooms, or else crates.json
  search_time: Duration = 5s,  // how long a search for a shortcut or a bypass may take
}

Options is cli.Cli { file as "FILE" }

// How long the program has to finish after a signal such as SIGTERM.
const time_to_stop = 5s

// Takes over the terminal, runs the view until it ends, and then puts the terminal back.
fn run_on_screen(edit app: App) -> ui.Ending {
  options = ui.Options { uses_mouse: false }
  (ending, received) = terminal.full_screen(time_to_stop, screen => with ScreenIo = screen.io() {
    // `ui.run` would copy the state at every event, and a search's tables are far too large for
    // that.
    ui.run_without_undo(options, (edit provider) => with ui.View = edit provider {
      view.show(edit app)
    })
  })

  // If a signal stopped the program, it exits by that signal once main has returned.
  if received is some(signal) { Signals.exit_with_signal(signal) }
  ending
}

fn main() -> u8 {
  options = cli.read<Options>("crates") catch e { return cli.report(e) }
  path: Path = options.file?.path() else "crates.json"
  entries = collection.load(path) catch trouble {
    return io.report(1, "crates: {system.unquoted_line(trouble.message)}")
  }

  var app = App { path, limits: Limits { time: options.search_time }, entries }
  ending = run_on_screen(edit app) catch e {
    return io.report(1, "crates: can't use the terminal: {e}")
  }

  // A shell reports Ctrl-C as 130.
  if ending is :interrupted or app.is_quitting() { 130 } else { 0 }
}
