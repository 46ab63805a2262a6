// These tests type into the whole interface, with no terminal.
import system { FakeDisk, FakeLog }
import ./collection

const samples: [u8] = embed "../samples.json"

with Fs, Disk, FileInfo, FileControl = FakeDisk.new(), Log = FakeLog.new()

type Window { app: App, session: ui.Session }

fn Window.new() -> Window {
  Window { app: App { entries: collection.load("rooms") }, session: ui.Session.new((80, 24)) }
}

fn with_samples() -> Window {
  Fs.write_file("rooms", samples)
  Window.new()
}

// Returns the text on the screen after these keys. An arrow stands for its key.
fn Window.press(edit self, keys: Str) -> Text {
  for key in keys.chars {
    typed: Text = match key {
      '↑' => "\x1b[A"
      '↓' => "\x1b[B"
      '→' => "\x1b[C"
      '←' => "\x1b[D"
      else => "{key}"
    }

    @session.send_keys(typed)
  }

  @session.render((edit provider) => with ui.View = edit provider { show(edit @app) }).text()
}

test "an empty collection says how to begin" {
  var window = Window.new()
  expect window.press("").contains("There are no rooms here yet")
}

test "the selected room is previewed" {
  var window = with_samples()
  expect window.press("").contains("4 rooms") and window.press("").count("┌──┐") == 1
  expect window.press("↓").count("╔══╗") == 1
  expect window.press("↓").count("┌──┐") == 3
}
