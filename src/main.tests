// These tests run the real main on a fake terminal. Time is simulated, so waiting takes no time.
import json
import sockets { FakeSignals }
import system { FakeDisk, FakeEnv, FakeLog, FakeStdin, FakeStdout }
import tasks
import unix { FakeStderr, FakeTerminal, SignalKind }
import extra/tui
import ./keys { alt, backspace, codes_for, ctrl_c, ctrl_u, esc }
import ./sketches { fewest_pushes, rows_of, two_ways }

with Env = FakeEnv.new(),
  Fs, Disk, FileInfo, FileControl = FakeDisk.new(),
  Log = FakeLog.new(),
  Signals = FakeSignals.new(),
  Stderr = FakeStderr.new(),
  Stdin = FakeStdin { input: [], stays_open: true },
  Stdout, Console = FakeStdout.new(),
  Terminal = FakeTerminal.new()

// Builds a room with one pull.
const one_pull = "ng→f\t→"

// The file that holds room A. `more` is added to the room's fields.
fn room_a_file(more: Str = "") -> Text {
  rows = json.encode(rows_of(two_ways))
  `{"rooms":[{"name":"A","rows":` + rows + `,"solution":"` + fewest_pushes + `"` + more + "}]}"
}

fn press_after(delay: Duration, keys: Str) { Stdin.after(delay, codes_for(keys)) }

// Runs main, and sends it each burst of keys in turn, a second apart. Returns the text that's on
// the screen after each. The program has to be running still at the end.
fn screens_after(bursts: [Text]) -> List<Text> {
  for index, keys in bursts { press_after(1s * index, keys) }
  press_after(1s * bursts.size, "{ctrl_c}{ctrl_c}")
  (status, screens) = tasks.all(main, () => {
    var pane = tui.Pane.new(80, 24, 0)
    bursts.map(_ => {
      _ = tasks.sleep(500ms)
      _ = pane.push(Stdout.out)
      Stdout.out = ""
      _ = tasks.sleep(500ms)
      pane.frame(0).text()
    })
  })

  expect status == 130
  screens
}

test "q quits, and the terminal is put back" {
  // If the q were lost, the program would rightly keep running.
  run_as_written()
  press_after(2s, "q")
  expect main() == 0 and Terminal.mode is :normal
  expect Stdout.out.contains("CRATES")
}

test "the command line chooses the file and the search's time" {
  run_as_written()
  Env.arguments = ["mine.json", "--search-time", "1ms"]
  press_after(1s, "ng→f\t→s")
  press_after(2s, "\rHall\r{esc}")
  press_after(3s, "q")
  expect main() == 0 and Stdout.out.contains("The search ran out of time.")
  expect collection.load("mine.json").size == 1 and not Fs.files.has("crates.json")
}

test "with nothing unsaved, Ctrl-C quits at once, and isn't a success" {
  run_as_written()

  // The list of rooms, a new room, a room that was just saved, and its game.
  saved = one_pull + "\rab\r"
  (first, then) = each(("", ""), ("n", ""), (saved, ""), (saved + esc, "\r"))
  press_after(1s, first)
  press_after(2s, then + ctrl_c)
  expect main() == 130 and not Stdout.out.contains("Quit and throw")
}

test "Ctrl-C asks about an unsaved room, and then quits without writing it" {
  run_as_written()
  press_after(1s, one_pull + each("", "↓p↑", "\rab") + ctrl_c)
  press_after(2s, "n{ctrl_c}" + each("y", ctrl_c))
  expect main() == 130 and Stdout.out.contains("Quit and throw your changes away?")
  expect Terminal.mode is :normal and not Fs.files.has("crates.json")
}

test "after a no to Ctrl-C, the room can be saved, and the program left as usual" {
  run_as_written()
  (keys, last, status) = each(("", ctrl_c, u8(130)), (esc, "q", u8(0)))
  press_after(1s, one_pull + "\rab{ctrl_c}{esc}")
  press_after(2s, "\r" + keys)
  press_after(3s, last)
  expect main() == status and collection.load("crates.json").map(entry => entry.name) == ["ab"]
}

test "a signal ends it without a question, and the terminal is put back" {
  run_as_written()  // If the signal were lost, the program would rightly keep running.
  signal: SignalKind = each(:term, :int, :hup)
  press_after(1s, each("", one_pull, one_pull + ctrl_c))
  Signals.after(2s, signal)
  _ = main()
  expect Terminal.mode is :normal and Signals.exit_signal == signal
}

test "it says so if there's no terminal" {
  Terminal.attached = false
  expect main() == 1 and Log.lines.any(line => line.contains("can't use the terminal"))
}

test "a file that isn't a collection is left alone" {
  run_as_written()
  Fs.write_file("crates.json", "shopping list")
  expect main() == 1 and Fs.files["crates.json"] == "shopping list"
}

test "a damaged room's name can't send codes to the terminal" {
  run_as_written()
  Fs.write_file("crates.json", `{"rooms":[{"name":"a\u001b[8m\nb","rows":[],"solution":""}]}`)
  expect main() == 1
  printed = (Stderr.bytes.utf8_lossy() + Log.lines.join("\n")).trim()
  expect printed.starts_with(`crates: the room "a`)
  expect not printed.contains(esc) and not printed.contains("\n")
}

test "a room whose trick isn't pushes in rising order is damaged" {
  run_as_written()
  trick = each("[6]", "[0]", "[11]", "[7, 7]", "[10, 7]", "[-1]")
  contents = room_a_file(`,"trick":` + trick)
  Fs.write_file("crates.json", contents)
  expect main() == 1 and Fs.files["crates.json"] == contents
  printed = Stderr.bytes.utf8_lossy() + Log.lines.join("\n")
  expect printed.contains(`the room "A" is damaged: its trick has move `)
}

test "a key with Alt doesn't drop a draft, edit it, answer a question or quit" {
  run_as_written()
  Fs.write_file("crates.json", room_a_file())
  screens = screens_after(["e↑↑w", alt("y"), alt("u"), alt("w"), esc, alt("y"), "y", alt("q")])
  expect screens[0].contains("(not saved)") and screens[1..4].all(screen => screen == screens[0])
  expect screens[4].contains("Throw your changes") and screens[5] == screens[4]
  expect screens[6].contains("1 room") and screens[7] == screens[6]
}

test "Alt-Backspace doesn't close Save as, or cost a step" {
  run_as_written()
  detour = one_pull + "↓←↓←↑←"
  screens = screens_after(["{detour}\t\rLow", alt(backspace), "wing", "\r"])
  expect screens[2].contains("Save as") and screens[2].contains("wing")
  expect screens[3].contains("Saved, with a solution of 7 moves, 3 pushes.")
}

// Returns what a terminal sends for each key that the library knows, including Esc itself.
fn every_key() -> List<Text> {
  endings = "[A [B [C [D OA OB OC OD [H [F [Z [2~ [3~ [5~ [6~ OP [15~ [29~ [1;5A".words()
  List.filled_by(128, code => "{Char(u8(code))}")
    + ["é", "日"]
    + endings.map(ending => esc + ending)
}

test "no key with Alt does anything, on any screen" {
  set_time_limit(120s)
  run_as_written()
  Fs.write_file("crates.json", room_a_file())

  // This saves a second room, and then goes back to the first.
  two_rooms: List<Text> = ["e\r{ctrl_u}B\r", esc, "↑"]
  walled = "e↑↑w"
  (keys, words) = each(
    ("", "2 rooms"),
    ("d", "Delete"),
    ("\r", "PLAY"),
    ("v ", "VIEW"),
    ("e", "DRAW"),
    (walled, "(not saved)"),
    (walled + "\t,t", "Only a pull"),
    (walled + "s", "shortest"),
    (walled + "p", "Your draft"),
    (walled + "\r", "Save as"),
    (walled + "\r{ctrl_u}B\r", "Replace"),
    (walled + esc, "Throw your changes"),
    (walled + ctrl_c, "Quit and throw"),
  )

  // Some terminals put the Alt inside an arrow's sequence.
  with_alt = every_key().map(key => alt(key)) + ["\x1b[1;3A", "\x1b[1;3B", "\x1b[1;3C", "\x1b[1;3D"]
  screens = screens_after(two_rooms + [keys] + with_alt)[two_rooms.size..]
  expect screens[0].contains(words)
  for index, key in with_alt { expect (key, screens[index + 1]) == (key, screens[0]) }
}

test "Alt with a key that the library doesn't know is a lone Esc, which asks first" {
  run_as_written()

  // This is the keypad's 5, with Num Lock off.
  screens = screens_after([one_pull, alt("\x1b[E"), esc, esc])
  expect screens[1].contains("Throw your changes") and screens[1] == screens[3]
}

test "a key has Alt if it comes within 50 ms of an Esc" {
  run_as_written()
  (gap, has_alt) = each((0ms, true), (49ms, true), (52ms, false))
  press_after(1s, one_pull + esc)
  press_after(1s + gap, each("y", esc))
  press_after(2s, "{ctrl_c}{ctrl_c}")
  expect main() == 130 and Stdout.out.contains("Throw your changes") != has_alt
}
