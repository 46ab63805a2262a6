// These tests run the real main on a fake terminal. Time is simulated, so waiting takes no time.
import sockets { FakeSignals }
import system { FakeDisk, FakeEnv, FakeLog, FakeStdin, FakeStdout }
import unix { FakeStderr, FakeTerminal }

with Env = FakeEnv.new(),
  Fs, Disk, FileInfo, FileControl = FakeDisk.new(),
  Log = FakeLog.new(),
  Signals = FakeSignals.new(),
  Stderr = FakeStderr.new(),
  Stdin = FakeStdin { input: [], stays_open: true },
  Stdout, Console = FakeStdout.new(),
  Terminal = FakeTerminal.new()

test "q quits, and the terminal is put back" {
  // If the q were lost, the program would rightly keep running.
  run_as_written()
  Stdin.after(2s, "q")
  expect main() == 0 and Terminal.mode is :normal
  expect Stdout.out.contains("CRATES")
}

test "the command line chooses the file and the search's time" {
  run_as_written()
  Env.arguments = ["mine.json", "--search-time", "1ms"]
  Stdin.after(1s, "ng\x1b[Cf\t\x1b[Cs")
  Stdin.after(2s, "\rHall\r\x1bq")
  expect main() == 0 and Stdout.out.contains("The search ran out of time.")
  expect collection.load("mine.json").size == 1 and not Fs.files.has("crates.json")
}

test "Ctrl-C isn't a success" {
  run_as_written()
  Stdin.after(1s, "\x03")
  expect main() == 130
}

test "the terminal is put back after SIGTERM" {
  run_as_written()  // If the signal were lost, the program would rightly keep running.
  Signals.after(1s, :term)
  _ = main()
  expect Terminal.mode is :normal and Signals.exit_signal == :term
}

test "it says so if there's no terminal" {
  Terminal.attached = false
  expect main() == 1 and Log.lines.any(line => line.contains("can't use the terminal"))
}

test "a file that isn't a collection is left alone" {
  run_as_written()
  Fs.write_file("crates.json", "shopping list")
  expect main() == 1 and Fs.files["crates.json"] == "shopping list"
}

test "a damaged room's name can't send codes to the terminal" {
  run_as_written()
  Fs.write_file("crates.json", `{"rooms":[{"name":"a\u001b[8m\nb","rows":[],"solution":""}]}`)
  expect main() == 1
  printed = (Stderr.bytes.utf8_lossy() + Log.lines.join("\n")).trim()
  expect printed.starts_with(`crates: the room "a`)
  expect not printed.contains("\x1b") and not printed.contains("\n")
}
