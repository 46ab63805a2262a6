// Types into the built program, PROGRAM, on a terminal of its own, and checks what it draws.
import exec
import io
import json
import net
import settings
import tasks
import extra/tui

// Plays the program's output on `screen`, which is a terminal emulator, until that shows `text`.
fn wait_for(terminal: net.Conn, edit screen: tui.Pane, text: Str) {
  while not screen.frame(0).text().contains(text) {
    output = tasks.limit_waits(10s, () => terminal.next()) catch _ { none }
    _ = screen.push(output else panic("it didn't show {text}, but {screen.frame(0).text()}"))
  }
}

// Runs the program once. Each step is some keys, and the text that they should bring up.
fn session(steps: [(Str, Str)], search_time: Str = "50ms") {
  program = settings.program("PROGRAM") else panic("PROGRAM isn't set")
  options = exec.Start {
    input: :terminal,
    output: :terminal,
    rows: 24,
    columns: 80,
    input_permit: exec.any_input(),
  }

  command = exec.any_command(program.words() + ["--search-time", search_time])
  :started(child) = exec.start(command, options) else panic("it didn't start")
  terminal = Exec.stream(child, :input) else panic("it has no terminal")
  var screen = tui.Pane.new(80, 24, 0)
  for (keys, expected) in steps {
    terminal.add(keys.bytes)
    wait_for(terminal, edit screen, expected)
  }

  terminal.add("q".bytes)

  // Read to the end, since it can't end while the terminal's buffer is full.
  while tasks.limit_waits(10s, () => terminal.next()) is not none {}
  if not exec.wait_for_end(child) is :exited(0) { panic("it didn't end cleanly") }
}

// A room of 100 by 100, with a crate to push along each row. It's far too large to search.
// Every push is marked as part of its trick.
fn save_warehouse() {
  edge = "#".repeat(102)
  lanes = List.filled_by(100, y => "#{if y == 0 { "@" } else { " " }}${" ".repeat(97)}.#")
  solution = List.filled(100, "R".repeat(98)).join("l".repeat(98) + "d")
  trick = List.filled_by(solution.size, i => i + 1).filter(move => solution[move - 1] == 'R')
  room = json.object()
    .put("name", "Warehouse")
    .put("rows", [edge] + lanes + [edge])
    .put("solution", solution)
    .put("trick", trick)
    .finish()
  io.save("crates.json", `{"rooms":[` + room + "]}")
}

// A room of 100 by 100, which one push solves. Nearly all of its floor is spare.
fn save_field() {
  edge = "#".repeat(102)
  rows = [edge, "#@$.{" ".repeat(97)}#"] + List.filled(99, "#{" ".repeat(100)}#") + [edge]
  room = json.object().put("name", "Field").put("rows", rows).put("solution", "R").finish()
  io.save("crates.json", `{"rooms":[` + room + "]}")
}

// The example in README.md, a step at a time.
fn build_first_room() {
  (up, down, right, left) = ("\x1b[A", "\x1b[B", "\x1b[C", "\x1b[D")
  session(
    [
      ("", "0 rooms"),
      ("ng{right}f\t{right}{down}{left}{down}{left}{up}{left}", "Step 7 of 7"),
      ("s", "There's a shortcut! It takes 3 moves, 1 push"),
      ("a\rFirst\r", "Saved, with a solution of 3 moves, 1 push."),
      ("\x1b", "1 room"),
      ("\r{down}{right}{up}", "Solved!"),
      ("\x1b", "1 room"),
    ],
    search_time: "5s",
  )
  io.remove("crates.json")
}

fn main() {
  build_first_room()
  session([("", "0 rooms"), ("ng\x1b[Cf\t\x1b[C\rHall\r", "Saved"), ("\x1b", "1 room")])
  session([("", "Hall"), ("\r\x1b[D", "Solved!"), ("\x1b", "1 room")])
  session([("", "Hall"), ("e\tt\r\r", "Saved"), ("\x1b", "1 room")])
  session([("", "Hall"), ("eb", "There's a bypass!"), ("\x1b", "1 room")], search_time: "5s")

  save_warehouse()
  session([
    ("", "Warehouse"),
    ("es", "The search ran out of time."),
    ("b", "There may still be a bypass."),
    ("w", "The recording breaks at step"),
    ("\x03", "Quit and throw your changes away?"),
    ("nu\r\r", "Saved, with a solution of 19,601 moves"),
    ("\x1b", "1 room"),
  ])

  // The answer is still on the screen once a dragged wall has been saved.
  save_field()
  session(
    [
      ("", "Field"),
      ("es", "Your solution is the shortest."),
      ("w " + "\x1b[C".repeat(40) + " ur\r\r", "Saved, with a solution of 1 move"),
      ("", "Your solution is the shortest."),
      ("\x1b", "1 room"),
    ],
    search_time: "5s",
  )
}
