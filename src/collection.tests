import random
import sim
import system { FakeDisk, FakeLog }
import tasks
import ./sketches {
  corridor, random_recording, random_room, room_a, trick_that_holds, trick_with_bypass,
}

with Fs, Disk, FileInfo, FileControl = FakeDisk.new(), Log = FakeLog.new()

test "a room reads back as it was saved" (seed: u32, name: Text) {
  var rng = random.new(seed)
  room = random_room(edit rng, 6, 4, 3)
  made = random_recording(edit rng, room, 60).puzzle(room) else return
  _ = store("rooms", Entry { name, puzzle: made }, none)
  [entry] = load("rooms") else panic("there should be one room")
  expect entry.name == name and entry.puzzle.room == room
  expect entry.puzzle.solution == made.solution and entry.puzzle.start.figure == made.start.figure
  expect Set.of(entry.puzzle.start.crates) == Set.of(made.start.crates)
}

test "a room is only replaced or removed by someone who has seen it" {
  (first, second, other) = (corridor("a", 1), corridor("a", 2), corridor("b", 3))
  expect store("rooms", first, none) == [first]
  expect store("rooms", other, first) == [first, other]
  expect store("rooms", second, none) fails NameTaken { .. }
  expect store("rooms", second, first) == [second, other]
  expect store("rooms", corridor("a", 4), first) fails NameTaken { .. }
  expect remove("rooms", first) == [second, other]
  expect remove("rooms", second) == [other] and load("rooms") == [other]
}

test "a trick is saved with its room, and a room from before tricks has none" {
  Fs.write_file("rooms", `{"rooms":[{"name":"a","rows":["#####","#@$.#","#####"],"solution":"R"}]}`)
  marked = Entry { name: "b", puzzle: room_a(trick_with_bypass + trick_that_holds) }
  _ = store("rooms", marked, none)
  expect load("rooms").map(entry => entry.puzzle.marked_moves()) == [[], [7, 10]]
  expect Fs.files["rooms"].utf8_lossy().words().list().join("").contains(`"trick":[7,10]`)
}

test "a room whose trick has changed is only replaced or removed by someone who has seen that" {
  plain = corridor("a", 2)
  marked = Entry { ..plain, puzzle: plain.puzzle.with_trick([2]) }
  _ = store("rooms", plain, none)
  expect store("rooms", marked, plain) == [marked]
  expect store("rooms", plain, plain) fails NameTaken { .. }
  expect remove("rooms", plain) == [marked]
}

// There are few rooms, so that they often share a name or a drawing.
type Name = a | b | c
type Pushes = Int where 1 <= it <= 2
type Action = save(Name, Pushes, replacing: (Name, Pushes)?) | delete(Name, Pushes)

test "saving or deleting a room leaves every other in its place" (actions: List<Action>) {
  var model: List<Entry> = [corridor("a", 1), corridor("b", 1)]
  for entry in model { _ = store("rooms", entry, none) }
  for action in actions {
    match action {
      :save(name, pushes, replacing) => {
        entry = corridor(name.name, pushes)
        known = replacing.map(((other, length)) => corridor(other.name, length))
        place = model.find_where(saved => saved.name == entry.name)
        if place is some(index) and model[index] != entry and model[index] != known {
          expect store("rooms", entry, known) fails NameTaken { .. }
        } else {
          if place is some(index) { model[index] = entry } else { model.push(entry) }
          expect store("rooms", entry, known) == model
        }
      }
      :delete(name, pushes) => {
        entry = corridor(name.name, pushes)
        if model.find(entry) is some(index) { model.remove(index) }
        expect remove("rooms", entry) == model
      }
    }

    expect load("rooms") == model
  }
}

test "a damaged file is refused, and left as it is" {
  good = `{"name":"a","rows":["#####","#@$.#","#####"],"solution":"R"}`
  (rooms, message) = each(
    (good.replace(`"R"`, `"uR"`), `the room "a" is damaged: move 1 of its solution isn't legal`),
    ("{good},{good}", `two rooms are named "a"`),
    ("milk", "the file isn't a collection of rooms"),
  )
  contents = `{"rooms":[` + rooms + "]}"
  Fs.write_file("rooms", contents)
  expect ({ "{load("rooms").size} rooms" } catch e { e.message }).starts_with(message)
  expect store("rooms", corridor("b", 1), none) fails Trouble { .. }
  expect Fs.files["rooms"] == contents
}

test "saves at the same time lose nothing, whatever fails" {
  _ = store("rooms", corridor("old", 1), none)
  _ = simulate(() => sim.with_crashes(() => tasks.map(["a", "b", "c"], name => {
    _ = store("rooms", corridor(name, 2), none) catch _ { return }
    Log.line("saved {name}")
  })))

  Disk.restart(Sim.below(9))
  entries = load("rooms")
  expect entries.has(corridor("old", 1))
  for name in ["a", "b", "c"] {
    if Log.lines.has("saved {name}") { expect entries.has(corridor(name, 2)) }
  }
}

test "a delete beside a save loses no other room, whatever fails" {
  (kept, unwanted, added) = (corridor("a", 1), corridor("b", 1), corridor("c", 1))
  for entry in [kept, unwanted] { _ = store("rooms", entry, none) }
  _ = simulate(() => sim.with_crashes(() => tasks.map([true, false], saves => {
    _ = (if saves { store("rooms", added, none) } else { remove("rooms", unwanted) }) catch _ {
      return
    }

    if saves { Log.line("saved") } else { Log.line("deleted") }
  })))

  Disk.restart(Sim.below(9))
  entries = load("rooms")
  expect entries.has(kept)
  if Log.lines.has("saved") { expect entries.has(added) }
  if Log.lines.has("deleted") { expect not entries.has(unwanted) }
}
