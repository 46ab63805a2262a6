// The file of finished rooms. Each change reads it afresh, so several windows can share it.
import io
import json { Json }
import ./notation
import ./puzzle { Flaw, Puzzle }

// How long a change waits for another window to finish its own.
const patience = 3s

pub data Entry { name: Text, puzzle: Puzzle }

data SavedRoom { name: Text, rows: List<Text>, solution: Text, trick: List<Int> = [] }
data Saved { rooms: List<SavedRoom> }
Saved is Json { is_saved = true }

// The file can't be read or written, or isn't a collection.
pub data Trouble { message: Text }

// The room that's saved under this name isn't the one that the caller knew of.
pub data NameTaken { existing: Entry }

// A file that's missing is an empty collection.
pub fn load(path: Path) -> List<Entry> {
  contents = io.read(path) catch e {
    if e.reason is :missing { return [] }
    fail Trouble { message: "{e.unquoted()}" }
  }

  decode(contents)
}

// Adds the room, or puts it in the place of `replacing` if that has the same name. Returns all that
// the file then holds.
pub fn store(path: Path, entry: Entry, replacing: Entry?) -> List<Entry> {
  change(path, (edit rooms) => {
    if put(edit rooms, entry.saved(), replacing.map(known => known.saved())) is some(existing) {
      fail NameTaken { existing: existing.entry() }
    }
  })
}

// Removes the room, unless it has changed since it was read. Returns all that the file then holds.
pub fn remove(path: Path, entry: Entry) -> List<Entry> {
  unwanted = entry.saved()
  change(path, (edit rooms) => delete(edit rooms, unwanted))
}

fn delete(edit rooms: List<SavedRoom>, unwanted: SavedRoom) {
  claim every kept in old rooms { rooms.has(kept) == (kept != unwanted) }
  claim every left in rooms { (old rooms).has(left) }

  rooms.retain(room => room != unwanted)
}

// Returns the room that's in the way, if there is one.
fn put(edit rooms: List<SavedRoom>, room: SavedRoom, replacing: SavedRoom?) -> SavedRoom? {
  claim if result is none { rooms.has(room) } else { rooms == old rooms }
  claim every kept in old rooms {
    rooms.has(kept) or (kept == replacing and kept.name == room.name)
  }

  claim if result is some(existing) {
    rooms.has(existing) and existing.name == room.name and existing != replacing
  }

  index = rooms.find_where(other => other.name == room.name) else {
    rooms.push(room)
    return none
  }

  if rooms[index] != replacing and rooms[index] != room { return copy rooms[index] }
  rooms[index] = room
  none
}

fn change<E>(path: Path, update: pure fn(edit List<SavedRoom>) fails E) -> List<Entry> {
  var entries = List<Entry>()
  io.update(path, wait: patience, contents => {
    claim if succeeds { last decode(checked) returned _ and checked == result }

    var rooms = if contents is some(bytes) { decode(bytes).map(entry => entry.saved()) } else { [] }
    update(edit rooms)
    text = json.pretty(json.encode(Saved { rooms })) + "\n"

    // This replays every solution from the very bytes that are about to be saved.
    entries = decode(text)
    text.into_bytes()
  }) catch io.Error(e) {
    fail Trouble { message: "{e.unquoted()}" }
  }

  entries
}

fn decode(contents: [u8]) -> List<Entry> {
  saved = json.decode_saved<Saved>(contents) catch e {
    fail Trouble { message: "the file isn't a collection of rooms: {e}" }
  }

  var names = Set<Text>()
  for room in saved.rooms {
    if not names.add(room.name) {
      fail Trouble { message: "two rooms are named \"{room.name}\"" }
    }
  }

  saved.rooms.map(room => room.entry())
}

fn Entry.saved(self) -> SavedRoom {
  SavedRoom {
    name: @name,
    rows: notation.write_rows(@puzzle.room, @puzzle.start),
    solution: notation.write_solution(@puzzle),
    trick: @puzzle.marked_moves(),
  }
}

fn SavedRoom.entry(self) -> Entry {
  verified = notation.read_puzzle(@rows, @solution, @trick) catch e {
    reason: Text = match e {
      notation.Mistake(mistake) => mistake.message
      Flaw(flaw) => flaw.message()
    }

    fail Trouble { message: "the room \"{@name}\" is damaged: {reason}" }
  }

  Entry { name: @name, puzzle: verified }
}
