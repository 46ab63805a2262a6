// The state of the whole program, and the actions that change the collection's file.
import unicode
import ./collection { Entry, NameTaken, Trouble }
import ./game { Demo, Game }
import ./puzzle { Puzzle }
import ./search { Limits }
import ./workshop { Workshop }

pub type Question =
  | name(Puzzle)
  | replace(Puzzle, existing: Entry, has_changed: Bool)
  | remove(Entry)
  | discard

pub const changed_meanwhile = "Someone has changed it since you last looked."

pub data App {
  path: Path,
  limits: Limits,
  // What the file held when this window last read or changed it.
  entries: List<Entry>,
  // While the workshop is open, this is each room as the author last saw it, in the collection or
  // by saving it. A save also brings other windows' changes into `entries`, but shows none of them.
  seen: Map<Text, Entry> = Map(),
  selected: Size = 0,
  // Each of these screens that's open covers those before it.
  workshop: Workshop? = none,
  game: Game? = none,
  demo: Demo? = none,
  question: Question? = none,
  typed_name: Text = "",
  // Why the answer to the question couldn't be carried out. The question then stays open.
  problem: Text = "",
  // Ctrl-C has asked about an unsaved room. That covers everything else, even another question.
  is_quitting: Bool = false,
  // An Esc has come, and it's too soon to tell whether it stands alone.
  is_escape_held: Bool = false,
}

pub fn App.selection(self) -> Entry? { @entries.get(@selected) }

pub fn App.has_unsaved_room(self) -> Bool { @workshop is some(shop) and shop.has_changes() }

fn App.select(edit self, name: Str) {
  @selected = @entries.find_where(entry => entry.name == name) else panic("the room is listed")
}

// Leaves the collection, which has shown every room.
pub fn App.open_workshop(edit self, take shop: Workshop) {
  @seen = Map.of(@entries, entry => (entry.name, entry))
  @workshop = shop
}

pub fn App.close_question(edit self) {
  @question = none
  @problem.clear()
}

// What Esc does. It closes whatever is on top, but asks before it drops an unsaved room.
pub fn App.go_back(edit self) {
  if @is_quitting {
    @is_quitting = false
  } else if @question is not none {
    @close_question()
  } else if @demo is not none {
    @demo = none
  } else if @game is not none {
    @game = none
  } else if edit @workshop is some(shop) and shop.has_changes() {
    shop.notice.clear()
    @question = :discard
  } else {
    @workshop = none
  }
}

// Saves the workshop's puzzle under the name that was typed. It asks before it replaces any room
// but the one that's being edited, or the one that the author has `agreed` to replace.
pub fn App.save(edit self, made: Puzzle, agreed: Entry? = none) {
  edit shop = @workshop else panic("only the workshop saves")
  entry = Entry { name: unicode.trim(@typed_name), puzzle: made }
  if entry.name.is_empty() {
    @problem = "It needs a name."
    return
  }

  @entries = collection.store(@path, entry, agreed else shop.saved_as) catch e {
    match e {
      NameTaken(taken) => {
        has_changed = agreed is not none or @seen.get(entry.name) != taken.existing
        @question = :replace(made, taken.existing, has_changed)
        @problem.clear()
      }
      Trouble(trouble) => @problem = "Not saved: {trouble.message}"
    }

    return
  }

  shop.mark_saved(entry)
  @select(entry.name)

  // The room as it reads back may have its crates in another order than `entry` does.
  @seen[entry.name] = @entries[@selected]
  @close_question()
}

pub fn App.remove(edit self, entry: Entry) {
  @entries = collection.remove(@path, entry) catch trouble {
    @problem = "Not deleted: {trouble.message}"
    return
  }

  if @entries.first_where(kept => kept.name == entry.name) is some(changed) {
    @question = :remove(changed)
    @problem = changed_meanwhile
    @select(entry.name)
  } else {
    @close_question()
  }
}
