// The state of the whole program, and the actions that change the collection's file.
import unicode
import ./collection { Entry, NameTaken, Trouble }
import ./game { Demo, Game }
import ./puzzle { Puzzle }
import ./search { Limits }
import ./workshop { Workshop }

pub type Question =
  | name(Puzzle, left_out_warning: Text?)
  | replace(Puzzle, existing: Entry)
  | remove(Entry)
  | discard
  | quit

// A question that's open.
pub data Dialog {
  question: Question,
  // The room that a yes would replace or remove isn't the one that the author last saw.
  warns_of_change: Bool = false,
  // Why the answer couldn't be carried out. The question then stays open.
  problem: Text = "",
}

pub data App {
  path: Path,
  limits: Limits,
  // What the file held when this window last read or changed it.
  entries: List<Entry>,
  // While the workshop is open, this is each room as the author last saw it, in the collection or
  // by saving it. A save also brings other windows' changes into `entries`, but shows none of them.
  seen: Map<Text, Entry> = Map(),
  selected: Size = 0,
  // Each of these screens that's open covers those before it.
  workshop: Workshop? = none,
  game: Game? = none,
  demo: Demo? = none,
  // Only the question about quitting is ever asked over another.
  dialogs: List<Dialog> = [],
  typed_name: Text = "",
  // An Esc has come, and it's too soon to tell whether it stands alone.
  is_escape_held: Bool = false,
}

pub fn App.selection(self) -> Entry? { @entries.get(@selected) }

pub fn App.has_unsaved_room(self) -> Bool { @workshop is some(shop) and shop.has_changes() }

fn App.select(edit self, name: Str) {
  @selected = @entries.find_where(entry => entry.name == name) else panic("the room is listed")
}

// Leaves the collection, which has shown every room.
pub fn App.open_workshop(edit self, take shop: Workshop) {
  @seen = Map.of(@entries, entry => (entry.name, entry))
  @workshop = shop
}

pub fn App.ask(edit self, take question: Question) { @dialogs.push(Dialog { question }) }

// Returns the question that's on top.
pub fn App.question(self) -> read Question? { (try @dialogs.last()).question }

pub fn App.is_quitting(self) -> Bool { @question() is some(:quit) }

pub fn App.close_question(edit self) { _ = @dialogs.pop() }

// What Esc does. It closes whatever is on top, but asks before it drops an unsaved room.
pub fn App.go_back(edit self) {
  if @question() is not none {
    @close_question()
  } else if @demo is not none {
    @demo = none
  } else if @game is not none {
    @game = none
  } else if edit @workshop is some(shop) and shop.has_changes() {
    shop.notice.clear()
    @ask(:discard)
  } else {
    @workshop = none
  }
}

// Saves the workshop's puzzle under the name that was typed. It asks before it replaces any room
// but the one that's being edited, or the one that the author has `agreed` to replace.
pub fn App.save(edit self, made: Puzzle, agreed: Entry? = none) {
  edit shop = @workshop else panic("only the workshop saves")
  edit dialog = @dialogs.last() else panic("a save answers a question")
  entry = Entry { name: unicode.trim(@typed_name), puzzle: made }
  if entry.name.is_empty() {
    dialog.problem = "It needs a name."
    return
  }

  @entries = collection.store(@path, entry, agreed else shop.saved_as) catch e {
    match e {
      NameTaken(taken) => dialog = Dialog {
        question: :replace(made, taken.existing),
        warns_of_change: agreed is not none or @seen.get(entry.name) != taken.existing,
      }
      Trouble(trouble) => dialog.problem = "Not saved: {trouble.message}"
    }

    return
  }

  shop.mark_saved(entry)
  @select(entry.name)

  // The room as it reads back may have its crates in another order than `entry` does.
  @seen[entry.name] = @entries[@selected]
  @close_question()
}

pub fn App.remove(edit self, entry: Entry) {
  edit dialog = @dialogs.last() else panic("a delete answers a question")
  @entries = collection.remove(@path, entry) catch trouble {
    dialog = Dialog { question: :remove(entry), problem: "Not deleted: {trouble.message}" }
    return
  }

  if @entries.first_where(kept => kept.name == entry.name) is some(changed) {
    dialog = Dialog { question: :remove(changed), warns_of_change: true }
    @select(entry.name)
  } else {
    @close_question()
  }
}
