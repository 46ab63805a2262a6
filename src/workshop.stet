// A draft and what's known about it, which every edit keeps in step. The tools are in its parts.
part workshop/drawing, workshop/pulling, workshop/searching, proofs/workshop

import ./collection { Entry }
import ./distances
import ./draft { Draft, Edit }
import ./grid { Direction, Square }
import ./inquiry { Inquiry, Seeker }
import ./puzzle { Puzzle }
import ./recording { Recording, replay }
import ./room { Length, Room, Tile }
import ./rules { Position }
import ./search { Limits }
import ./spare { is_spare }
import ./trick { Sought }
import ./wording

pub type Mode = drawing | pulling
type Revision = change(Edit) | undo | redo

pub type Workshop {
  pub readonly draft: Draft,
  pub readonly saved_as: Entry?,
  // The draft as it was when it was opened or last saved.
  baseline: (Room, Recording),
  pub readonly dead: Set<Square>,
  pub readonly mode: Mode = :drawing,
  pub readonly cursor: Square,
  // While the pen is down, the cursor paints this wherever it goes.
  pub readonly pen: Tile? = none,
  pub is_gripping: Bool = true,
  // How many steps back from the end, or from the break, the author is looking.
  rewound: Size = 0,
  // What's known about shortcuts or bypasses in the draft as it is now.
  pub readonly inquiry: Inquiry = :unasked,
  // The answer to the last key, if it needs one.
  pub notice: Text = "",
}
  // The shading, a search and its answer are all about the draft as it is now.
  claim distances.are_dead(@draft.room, @dead)
  claim if @inquiry is not :unasked {
    @draft.recording.puzzle(@draft.room) is some(made)
      and @inquiry.is_true_of(made, @draft.recording)
  }
  // No tool costs the author a step, apart from those that are meant to.
  claim every pub method except [cut, undo, redo, adopt] {
    (old @draft.recording).unmarked().is_prefix_of(@draft.recording.unmarked())
  }
  // Nor does any other make or lose a mark on those steps.
  claim every pub method except [cut, undo, redo, adopt, toggle_mark] {
    (old @draft.recording.steps).is_prefix_of(@draft.recording.steps)
  }
  // Only a change to the draft costs the author a search or its answer.
  claim every pub method except [start_search, continue_search, stop_search] {
    if identical(@draft, old @draft) { identical(@inquiry, old @inquiry) }
  }

// If the wall went on spare floor, the recording is whole and unchanged, and good news stays.
spec fn Workshop.lost_nothing_to(self, wall: Square, before: Workshop) -> Bool {
  if not is_spare(wall, before.draft.room, before.draft.recording) { return true }
  @draft.recording == before.draft.recording
    and @draft.end.broken is none
    and @draft.end.position == before.draft.end.position
    and (identical(@inquiry, before.inquiry) or before.inquiry is not :answered(:good_news(_)))
}

pub fn Workshop.blank() -> Workshop {
  Workshop.of(Draft(Room(7, 6), Recording { origin: Square { x: 0, y: 0 } }), none)
}

pub fn Workshop.open(entry: Entry) -> Workshop {
  Workshop.of(Draft(entry.puzzle.room, Recording.of(entry.puzzle)), entry)
}

fn Workshop.of(take draft: Draft, saved_as: Entry?) -> Workshop {
  cursor = Square { x: draft.room.width / 2, y: draft.room.height / 2 }
  Workshop {
    saved_as,
    baseline: (draft.room, draft.recording),
    dead: distances.dead_squares(draft.room),
    cursor,
    draft,
  }
}

pub fn Workshop.has_changes(self) -> Bool {
  @draft.room != @baseline.0 or @draft.recording != @baseline.1
}

pub fn Workshop.mark_saved(edit self, entry: Entry) {
  @saved_as = entry
  @baseline = (@draft.room, @draft.recording)
  @notice = "Saved, with a solution of {entry.puzzle.score()}."
}

pub fn Workshop.switch_mode(edit self) {
  @mode = if @mode is :drawing { :pulling } else { :drawing }
  @pen = none
}

fn Workshop.change(edit self, take change: Edit) { @revise(:change(change)) }

pub fn Workshop.undo(edit self) {
  claim if (old @draft).next_undo() is some(:paint(wall, :wall)) {
    @lost_nothing_to(wall, old self)
  }

  @revise(:undo)
}

pub fn Workshop.redo(edit self) {
  claim if (old @draft).next_redo() is some(:paint(wall, :wall)) {
    @lost_nothing_to(wall, old self)
  }

  @revise(:redo)
}

// Every change to the draft goes through here, so that nothing worked out from it goes stale.
fn Workshop.revise(edit self, take revision: Revision) {
  keeps_answer = match revision {
    :change(change) => @inquiry.outlasts(change)
    :undo => @inquiry.outlasts(@draft.next_undo() else return)
    :redo => @inquiry.outlasts(@draft.next_redo() else return)
  }

  room = @draft.room
  match take revision {
    :change(change) => @draft.change(change)
    :undo => @draft.undo()
    :redo => @draft.redo()
  }

  proof findings_carry_over(old self, @draft, keeps_answer)
  if @draft.room != room { @dead = distances.dead_squares(@draft.room) }
  @cursor.x = min(@cursor.x, @draft.room.width - 1)
  @cursor.y = min(@cursor.y, @draft.room.height - 1)
  @rewound = 0
  if not keeps_answer { @inquiry = :unasked }
}

// Returns the draft as a puzzle, or leaves a notice of why it isn't one yet.
pub fn Workshop.finished_puzzle(edit self) -> Puzzle? {
  made = @draft.recording.puzzle(@draft.room)
  if made is none {
    @notice = if @draft.end.broken is none {
      "There's no puzzle yet. Pull a crate off its goal first."
    } else {
      "Mend the recording first."
    }
  }

  made
}

// Returns what the author is told if the solution leaves out steps.
pub fn Workshop.left_out_warning(self) -> Text? {
  claim (result is not none)
    == (@draft.recording.puzzle(@draft.room) is some(made)
      and made.solution.size < @draft.recording.steps.size)

  count = @draft.left_out_steps()
  if count == 0 { return none }
  "Your solution leaves out steps 1 to {count}. Saving doesn't keep them."
}
