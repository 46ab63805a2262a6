// The author's tools, and what each does to the draft.
part proofs/workshop

import ./collection { Entry }
import ./distances
import ./draft { Draft, Edit }
import ./grid { Direction, Square }
import ./inquiry { Inquiry, Seeker }
import ./puzzle { Puzzle }
import ./recording { Recording, replay }
import ./room { Length, Room, Tile }
import ./rules { Position }
import ./search { Limits }
import ./spare { is_spare }
import ./trick { Sought }
import ./wording

pub type Mode = drawing | pulling
type Revision = change(Edit) | undo | redo

pub type Workshop {
  pub readonly draft: Draft,
  pub readonly saved_as: Entry?,
  // The draft as it was when it was opened or last saved.
  baseline: (Room, Recording),
  pub readonly dead: Set<Square>,
  pub readonly mode: Mode = :drawing,
  pub readonly cursor: Square,
  // While the pen is down, the cursor paints this wherever it goes.
  pub readonly pen: Tile? = none,
  pub is_gripping: Bool = true,
  // How many steps back from the end, or from the break, the author is looking.
  rewound: Size = 0,
  // What's known about shortcuts or bypasses in the draft as it is now.
  pub readonly inquiry: Inquiry = :unasked,
  // The answer to the last key, if it needs one.
  pub notice: Text = "",
}
  // The shading, a search and its answer are all about the draft as it is now.
  claim distances.are_dead(@draft.room, @dead)
  claim if @inquiry is not :unasked {
    @draft.recording.puzzle(@draft.room) is some(made)
      and @inquiry.is_true_of(made, @draft.recording)
  }
  // No tool costs the author a step, apart from those that are meant to.
  claim every pub method except [cut, undo, redo, adopt] {
    (old @draft.recording).unmarked().is_prefix_of(@draft.recording.unmarked())
  }
  // Nor does any other make or lose a mark on those steps.
  claim every pub method except [cut, undo, redo, adopt, toggle_mark] {
    (old @draft.recording.steps).is_prefix_of(@draft.recording.steps)
  }
  // Only a change to the draft costs the author a search or its answer.
  claim every pub method except [start_search, continue_search, stop_search] {
    if identical(@draft, old @draft) { identical(@inquiry, old @inquiry) }
  }

// If the wall went on spare floor, the recording is whole and unchanged, and good news stays.
spec fn Workshop.lost_nothing_to(self, wall: Square, before: Workshop) -> Bool {
  if not is_spare(wall, before.draft.room, before.draft.recording) { return true }
  @draft.recording == before.draft.recording
    and @draft.end.broken is none
    and @draft.end.position == before.draft.end.position
    and (identical(@inquiry, before.inquiry) or before.inquiry is not :answered(:good_news(_)))
}

pub fn Workshop.blank() -> Workshop {
  Workshop.of(Draft(Room(7, 6), Recording { origin: Square { x: 0, y: 0 } }), none)
}

pub fn Workshop.open(entry: Entry) -> Workshop {
  Workshop.of(Draft(entry.puzzle.room, Recording.of(entry.puzzle)), entry)
}

fn Workshop.of(take draft: Draft, saved_as: Entry?) -> Workshop {
  cursor = Square { x: draft.room.width / 2, y: draft.room.height / 2 }
  Workshop {
    saved_as,
    baseline: (draft.room, draft.recording),
    dead: distances.dead_squares(draft.room),
    cursor,
    draft,
  }
}

pub fn Workshop.has_changes(self) -> Bool {
  @draft.room != @baseline.0 or @draft.recording != @baseline.1
}

pub fn Workshop.mark_saved(edit self, entry: Entry) {
  @saved_as = entry
  @baseline = (@draft.room, @draft.recording)
  @notice = "Saved, with a solution of {entry.puzzle.score()}."
}

pub fn Workshop.switch_mode(edit self) {
  @mode = if @mode is :drawing { :pulling } else { :drawing }
  @pen = none
}

fn Workshop.change(edit self, take change: Edit) { @revise(:change(change)) }

pub fn Workshop.undo(edit self) {
  claim if (old @draft).next_undo() is some(:paint(wall, :wall)) {
    @lost_nothing_to(wall, old self)
  }

  @revise(:undo)
}

pub fn Workshop.redo(edit self) {
  claim if (old @draft).next_redo() is some(:paint(wall, :wall)) {
    @lost_nothing_to(wall, old self)
  }

  @revise(:redo)
}

// Every change to the draft goes through here, so that nothing worked out from it goes stale.
fn Workshop.revise(edit self, take revision: Revision) {
  keeps_answer = match revision {
    :change(change) => @inquiry.outlasts(change)
    :undo => @inquiry.outlasts(@draft.next_undo() else return)
    :redo => @inquiry.outlasts(@draft.next_redo() else return)
  }

  room = @draft.room
  match take revision {
    :change(change) => @draft.change(change)
    :undo => @draft.undo()
    :redo => @draft.redo()
  }

  proof findings_carry_over(old self, @draft, keeps_answer)
  if @draft.room != room { @dead = distances.dead_squares(@draft.room) }
  @cursor.x = min(@cursor.x, @draft.room.width - 1)
  @cursor.y = min(@cursor.y, @draft.room.height - 1)
  @rewound = 0
  if not keeps_answer { @inquiry = :unasked }
}

pub fn Workshop.move_cursor(edit self, direction: Direction) {
  claim if old @pen is some(:wall) { @lost_nothing_to((old @cursor).next(direction), old self) }

  if not @draft.room.contains(@cursor.next(direction)) { return }
  @cursor = @cursor.next(direction)
  if @pen is some(tile) { @paint(tile) }
}

// Paints the tile under the cursor, or erases it if it's there already.
pub fn Workshop.toggle(edit self, tile: Tile) {
  claim if tile is :wall { @lost_nothing_to(old @cursor, old self) }

  @pen = none
  @paint(if @draft.room.tile(@cursor) == tile { :floor } else { tile })
}

pub fn Workshop.toggle_pen(edit self) {
  @pen = if @pen is none { @draft.room.tile(@cursor) } else { none }
}

fn Workshop.paint(edit self, tile: Tile) {
  if @draft.room.tile(@cursor) != tile { @change(:paint(@cursor, tile)) }
}

pub fn Workshop.grow(edit self, columns: Int, rows: Int) {
  width = Length.of(@draft.room.width + columns) else return
  height = Length.of(@draft.room.height + rows) else return
  @change(:resize(width, height, []))
}

pub fn Workshop.place_figure(edit self) {
  if @draft.room.tile(@cursor) is not :floor {
    @notice = "The figure has to start on bare floor, since every goal starts with a crate."
  } else if @cursor != @draft.recording.origin {
    @change(:set_origin(@cursor))
  }
}

pub fn Workshop.walk(edit self, direction: Direction) {
  if @draft.end.broken?.step == 0 {
    @notice = if @draft.recording.steps.is_empty() {
      "First press Tab, and then f on bare floor, to start the figure there."
    } else {
      "First clear the square that the figure starts on, or undo with u."
    }
  } else if @shown_steps() < @draft.recording.steps.size {
    @notice = "To walk on from here, first press x to cut off the later steps."
  } else if @draft.next_step(direction, @is_gripping) is some(step) {
    // No solution needs the walk to the first crate, so a wall across that shouldn't break
    // anything.
    if @draft.recording.steps.is_empty() and not step.pulls {
      @change(:set_origin(@draft.recording.origin.next(direction)))
    } else {
      @change(:add_steps([step]))
    }
  }
}

pub fn Workshop.shown_steps(self) -> Size { @draft.sound_steps() - @rewound }

pub fn Workshop.shown_position(self) -> Position {
  if @rewound == 0 { return @draft.end.position }
  replay(@draft.room, @draft.recording.origin, @draft.recording.steps[..@shown_steps()]).position
}

pub fn Workshop.look_earlier(edit self) {
  if @shown_steps() > 0 { @rewound += 1 }
}

pub fn Workshop.look_later(edit self) {
  if @rewound > 0 { @rewound -= 1 }
}

pub fn Workshop.cut(edit self) {
  if @shown_steps() < @draft.recording.steps.size { @change(:cut_after(@shown_steps())) }
}

// Marks or unmarks the step that the author is looking at, and stays on it.
pub fn Workshop.toggle_mark(edit self) {
  claim if 1 <= (old self).shown_steps() <= (old @draft).left_out_steps() {
    identical(@draft, old @draft)
  }

  if 1 <= @shown_steps() <= @draft.left_out_steps() {
    @notice = "That step isn't in your solution."
    return
  }

  if @shown_steps() == 0 or not @draft.recording.steps[@shown_steps() - 1].pulls {
    @notice = "Only a pull can be part of the trick."
    return
  }

  rewound = @rewound
  @change(:toggle_mark(@shown_steps() - 1))
  @rewound = rewound
}

// Returns the draft as a puzzle, or leaves a notice of why it isn't one yet.
pub fn Workshop.finished_puzzle(edit self) -> Puzzle? {
  made = @draft.recording.puzzle(@draft.room)
  if made is none {
    @notice = if @draft.end.broken is none {
      "There's no puzzle yet. Pull a crate off its goal first."
    } else {
      "Mend the recording first."
    }
  }

  made
}

// Returns what the author is told if the solution leaves out steps.
pub fn Workshop.left_out_warning(self) -> Text? {
  claim (result is not none)
    == (@draft.recording.puzzle(@draft.room) is some(made)
      and made.solution.size < @draft.recording.steps.size)

  count = @draft.left_out_steps()
  if count == 0 { return none }
  "Your solution leaves out steps 1 to {count}. Saving doesn't keep them."
}

// Here and in `continue_search`, `now` is the time since the program started.
pub fn Workshop.start_search(edit self, sought: Sought, limits: Limits, now: Duration) {
  made = @finished_puzzle() else return
  if sought is :bypass and made.trick.is_empty() {
    @notice = "First mark your trick with t."
  } else {
    @inquiry = :running(Seeker(sought, made, limits), now)
  }
}

pub fn Workshop.is_searching(self) -> Bool { @inquiry is :running(_, _) }

pub fn Workshop.continue_search(edit self, now: Duration) {
  // A search whose time is up says so, even if it shows a bypass. No other says so.
  claim if old @inquiry is :running(seeker, started) {
    if now - started < seeker.limits().time {
      @inquiry is not :answered(:ran_out(:time, _))
    } else if seeker is :shortcut(_) {
      @inquiry is :answered(:ran_out(:time, :shortcut | :fewer_moves))
    } else {
      @inquiry is :answered(:ran_out(:time, :bypass))
        or (@inquiry is :answered(:bypass(_, _))
          and @notice == "The search ran out of time. There may be a shorter bypass than this one.")
    }
  }

  // One that goes on is given no more time.
  claim if old @inquiry is :running(seeker, started) and @inquiry is :running(later, since) {
    since == started and later.limits() == seeker.limits()
  }

  :running(seeker, started) = edit @inquiry else return
  answer = seeker.advance(now - started, @draft.recording) else return
  if answer is :bypass(_, true) { @notice = wording.verdict(:ran_out(:time, :shorter_bypass)) }
  @inquiry = :answered(answer)
}

pub fn Workshop.stop_search(edit self) {
  :running(seeker, _) = @inquiry else return
  @notice = wording.stopped(seeker.sought())
  @inquiry = :unasked
}

// Makes another solution the recording, with as much of the trick as it keeps.
pub fn Workshop.adopt(edit self, shortcut: Puzzle) {
  made = @draft.recording.puzzle(@draft.room) else panic("only a puzzle has a shortcut")
  @change(:set_recording(Recording.of(trick.carry_over(shortcut, made))))
  @notice = "That's your solution now. Search again to see whether it can be beaten."
}
