// A room that's being built: its drawing, its recording, and the edits that can be undone.
import ./grid { Direction, Square }
import ./recording { Recording, Replay, Step, obstacle_to, replay }
import ./room { Length, Room, Tile }
import ./spare { is_spare, spare_wall_is_missed }

// Edits are kept for as long as the draft is, so each holds only what it changes. Undoing a
// `resize` paints the tiles that it dropped, which are `restored`.
pub type Edit =
  | paint(Square, Tile)
  | resize(Length, Length, restored: List<(Square, Tile)>)
  | set_origin(Square)
  | set_recording(Recording)
  | add_steps(List<Step>)
  | cut_after(Size)
  | toggle_mark(index: Size)

pub type Draft {
  pub readonly room: Room,
  pub readonly recording: Recording,
  pub readonly end: Replay,
  undos: List<Edit> = [],
  redos: List<Edit> = [],
}
  // What's reported about the recording is never out of date.
  claim @end == replay(@room, @recording.origin, @recording.steps)

pub fn Draft.new(room: Room, recording: Recording) -> Draft {
  Draft { room, recording, end: replay(room, recording.origin, recording.steps) }
}

// If the edit paints a square, that's all that it changes. A wall on spare floor breaks nothing.
pub spec fn Draft.has_only_painted(self, before: Draft, change: Edit) -> Bool {
  :paint(square, tile) = change else return true
  @recording == before.recording
    and every other: Square {
      other == square or @room.is_open(other) == before.room.is_open(other)
    }
    and (tile is :goal
      or before.room.goals.has(square)
      or identical(@room.goals, before.room.goals))
    and if tile is :wall and is_spare(square, before.room, before.recording) {
      @end.position == before.end.position and @end.broken == before.end.broken
    }
}

pub fn Draft.change(edit self, take change: Edit) {
  // Drawing never costs the author a step, and nor does moving the figure's start.
  claim match old change {
    :paint(_, _) | :resize(_, _, _) => @recording == old @recording
    :set_origin(origin) => @recording.origin == origin and @recording.steps == old @recording.steps
    :set_recording(recording) => @recording == recording
    :add_steps(steps) => @recording.origin == old @recording.origin
      and @recording.steps == old @recording.steps + steps
    :cut_after(count) => @recording.origin == old @recording.origin
      and @recording.steps == (old @recording.steps).first_items(count)
    :toggle_mark(toggled) => @recording.origin == old @recording.origin
      and @recording.steps.size == (old @recording.steps).size
      and every index, step in old @recording.steps {
        @recording.steps[index].direction == step.direction
          and @recording.steps[index].pulls == step.pulls
          and (@recording.steps[index].is_marked != step.is_marked) == (index == toggled)
      }
  }

  claim match old change {
    :paint(painted, tile) => every square: Square {
      @room.tile(square) == if square == painted { tile } else { (old @room).tile(square) }
    }
    :resize(width, height, _) => @room.width == width and @room.height == height
    else => identical(@room, old @room)
  }

  claim @has_only_painted(old self, old change)

  inverse = @apply(change)
  @undos.push(inverse)
  @redos.clear()
}

// These return the edit that `undo` or `redo` would make, if there is one.
pub fn Draft.next_undo(self) -> read Edit? { @undos.last() }
pub fn Draft.next_redo(self) -> read Edit? { @redos.last() }

pub fn Draft.undo(edit self) {
  claim if (old self).next_undo() is some(change) { @has_only_painted(old self, change) }

  inverse = @apply(@undos.pop() else return)
  @redos.push(inverse)
}

pub fn Draft.redo(edit self) {
  claim if (old self).next_redo() is some(change) { @has_only_painted(old self, change) }

  inverse = @apply(@redos.pop() else return)
  @undos.push(inverse)
}

// Returns the edit that undoes this one.
fn Draft.apply(edit self, take change: Edit) -> Edit {
  inverse: Edit = match take change {
    :paint(square, tile) => {
      covered = @room.tile(square)
      spec before = @room
      @room.paint(square, tile)
      proof if tile is :wall and is_spare(square, before, @recording) {
        spare_wall_is_missed(before, @room, square, @recording, @recording.steps.size)
      }

      :paint(square, covered)
    }
    :resize(width, height, restored) => {
      back = Edit.resize(@room.width, @room.height, @room.drawn_beyond(width, height))
      @room.resize(width, height)
      for (square, tile) in restored { @room.paint(square, tile) }
      back
    }
    :set_origin(origin) => :set_origin(replace(edit @recording.origin, origin))
    :set_recording(recording) => :set_recording(replace(edit @recording, recording))
    :cut_after(count) => :add_steps(@recording.steps.split_off(count))
    :add_steps(steps) => {
      count = @recording.steps.size
      @recording.steps.append(steps)
      :cut_after(count)
    }
    :toggle_mark(index) => {
      @recording.steps[index].is_marked = not @recording.steps[index].is_marked
      :toggle_mark(index)
    }
  }

  @end = replay(@room, @recording.origin, @recording.steps)
  inverse
}

// Returns how many steps come before the break, or all of them if there's none.
pub fn Draft.sound_steps(self) -> Size {
  if @end.broken is some(broken) { max(broken.step - 1, 0) } else { @recording.steps.size }
}

// Returns how many steps the solution leaves out, which are the first ones, or 0 if there's no
// solution.
pub fn Draft.left_out_steps(self) -> Size {
  claim result == match @recording.puzzle(@room) {
    some(made) => @recording.steps.size - made.solution.size
    none => 0
  }

  if @end.has_solution(@recording.steps.size) { @end.last_solved } else { 0 }
}

// Returns the step that goes this way from the end of the recording, or none if it's blocked. With
// a grip, it pulls any crate that's behind the figure.
pub fn Draft.next_step(self, direction: Direction, is_gripping: Bool) -> Step? {
  require @end.broken is none

  position = @end.position
  pulls = is_gripping and position.crates.has(position.figure.next(direction.opposite()))
  step = Step { direction, pulls }
  if obstacle_to(@room, position, step) is none { step } else { none }
}
