// The tools that record steps, look back over them, cut them and mark them.
part of workshop

pub fn Workshop.walk(edit self, direction: Direction) {
  if @draft.end.broken?.step == 0 {
    @notice = if @draft.recording.steps.is_empty() {
      "First press Tab, and then f on bare floor, to start the figure there."
    } else {
      "First clear the square that the figure starts on, or undo with u."
    }
  } else if @shown_steps() < @draft.recording.steps.size {
    @notice = "To walk on from here, first press x to cut off the later steps."
  } else if @draft.next_step(direction, @is_gripping) is some(step) {
    // No solution needs the walk to the first crate, so a wall across that shouldn't break
    // anything.
    if @draft.recording.steps.is_empty() and not step.pulls {
      @change(:set_origin(@draft.recording.origin.next(direction)))
    } else {
      @change(:add_steps([step]))
    }
  }
}

pub fn Workshop.shown_steps(self) -> Size { @draft.sound_steps() - @rewound }

pub fn Workshop.shown_position(self) -> Position {
  if @rewound == 0 { return @draft.end.position }
  replay(@draft.room, @draft.recording.origin, @draft.recording.steps[..@shown_steps()]).position
}

pub fn Workshop.look_earlier(edit self) {
  if @shown_steps() > 0 { @rewound += 1 }
}

pub fn Workshop.look_later(edit self) {
  if @rewound > 0 { @rewound -= 1 }
}

pub fn Workshop.cut(edit self) {
  if @shown_steps() < @draft.recording.steps.size { @change(:cut_after(@shown_steps())) }
}

// Marks or unmarks the step that the author is looking at, and stays on it.
pub fn Workshop.toggle_mark(edit self) {
  claim if 1 <= (old self).shown_steps() <= (old @draft).left_out_steps() {
    identical(@draft, old @draft)
  }

  if 1 <= @shown_steps() <= @draft.left_out_steps() {
    @notice = "That step isn't in your solution."
    return
  }

  if @shown_steps() == 0 or not @draft.recording.steps[@shown_steps() - 1].pulls {
    @notice = "Only a pull can be part of the trick."
    return
  }

  rewound = @rewound
  @change(:toggle_mark(@shown_steps() - 1))
  @rewound = rewound
}
