// Starting, continuing and stopping a search, and adopting what it finds.
part of workshop

// Here and in `continue_search`, `now` is the time since the program started.
pub fn Workshop.start_search(edit self, sought: Sought, limits: Limits, now: Duration) {
  made = @finished_puzzle() else return
  if sought is :bypass and made.trick.is_empty() {
    @notice = "First mark your trick with t."
  } else {
    @inquiry = :running(Seeker(sought, made, limits), now)
  }
}

pub fn Workshop.is_searching(self) -> Bool { @inquiry is :running(_, _) }

pub fn Workshop.continue_search(edit self, now: Duration) {
  // A search whose time is up says so, even if it shows a bypass. No other says so.
  claim if old @inquiry is :running(seeker, started) {
    if now - started < seeker.limits().time {
      @inquiry is not :answered(:ran_out(:time, _))
    } else if seeker is :shortcut(_) {
      @inquiry is :answered(:ran_out(:time, :shortcut | :fewer_moves))
    } else {
      @inquiry is :answered(:ran_out(:time, :bypass))
        or (@inquiry is :answered(:bypass(_, _))
          and @notice == "The search ran out of time. There may be a shorter bypass than this one.")
    }
  }

  // One that goes on is given no more time.
  claim if old @inquiry is :running(seeker, started) and @inquiry is :running(later, since) {
    since == started and later.limits() == seeker.limits()
  }

  :running(seeker, started) = edit @inquiry else return
  answer = seeker.advance(now - started, @draft.recording) else return
  if answer is :bypass(_, true) { @notice = wording.verdict(:ran_out(:time, :shorter_bypass)) }
  @inquiry = :answered(answer)
}

pub fn Workshop.stop_search(edit self) {
  :running(seeker, _) = @inquiry else return
  @notice = wording.stopped(seeker.sought())
  @inquiry = :unasked
}

// Makes another solution the recording, with as much of the trick as it keeps.
pub fn Workshop.adopt(edit self, shortcut: Puzzle) {
  made = @draft.recording.puzzle(@draft.room) else panic("only a puzzle has a shortcut")
  @change(:set_recording(Recording.of(trick.carry_over(shortcut, made))))
  @notice = "That's your solution now. Search again to see whether it can be beaten."
}
