import random
import ./sketches { random_recording, random_room }

type Place = Int where 0 <= it < 4

type Action =
  | paint(Place, Place, Tile)
  | resize(Place, Place)
  | place(Place, Place)
  | walk(Direction, Bool)
  | cut
  | mark(u8)
  | rerecord

fn edit_for(draft: Draft, action: Action) -> Edit? {
  match action {
    :paint(x, _, _) if x >= draft.room.width => none
    :paint(_, y, _) if y >= draft.room.height => none
    :paint(x, y, tile) => :paint(Square { x, y }, tile)
    :resize(right, bottom) => :resize(right + 1, bottom + 1, [])
    :place(x, y) => :set_origin(Square { x, y })
    :walk(_, _) if draft.end.broken is not none => none
    :walk(direction, grips) => :add_steps([try draft.next_step(direction, grips)])
    :cut => :cut_after(draft.sound_steps())
    :mark(index) => if (try draft.recording.steps.get(index % 8)).pulls {
      :toggle_mark(index % 8)
    } else {
      none
    }
    :rerecord => :set_recording(Recording.of(try draft.recording.puzzle(draft.room)))
  }
}

test "undo and redo pass through every version" (seed: u32, actions: List<Action>) {
  var rng = random.new(seed)
  room = random_room(edit rng, 4, 4, 2)
  var draft = Draft(room, random_recording(edit rng, room, 30))
  var versions: List<(Room, Recording)> = [(draft.room, draft.recording)]
  for action in actions {
    before = draft.end
    draft.change(edit_for(draft, action) else continue)
    versions.push((draft.room, draft.recording))
    if action is :walk(_, _) { expect draft.end.broken is none }
    if action is :mark(_) { expect draft.end == before }
    if action is :cut { expect draft.end.position == before.position }
    if action is :rerecord {
      expect draft.end.broken is none and draft.end.position.figure == before.position.figure
      expect Set.of(draft.end.position.crates) == Set.of(before.position.crates)
    }
  }

  for version in reverse versions {
    expect (draft.room, draft.recording) == version
    draft.undo()
  }

  for version in versions {
    expect (draft.room, draft.recording) == version
    draft.redo()
  }
}
