import random
import ./room { Tile }
import ./sketches { random_recording, random_room }

type Place = Int where 0 <= it < 4

type Action =
  | paint(Place, Place, Tile)
  | shrink(Place)
  | place(Place, Place)
  | walk(Direction, Bool)
  | cut
  | rerecord

fn edit_for(draft: Draft, action: Action) -> Edit? {
  var room = copy draft.room
  match action {
    :paint(x, y, tile) => if x < room.width { room.paint(Square { x, y }, tile) }
    :shrink(last) => room.resize(last + 1, 4)
    :place(x, y) => return :set_origin(Square { x, y })
    :walk(_, _) if draft.end.broken is not none => return none
    :walk(direction, grips) => return :add_steps([try draft.next_step(direction, grips)])
    :cut => return :cut_after(draft.sound_steps())
    :rerecord => return :set_recording(Recording.of(try draft.recording.puzzle(room)))
  }

  :set_room(room)
}

test "undo and redo pass through every version" (seed: u32, actions: List<Action>) {
  var rng = random.new(seed)
  room = random_room(edit rng, 4, 4, 2)
  var draft = Draft(room, random_recording(edit rng, room, 30))
  var versions: List<(Room, Recording)> = [(draft.room, draft.recording)]
  for action in actions {
    before = draft.end
    draft.change(edit_for(draft, action) else continue)
    versions.push((draft.room, draft.recording))
    if action is :walk(_, _) { expect draft.end.broken is none }
    if action is :cut { expect draft.end.position == before.position }
    if action is :rerecord {
      expect draft.end.broken is none and draft.end.position.figure == before.position.figure
      expect Set.of(draft.end.position.crates) == Set.of(before.position.crates)
    }
  }

  for version in reverse versions {
    expect (draft.room, draft.recording) == version
    draft.undo()
  }

  for version in versions {
    expect (draft.room, draft.recording) == version
    draft.redo()
  }
}
