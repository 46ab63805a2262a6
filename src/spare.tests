import random
import ./recording { replay }
import ./sketches { random_recording, random_room, room_a }

test "a row that the solution never enters is spare, and a crate's goal isn't" {
  made = room_a()
  top_row = List.filled_by(3, x => Square { x, y: 0 })
  expect spare_floor(made.room, Recording.of(made)) == Set.of(top_row)
}

test "floor is spare just if a wall there would leave the recording whole" {
  var rng = random.new(each(0..100))
  room = random_room(edit rng, 5, 4, 2)
  walk = random_recording(edit rng, room, 30)
  end = replay(room, walk.origin, walk.steps)
  harmless = room.open_squares().filter(square => {
    var walled = copy room
    walled.paint(square, :wall)
    room.tile(square) is :floor and replay(walled, walk.origin, walk.steps) == end
  })

  expect spare_floor(room, walk) == Set.of(harmless)
}
