// The rules of the game, as a player meets them.
import ./grid { Direction, Square }
import ./room { Room }

// Where everything that can move is.
pub data Position { figure: Square, crates: List<Square> }

// A push of whichever crate is on the square `from`.
pub data Push { from: Square, direction: Direction }

// Nothing is in a wall, and no two things share a square.
pub spec fn fits(room: Room, position: Position) -> Bool {
  room.is_open(position.figure) and every i, crate in position.crates {
    room.is_open(crate)
      and crate != position.figure
      and every j in 0..i { position.crates[j] != crate }
  }
}

pub fn is_solved(room: Room, position: Position) -> Bool {
  position.crates.all(crate => room.goals.has(crate))
    and room.goals.all(goal => position.crates.has(goal))
}

// Returns the position after the figure walks one square, pushing any crate that's there. Returns
// none if that move isn't legal.
pub fn moved(room: Room, position: Position, direction: Direction) -> Position? {
  require room.is_open(position.figure)
  claim if result is some(after) and fits(room, position) { fits(room, after) }

  // Only a wall stops a move, or a crate with a wall or another crate beyond it.
  spec ahead = position.figure.next(direction)
  claim (result is not none)
    == (room.is_open(ahead)
      and (not position.crates.has(ahead)
        or (room.is_open(ahead.next(direction))
          and not position.crates.has(ahead.next(direction)))))

  // Only the crate that the figure walks into moves, and it goes straight on.
  claim if result is some(after) and fits(room, position) {
    after.figure == position.figure.next(direction)
      and after.crates.size == position.crates.size
      and every i, crate in position.crates {
        after.crates[i] == if crate == after.figure { crate.next(direction) } else { crate }
      }
  }

  figure = position.figure.next(direction)
  if not room.is_open(figure) { return none }

  var crates = copy position.crates
  if crates.find(figure) is some(pushed) {
    beyond = figure.next(direction)
    if not room.is_open(beyond) or crates.has(beyond) { return none }
    crates[pushed] = beyond
  }

  Position { figure, crates }
}

// Every move is legal, and the room is solved by the last one and no sooner.
pub spec fn solves(room: Room, position: Position, moves: [Direction]) -> Bool {
  if not room.is_open(position.figure) { return false }
  first = moves.first() else return is_solved(room, position)
  not is_solved(room, position)
    and moved(room, position, first) is some(after)
    and solves(room, after, moves[1..])
}

// How many of the moves push a crate, up to any that isn't legal.
pub spec fn push_count(room: Room, position: Position, moves: [Direction]) -> Int {
  claim 0 <= result <= moves.size

  if not room.is_open(position.figure) { return 0 }
  first = moves.first() else return 0
  after = moved(room, position, first) else return 0
  push_count(room, after, moves[1..]) + if position.crates.has(after.figure) { 1 } else { 0 }
}

// The push that each move makes, if it makes one, up to any move that isn't legal.
pub spec fn pushes_made(room: Room, position: Position, moves: [Direction]) -> [Push?] {
  claim result.size <= moves.size
  claim every made in result {
    if made is some(push) { room.is_open(push.from) }
  }

  if not room.is_open(position.figure) { return [] }
  first = moves.first() else return []
  after = moved(room, position, first) else return []
  push: Push? = if position.crates.has(after.figure) {
    Push { from: after.figure, direction: first }
  } else {
    none
  }

  [push] + pushes_made(room, after, moves[1..])
}

pub spec fn makes(room: Room, position: Position, moves: [Direction], push: Push) -> Bool {
  pushes_made(room, position, moves).has(push)
}

pub spec fn avoids(room: Room, position: Position, moves: [Direction], banned: Push?) -> Bool {
  not (banned is some(push) and makes(room, position, moves, push))
}
