// Why a wall stops the moves whose trail crosses it.
part of trick

proof fn trail_is_open(room: Room, position: Position, moves: [Direction], squares: [Square]) {
  require is_trail(squares, position.figure, moves)
  claim if solves(room, position, moves) {
    every square in squares { room.is_open(square) }
  }

  decreases moves.size

  if room.is_open(position.figure) and moves.first() is some(first) {
    if moved(room, position, first) is some(after) {
      trail_is_open(room, after, moves[1..], squares[1..])
    }
  }
}
