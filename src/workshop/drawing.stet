// The tools that draw the room, and place the figure.
part of workshop

pub fn Workshop.move_cursor(edit self, direction: Direction) {
  claim if old @pen is some(:wall) { @lost_nothing_to((old @cursor).next(direction), old self) }

  if not @draft.room.contains(@cursor.next(direction)) { return }
  @cursor = @cursor.next(direction)
  if @pen is some(tile) { @paint(tile) }
}

// Paints the tile under the cursor, or erases it if it's there already.
pub fn Workshop.toggle(edit self, tile: Tile) {
  claim if tile is :wall { @lost_nothing_to(old @cursor, old self) }

  @pen = none
  @paint(if @draft.room.tile(@cursor) == tile { :floor } else { tile })
}

pub fn Workshop.toggle_pen(edit self) {
  @pen = if @pen is none { @draft.room.tile(@cursor) } else { none }
}

fn Workshop.paint(edit self, tile: Tile) {
  if @draft.room.tile(@cursor) != tile { @change(:paint(@cursor, tile)) }
}

pub fn Workshop.grow(edit self, columns: Int, rows: Int) {
  width = Length.of(@draft.room.width + columns) else return
  height = Length.of(@draft.room.height + rows) else return
  @change(:resize(width, height, []))
}

pub fn Workshop.place_figure(edit self) {
  if @draft.room.tile(@cursor) is not :floor {
    @notice = "The figure has to start on bare floor, since every goal starts with a crate."
  } else if @cursor != @draft.recording.origin {
    @change(:set_origin(@cursor))
  }
}
