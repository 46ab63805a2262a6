// Helpers that read the text of a screen of 80 by 24.

// The two answers that are good news.
pub const shortest =
  "Your solution is the shortest. No way has fewer pushes, or as many in fewer moves."

pub const holds = "Your trick holds. Every solution makes every marked push."

// The room is drawn in these columns, to the left of the keys.
const room_columns = 54

// Returns the column and the row of each place that shows the text, below the title.
fn places_of(screen: Str, text: Str) -> List<(Int, Int)> {
  var places = List<(Int, Int)>()
  for row, line in screen.lines()[1..] {
    for at in 0..line.size {
      if line.bytes[at..].starts_with(text) { places.push((line[..at].char_count(), row)) }
    }
  }

  places
}

fn first_place_in_room(screen: Str, text: Str) -> (Int, Int) {
  places_of(screen, text).first_where(((column, _)) => column < room_columns)
    else panic("{text} isn't in the room")
}

// Returns the square that's drawn at this place, by counting from the corner of the outer wall.
fn square_at(screen: Str, place: (Int, Int), is_large: Bool) -> (Int, Int) {
  (left, top) = first_place_in_room(screen, "█")
  (width, height) = if is_large { (4, 2) } else { (2, 1) }
  ((place.0 - left) / width - 1, (place.1 - top) / height - 1)
}

// Returns the first square that shows the text.
pub fn square_showing(screen: Str, text: Str, is_large: Bool = true) -> (Int, Int) {
  square_at(screen, first_place_in_room(screen, text), is_large)
}

// Returns every such square, in reading order.
fn squares_showing(screen: Str, text: Str, is_large: Bool) -> List<(Int, Int)> {
  Set.of(places_of(screen, text).map(place => square_at(screen, place, is_large))).keys()
}

pub fn dotted_squares(screen: Str, is_large: Bool = true) -> List<(Int, Int)> {
  squares_showing(screen, "•", is_large)
}

pub fn is_shaded(screen: Str, x: Int, y: Int) -> Bool {
  squares_showing(screen, "░", is_large: true).has((x, y))
}

pub fn title_of(screen: Str) -> Text { screen.lines()[0].trim() }

pub fn tape_row(screen: Str) -> Int {
  screen.lines().find_where(line => line.starts_with("Step ")) else panic("there's no tape")
}

pub fn tape_of(screen: Str) -> Text { screen.lines()[tape_row(screen)].trim() }

// Returns the numbers of the steps that the tape sets apart.
pub fn marked_steps(screen: Str) -> List<Int> {
  arrows = (tape_of(screen).words().last() else "").char_list()
  List.filled_by(arrows.size, i => i + 1).filter(step => arrows[step - 1] is '⇑' | '⇓' | '⇐' | '⇒')
}

// Returns the words below the tape of steps, on one line.
pub fn status_of(screen: Str) -> Text {
  screen.lines()[tape_row(screen) + 1..].join(" ").words().list().join(" ")
}

// Returns the words in the workshop's dialog, on one line.
pub fn dialog_of(screen: Str) -> Text {
  screen.lines().filter_map(line => line.split_text("│").get(1)).join(" ").words().list().join(" ")
}
