// The state of the whole program. This module knows nothing about the screen.
import ./collection { Entry }
import ./game { Demo, Game }
import ./workshop { Workshop }

pub data App {
  entries: List<Entry>,
  selected: Size = 0,
  // Each of these screens that's open covers those before it.
  workshop: Workshop? = none,
  game: Game? = none,
  demo: Demo? = none,
}

pub fn App.selection(self) -> Entry? { @entries.get(@selected) }
