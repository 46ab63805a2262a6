// The state of the whole program. This module knows nothing about the screen.
import ./collection { Entry }

pub data App { entries: List<Entry>, selected: Size = 0 }

pub fn App.selection(self) -> Entry? { @entries.get(@selected) }
