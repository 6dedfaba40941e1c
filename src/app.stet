// What the observer is working on. This module knows nothing about the screen.
import ./catalog { Catalog }

pub type App { pub readonly catalog: Frozen<Catalog>, pub readonly selected: Size = 0 }

pub fn App.new(take sources: Catalog) -> App { App { catalog: Frozen.of(sources) } }

// Moves the selection down the list, or up if `rows` is negative, and stops at its ends.
pub fn App.select_by(edit self, rows: Int) {
  @selected = (@selected + rows).clamp(0, @catalog.sources.size - 1)
}
