// The list of targets and stars.
import extra/tui { Frame, Style }
import ./app { App }

// Keeps the selected row in the middle, except near the ends of the list.
pub fn draw(edit frame: Frame, state: App) {
  count = state.catalog.sources.size
  first = max(min(state.selected - frame.rows / 2, count - frame.rows), 0)
  for line in first..min(first + frame.rows, count) {
    source = state.catalog.sources[line]
    worth = if source.kind is :star { "star" } else { "{source.priority}" }
    style = Style { reverse: line == state.selected }
    frame.put(0, line - first, "{source.name} {worth}", style)
  }
}
