// The list of targets and stars.
import extra/tui { Frame, Style }
import ./app { App }
import ./bench { Status }
import ./marks { Mark }

const status_width = 9

// Keeps the selected line in the middle, except near the ends of the list.
pub fn draw(edit frame: Frame, state: App) {
  first = max(min(state.line - frame.rows / 2, state.list.size - frame.rows), 0)
  for line in first..min(first + frame.rows, state.list.size) {
    draw_line(edit frame, line - first, state, line)
  }
}

fn draw_line(edit frame: Frame, row: Int, state: App, line: Size) {
  source = state.bench.catalog.sources[state.list[line]]
  status = state.bench.status(state.list[line])
  mark = Mark.of(state.bench, state.list[line])
  style = Style {
    color: if mark is :target | :prized | :star { :usual } else { mark.color },
    dim: status is :blocked(_),
    reverse: line == state.line,
  }

  worth = if source.kind is :star { "" } else { "{source.priority}" }
  right = " {worth} {status_label(status).pad_end(status_width)}"
  name_width = max(frame.columns - right.size - 2, 0)
  frame.put(0, row, " ".repeat(frame.columns), style)
  frame.put(0, row, mark.symbol, Style {
    ..style,
    color: if style.reverse { style.color } else { mark.color },
  })

  frame.put(2, row, tui.truncate(source.name, name_width), style)
  frame.put(name_width + 2, row, right, style)
}

fn status_label(status: Status) -> Text {
  match status {
    :chosen(_) => "cut"
    :pinned(_) => "pinned"
    :broken_pin(_) => "NOT HELD"
    :observed(plate) => "plate {plate}"
    :blocked(obstacle) => obstacle.label
    :passed_over(_) => ""
  }
}
