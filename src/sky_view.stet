// The star field, with the plate over it.
import extra/tui { Color, Frame, Style }
import ./app { App }
import ./bench { Bench }
import ./marks { Mark, night }
import ./optics { Slit }
import ./projection { Direction, Plane }

const metal: Color = :numbered(236)
const rim: Color = :numbered(246)
const top_rim: Color = :numbered(44)

// Lines are drawn with Braille, whose 2 by 4 dots in a cell are about square. These are their bits.
const dot_bits: [[u8; 2]; 4] = [[0x01, 0x08], [0x02, 0x10], [0x04, 0x20], [0x40, 0x80]]

data Cell {
  is_metal: Bool = false,
  dots: u8 = 0,
  dot_color: Color = :usual,
  mark: Mark? = none,
  is_selected: Bool = false,
}

// The cells, and how the sky maps to their dots, which are counted from the top left.
type Chart { columns: Size, rows: Size, cells: List<Cell>, plane: Plane, arcseconds_per_dot: F64 }

pub fn draw(edit frame: Frame, state: App) {
  if frame.columns == 0 or frame.rows == 0 { return }
  work = state.bench
  var chart = Chart {
    columns: frame.columns,
    rows: frame.rows,
    cells: List.filled(frame.columns * frame.rows, Cell {}),
    plane: state.camera.plane(),
    arcseconds_per_dot: state.camera.span(work.device)
      / F64(min(2 * frame.columns, 4 * frame.rows)),
  }

  chart.draw_plate(work)
  chart.draw_sources(work)
  if chart.cell_of(work.catalog.directions[state.selected()]) is some(at) {
    chart.cells[at].mark = Mark.of(work, state.selected())
    chart.cells[at].is_selected = true
  }

  for at, cell in chart.cells {
    paint(edit frame, at % chart.columns, at / chart.columns, cell)
  }
}

// Each dot is taken back to the plate, so the work depends on the screen and not on the zoom.
fn Chart.draw_plate(edit self, work: Bench) {
  plate = Plane.at(work.survey.pose)
  half_width = F64(work.device.plate_width_arcsec) / 2.0
  half_height = F64(work.device.plate_height_arcsec) / 2.0
  reach = @arcseconds_per_dot / 2.0
  for down in 0..4 * @rows {
    for across in 0..2 * @columns {
      (x, y) = plate.project(@direction_of(across, down)) else continue
      (past_side, past_end) = (x.abs() - half_width, y.abs() - half_height)
      if past_side > reach or past_end > reach { continue }

      edit cell = @cells[down / 4 * @columns + across / 2]
      if down % 4 == 2 and across % 2 == 1 { cell.is_metal = true }
      if past_side > -reach or past_end > -reach {
        cell.add_dot(across, down, if past_end > -reach and y > 0.0 { top_rim } else { rim })
      } else if work.to_cut.first_where(slit => is_in_slit(work, slit, x, y, reach)) is some(slit) {
        cell.add_dot(
          across,
          down,
          if slit.source.kind is :star { Mark.star_box.color } else { Mark.slit.color },
        )
      }
    }
  }
}

// A slit that's only a few dots long is left to its symbol.
fn is_in_slit(work: Bench, slit: Slit, x: F64, y: F64, reach: F64) -> Bool {
  half_length = F64(slit.length(work.device)) / 2.0
  half_length > 4.0 * reach
    and (y - F64(slit.at.y)).abs() <= half_length
    and (x - F64(slit.at.x)).abs()
      <= max(F64(optics.slit_width(work.device, slit.source)) / 2.0, reach)
}

fn Chart.draw_sources(edit self, work: Bench) {
  for index, direction in work.catalog.directions {
    at = @cell_of(direction) else continue
    source = work.catalog.sources[index]
    is_observed = work.observed.has(source.name)
    @add_mark(at, if is_observed { :observed } else { Mark.without_slit(work.catalog, source) })
  }

  for name in work.design.slits.map(slit => slit.source.name) + work.survey.pin_names() {
    index = work.catalog.find(name) else continue  // A pin may outlast its target.
    at = @cell_of(work.catalog.directions[index]) else continue
    @add_mark(at, Mark.of(work, index))
  }
}

// Where sources share a cell, the mark that's latest in Mark's table shows.
fn Chart.add_mark(edit self, at: Size, mark: Mark) {
  if @cells[at].mark is some(earlier) and Int(earlier) > Int(mark) { return }
  @cells[at].mark = mark
}

fn Chart.cell_of(self, direction: Direction) -> Size? {
  (x, y) = try @plane.project(direction)
  column = try ((x / @arcseconds_per_dot + F64(@columns)) / 2.0).floor().to_int(0, @columns - 1)
  row = try ((F64(2 * @rows) - y / @arcseconds_per_dot) / 4.0).floor().to_int(0, @rows - 1)
  row * @columns + column
}

fn Chart.direction_of(self, across: Int, down: Int) -> Direction {
  (x, y) = (F64(across - @columns) + 0.5, F64(2 * @rows - down) - 0.5)
  @plane.unproject(x * @arcseconds_per_dot, y * @arcseconds_per_dot)
}

fn Cell.add_dot(edit self, across: Size, down: Size, color: Color) {
  @dots |= dot_bits[down % 4][across % 2]
  @dot_color = color
}

fn paint(edit frame: Frame, column: Int, row: Int, cell: Cell) {
  style = Style { background: if cell.is_metal { metal } else { night }, reverse: cell.is_selected }

  if cell.mark is some(mark) {
    frame.put(column, row, mark.symbol, Style { ..style, color: mark.color })
  } else if cell.dots != 0 {
    braille = Char.of(0x2800 + u32(cell.dots)) else panic("it's in the Braille block")
    frame.put(column, row, "{braille}", Style { ..style, color: cell.dot_color })
  } else {
    frame.put(column, row, " ", style)
  }
}
