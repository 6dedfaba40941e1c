// The detector, with each slit's stripe. It's dim outside the colors that its target asks for.
import extra/tui { Color, Frame, Style }
import ./app { App }
import ./instrument { Instrument }
import ./marks { Mark, night }
import ./optics { Slit }
import ./units { Band }

// The columns that are left of the picture, for the selection's arrow and the marks.
const gutter = 2

// These stand for the filter's range from end to end, even if it's in the infrared.
const rainbow: [(F64, F64, F64); 7] = [
  (150.0, 70.0, 255.0),
  (60.0, 110.0, 255.0),
  (0.0, 210.0, 220.0),
  (50.0, 220.0, 70.0),
  (245.0, 225.0, 40.0),
  (255.0, 140.0, 20.0),
  (245.0, 45.0, 45.0),
]

// The picture has two lines in each row of cells, counted from the top.
pub fn draw(edit frame: Frame, state: App) {
  (work, width, height) = (state.bench, frame.columns - gutter, 2 * frame.rows)
  if width <= 0 or height == 0 { return }
  var light = List<Color?>.filled(width * height, none)

  // Stars go first, since a target should show if the screen is too small to keep them apart.
  for slit in work.to_cut.sorted_by(slit => slit.source.kind is :target) {
    for line in 0..height {
      if not lights(work.device, slit, line, height) { continue }
      for column in 0..width {
        light[line * width + column] = color_at(work.device, slit, column, width)
      }
    }
  }

  for row in 0..frame.rows {
    for column in 0..width {
      upper = light[2 * row * width + column]
      paint(edit frame, gutter + column, row, upper, light[(2 * row + 1) * width + column])
    }
  }

  draw_gutter(edit frame, state)
}

fn draw_gutter(edit frame: Frame, state: App) {
  (work, height) = (state.bench, 2 * frame.rows)
  for slit in work.to_cut {
    is_pinned = work.survey.is_pinned(slit.source.name)
    if not is_pinned and slit.source.kind is :target { continue }
    mark: Mark = if is_pinned { :pinned } else { :star_box }
    frame.put(1, middle_line(work.device, slit, height) / 2, mark.symbol, mark.style())
  }

  (slit, arrow) = match work.status(state.selected()) {
    :chosen(cut) | :pinned(cut) => (cut, "▸")
    :passed_over(wanted) => (wanted, "▹")
    :broken_pin(_) | :observed(_) | :blocked(_) => return
  }

  frame.put(0, middle_line(work.device, slit, height) / 2, arrow, Style { bold: true })
}

// Every stripe has at least the line that its middle is on.
fn lights(device: Instrument, slit: Slit, line: Int, height: Int) -> Bool {
  row = (2 * (height - line) - 1) * device.rows / (2 * height)
  line == middle_line(device, slit, height) or slit.first_row <= row < slit.end_row
}

fn middle_line(device: Instrument, slit: Slit, height: Int) -> Int {
  height - 1 - (slit.first_row + slit.end_row) * height / (2 * device.rows)
}

fn color_at(device: Instrument, slit: Slit, column: Int, width: Int) -> Color? {
  size = F64(device.columns) / F64(width)
  (left, right) = (F64(column) * size, F64(column + 1) * size)
  (blue, red) = extent(device, slit, device.filter_nm)
  if right < blue or left > red { return none }
  if slit.source.kind is :star { return :numbered(244) }

  (needed_blue, needed_red) = extent(device, slit, slit.source.colors else device.filter_nm)
  brightness = if right >= needed_blue and left <= needed_red { 1.0 } else { 0.35 }
  hue(if red > blue { ((left + right) / 2.0 - blue) / (red - blue) } else { 0.5 }, brightness)
}

fn extent(device: Instrument, slit: Slit, band: Band) -> (F64, F64) {
  (optics.column_of(device, slit.at, band.blue), optics.column_of(device, slit.at, band.red))
}

// `share` is 0 at the blue end and 1 at the red, or a little beyond in the cells at the ends.
fn hue(share: F64, brightness: F64) -> Color {
  place = share.clamp(0.0, 1.0) * F64(rainbow.size - 1)
  stop = place.floor().to_int_clamped(0, rainbow.size - 2)
  (from, to, part) = (rainbow[stop], rainbow[stop + 1], place - F64(stop))
  :rgb(
    channel(from.0, to.0, part, brightness),
    channel(from.1, to.1, part, brightness),
    channel(from.2, to.2, part, brightness),
  )
}

fn channel(from: F64, to: F64, part: F64, brightness: F64) -> u8 {
  u8(((from + (to - from) * part) * brightness).to_int_clamped(0, 255))
}

fn paint(edit frame: Frame, column: Int, row: Int, upper: Color?, lower: Color?) {
  if upper is some(color) {
    frame.put(column, row, "▀", Style { color, background: lower else night })
  } else if lower is some(color) {
    frame.put(column, row, "▄", Style { color, background: night })
  } else {
    frame.put(column, row, " ", Style { background: night })
  }
}
