// Where a slit's light lands on the detector, and whether it can be cut at all.
import ./catalog { Source }
import ./instrument { Instrument }
import ./projection { Offset }
import ./units { Band, Length, Wavelength }

// A hole in the plate. Its stripe takes the rows from `first_row` up to, but not including,
// `end_row`, counted from the bottom.
pub data Slit { source: Source, at: Offset, first_row: Size, end_row: Size }
  where first_row < end_row

// Why a source can't have a slit. A message follows the source's name.
pub table Obstacle | label: Str  | message: Str {
  off_plate        | "off plate" | "is off the plate"
  off_rows         | "off rows"  | "would spill off the detector's top or bottom"
  filtered         | "filter"    | "needs colors that the filter blocks"
  loses_blue       | "no blue"   | "would lose its blue end off the detector"
  loses_red        | "no red"    | "would lose its red end off the detector"
}

pub fn slit_width(device: Instrument, source: Source) -> Length {
  claim if source.kind is :star { result == device.star_box_arcsec }
  claim if source.kind is :target { result == device.slit_width_arcsec }

  if source.kind is :star { device.star_box_arcsec } else { device.slit_width_arcsec }
}

pub fn slit_length(device: Instrument, source: Source) -> Length {
  claim if source.kind is :star { result == device.star_box_arcsec }
  claim if source.kind is :target and source.slit_length is some(own) { result == own }
  claim if source.kind is :target and source.slit_length is none {
    result == device.slit_length_arcsec
  }

  if source.kind is :star { return device.star_box_arcsec }
  source.slit_length else device.slit_length_arcsec
}

// A source that asks for no colors still needs the central one, which lands where its image does.
pub fn needed_colors(device: Instrument, source: Source) -> Band {
  claim if source.colors is some(asked) { result == asked }
  claim if source.colors is none { result.blue == result.red == device.central_nm }

  source.colors else Band { blue: device.central_nm, red: device.central_nm }
}

// Returns the slit for a source at this place on the plate, or fails with why there's none.
pub fn cut(device: Instrument, source: Source, at: Offset) -> Slit {
  claim succeeds == can_be_cut(device, source, at)
  claim if succeeds {
    result.source == source and result.at == at and is_sound(device, result)
  }

  claim if fails Obstacle(obstacle) { stands_in_way(obstacle, device, source, at) }

  // A star that could be cut behind one filter is cut behind any.
  claim every filter_nm: Band {
    if source.kind is :star and can_be_cut(Instrument { ..device, filter_nm }, source, at) {
      succeeds
    }
  }

  (width, length) = (slit_width(device, source).units, slit_length(device, source).units)

  // Distances are doubled here, so that half a slit is a whole number.
  (x, y) = (2 * at.x.units, 2 * at.y.units)
  if x.abs() + width > device.plate_width_arcsec.units { fail Obstacle.off_plate }
  if y.abs() + length > device.plate_height_arcsec.units { fail Obstacle.off_plate }

  scale = device.arcsec_per_pixel.units
  middle = device.rows * scale
  first_row = (middle + y - length).floor_div(2 * scale) - device.spill_rows
  end_row = (middle + y + length).ceil_div(2 * scale) + device.spill_rows
  if first_row < 0 or end_row > device.rows { fail Obstacle.off_rows }

  // Stars are aligned without the filter.
  colors = needed_colors(device, source)
  is_blocked = colors.blue < device.filter_nm.blue or colors.red > device.filter_nm.red
  if source.kind is :target and is_blocked { fail Obstacle.filtered }

  edge = device.columns * scale * device.nm_per_pixel.units
  if displacement(device, x - width, colors.blue) < -edge { fail Obstacle.loses_blue }
  if displacement(device, x + width, colors.red) > edge { fail Obstacle.loses_red }
  Slit { source, at, first_row, end_row }
}

// Returns the column where one color lands from the middle of a slit. It may be off the detector.
pub fn column_of(device: Instrument, at: Offset, color: Wavelength) -> F64 {
  per_column = 2 * device.arcsec_per_pixel.units * device.nm_per_pixel.units
  F64(device.columns) / 2.0 + F64(displacement(device, 2 * at.x.units, color)) / F64(per_column)
}

// How far right of the detector's middle a color lands, in columns. It's multiplied by twice both
// scales, which makes it exact.
fn displacement(device: Instrument, doubled_x: Int, color: Wavelength) -> Int {
  doubled_x * device.nm_per_pixel.units
    + 2 * (color.units - device.central_nm.units) * device.arcsec_per_pixel.units
}

// The rules, stated apart from the code above. Lengths are in the units of their decimals.

spec fn passes_filter(device: Instrument, source: Source, color: Int) -> Bool {
  source.kind is :star or device.filter_nm.blue.units <= color <= device.filter_nm.red.units
}

// Whether a source's `color`, through the point `half_x / 2` of the plate, gets past the filter and
// lands between the detector's edges: 0 <= columns / 2 + x / scale + (color - central) / dispersion
// <= columns, with the fractions cleared.
pub spec fn lands(device: Instrument, source: Source, half_x: Int, color: Int) -> Bool {
  scale = device.arcsec_per_pixel.units
  dispersion = device.nm_per_pixel.units
  column = device.columns * scale * dispersion
    + half_x * dispersion
    + 2 * (color - device.central_nm.units) * scale
  passes_filter(device, source, color) and 0 <= column <= 2 * device.columns * scale * dispersion
}

// Whether these rows hold all the light of a slit, with its spill.
pub spec fn rows_hold(
  device: Instrument,
  source: Source,
  at: Offset,
  first: Int,
  end: Int,
) -> Bool {
  scale = device.arcsec_per_pixel.units
  length = slit_length(device, source).units
  (2 * (first + device.spill_rows) - device.rows) * scale <= 2 * at.y.units - length
    and 2 * at.y.units + length <= (2 * (end - device.spill_rows) - device.rows) * scale
}

pub spec fn can_be_cut(device: Instrument, source: Source, at: Offset) -> Bool {
  width = slit_width(device, source).units
  colors = needed_colors(device, source)
  2 * at.x.units.abs() + width <= device.plate_width_arcsec.units
    and 2 * at.y.units.abs() + slit_length(device, source).units <= device.plate_height_arcsec.units
    and rows_hold(device, source, at, 0, device.rows)
    and lands(device, source, 2 * at.x.units - width, colors.blue.units)
    and lands(device, source, 2 * at.x.units + width, colors.red.units)
}

// Whether what an obstacle's message says is true of a source at this place.
pub spec fn stands_in_way(
  obstacle: Obstacle,
  device: Instrument,
  source: Source,
  at: Offset,
) -> Bool {
  width = slit_width(device, source).units
  colors = needed_colors(device, source)
  gets_through = passes_filter(device, source, colors.blue.units)
    and passes_filter(device, source, colors.red.units)
  match obstacle {
    :off_plate => 2 * at.x.units.abs() + width > device.plate_width_arcsec.units
      or 2 * at.y.units.abs() + slit_length(device, source).units > device.plate_height_arcsec.units
    :off_rows => not rows_hold(device, source, at, 0, device.rows)
    :filtered => not gets_through
    :loses_blue =>
      gets_through and not lands(device, source, 2 * at.x.units - width, colors.blue.units)
    :loses_red =>
      gets_through and not lands(device, source, 2 * at.x.units + width, colors.red.units)
  }
}

// Whether a slit can be cut, and its rows are just those that its light touches.
pub spec fn is_sound(device: Instrument, slit: Slit) -> Bool {
  can_be_cut(device, slit.source, slit.at)
    and slit.end_row <= device.rows
    and rows_hold(device, slit.source, slit.at, slit.first_row, slit.end_row)
    and not rows_hold(device, slit.source, slit.at, slit.first_row + 1, slit.end_row)
    and not rows_hold(device, slit.source, slit.at, slit.first_row, slit.end_row - 1)
}

// `can_be_cut` looks only at the two ends, but no color that was asked for is lost, through any
// part of the slit.
pub proof fn no_color_is_lost(device: Instrument, slit: Slit, half_x: Int, color: Int) {
  require is_sound(device, slit)
  require slit.source.colors is some(asked) and asked.blue.units <= color <= asked.red.units
  require (half_x - 2 * slit.at.x.units).abs() <= slit_width(device, slit.source).units
  claim lands(device, slit.source, half_x, color)
}

// Two slits with separate rows can't light the same row, however close they are.
pub proof fn light_never_mixes(device: Instrument, lower: Slit, upper: Slit) {
  require is_sound(device, lower), is_sound(device, upper), lower.end_row <= upper.first_row
  claim 2 * (upper.at.y.units - lower.at.y.units)
    >= slit_length(device, lower.source).units
      + slit_length(device, upper.source).units
      + 4 * device.spill_rows * device.arcsec_per_pixel.units
}
