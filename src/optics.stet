// Where a slit's light lands on the detector, and whether it can be cut at all.
import ./catalog { Source }
import ./instrument { ExtraSky, Instrument }
import ./projection { Offset }
import ./units { Arcseconds, Band, Length, Wavelength }

// A hole in the plate. Its stripe takes the rows from `first_row` up to, but not including,
// `end_row`, counted from the bottom.
pub data Slit {
  source: Source,
  at: Offset,
  first_row: Size,
  end_row: Size,
  extra_sky: ExtraSky = 0,  // how far it has grown at each end, which the rows include
} where first_row < end_row

// Why a source can't have a slit. A message follows the source's name.
pub table Obstacle | label: Str  | message: Str {
  off_plate        | "off plate" | "is off the plate"
  off_rows         | "off rows"  | "would spill off the detector's top or bottom"
  filtered         | "filter"    | "needs colors that the filter blocks"
  loses_blue       | "no blue"   | "would lose its blue end off the detector"
  loses_red        | "no red"    | "would lose its red end off the detector"
}

pub fn slit_width(device: Instrument, source: Source) -> Length {
  claim if source.kind is :star { result == device.star_box_arcsec }
  claim if source.kind is :target { result == device.slit_width_arcsec }

  if source.kind is :star { device.star_box_arcsec } else { device.slit_width_arcsec }
}

// The length that a source needs, before any extra sky.
pub fn slit_length(device: Instrument, source: Source) -> Length {
  claim if source.kind is :star { result == device.star_box_arcsec }
  claim if source.kind is :target and source.slit_length is some(own) { result == own }
  claim if source.kind is :target and source.slit_length is none {
    result == device.slit_length_arcsec
  }

  if source.kind is :star { return device.star_box_arcsec }
  source.slit_length else device.slit_length_arcsec
}

// The whole length that's cut.
pub fn Slit.length(self, device: Instrument) -> Arcseconds {
  claim result.units == whole_length(device, self)

  slit_length(device, @source) + Arcseconds.units(1000 * @extra_sky.units) * 2
}

// A source that asks for no colors still needs the central one, which lands where its image does.
pub fn needed_colors(device: Instrument, source: Source) -> Band {
  claim if source.colors is some(asked) { result == asked }
  claim if source.colors is none { result.blue == result.red == device.central_nm }

  source.colors else Band { blue: device.central_nm, red: device.central_nm }
}

// Returns the bare slit for a source at this place on the plate, or fails with why there's none.
pub fn cut(device: Instrument, source: Source, at: Offset) -> Slit {
  claim succeeds == can_be_cut(device, source, at)
  claim if succeeds {
    result.source == source and result.at == at and is_bare(device, result)
  }

  claim if fails Obstacle(obstacle) { stands_in_way(obstacle, device, source, at) }

  // A star that could be cut behind one filter is cut behind any.
  claim every filter_nm: Band {
    if source.kind is :star and can_be_cut(Instrument { ..device, filter_nm }, source, at) {
      succeeds
    }
  }

  (first_row, end_row) = rows_if_cuttable(device, source, at)
  Slit { source, at, first_row, end_row }
}

// Judges whether a source can have a slit here, by the plate, the detector and the filter. Returns
// the slit's first and end rows, or fails with the obstacle. Unlike `cut`, it copies no source.
pub fn rows_if_cuttable(device: Instrument, source: Source, at: Offset) -> (Size, Size) {
  claim succeeds == can_be_cut(device, source, at)
  claim if succeeds {
    result.0 < result.1
      and is_bare(device, Slit { source, at, first_row: result.0, end_row: result.1 })
  }

  claim every slit: Slit {
    if is_bare(device, slit) and slit.source == source and slit.at == at {
      succeeds and result == (slit.first_row, slit.end_row)
    }
  }

  // Distances are doubled here, so that half a slit is a whole number.
  (x, width) = (2 * at.x.units, slit_width(device, source).units)
  if x.abs() + width > device.plate_width_arcsec.units { fail Obstacle.off_plate }
  (first_row, end_row) = stripe_rows(device, at, slit_length(device, source))

  // Stars are aligned without the filter.
  colors = needed_colors(device, source)
  is_blocked = colors.blue < device.filter_nm.blue or colors.red > device.filter_nm.red
  if source.kind is :target and is_blocked { fail Obstacle.filtered }

  edge = device.columns * device.arcsec_per_pixel.units * device.nm_per_pixel.units
  if displacement(device, x - width, colors.blue) < -edge { fail Obstacle.loses_blue }
  if displacement(device, x + width, colors.red) > edge { fail Obstacle.loses_red }
  (first_row, end_row)
}

// Returns the slit with a tenth of an arcsecond more sky at each end, or none if it can't have that
// even with the plate to itself.
pub fn lengthen(device: Instrument, slit: Slit) -> Slit? {
  proved require is_sound(device, slit)
  claim if result is some(longer) {
    is_sound(device, longer) and extends(longer, slit) and longer.extra_sky == slit.extra_sky + 0.1
  }

  // Any slit with more sky has at least its rows.
  claim every other: Slit {
    if has_more_sky(device, other, slit) { result is some(longer) and extends(other, longer) }
  }

  if slit.source.kind is :star or slit.extra_sky >= device.extra_sky_arcsec { return none }
  longer = Slit { ..slit, extra_sky: slit.extra_sky + 0.1 }
  (first_row, end_row) = stripe_rows(device, slit.at, longer.length(device)) catch _ { return none }
  Slit { ..longer, first_row, end_row }
}

// Returns the first and end rows for a slit of this length, or fails if its ends don't fit.
fn stripe_rows(device: Instrument, at: Offset, length: Arcseconds) -> (Size, Size) {
  y = 2 * at.y.units  // doubled, as in `rows_if_cuttable`
  if y.abs() + length.units > device.plate_height_arcsec.units { fail Obstacle.off_plate }

  scale = device.arcsec_per_pixel.units
  middle = device.rows * scale
  first_row = (middle + y - length.units).floor_div(2 * scale) - device.spill_rows
  end_row = (middle + y + length.units).ceil_div(2 * scale) + device.spill_rows
  if first_row < 0 or end_row > device.rows { fail Obstacle.off_rows }
  (first_row, end_row)
}

// Returns the column where one color lands from the middle of a slit. It may be off the detector.
pub fn column_of(device: Instrument, at: Offset, color: Wavelength) -> F64 {
  per_column = 2 * device.arcsec_per_pixel.units * device.nm_per_pixel.units
  F64(device.columns) / 2.0 + F64(displacement(device, 2 * at.x.units, color)) / F64(per_column)
}

// How far right of the detector's middle a color lands, in columns. It's multiplied by twice both
// scales, which makes it exact.
fn displacement(device: Instrument, doubled_x: Int, color: Wavelength) -> Int {
  doubled_x * device.nm_per_pixel.units
    + 2 * (color.units - device.central_nm.units) * device.arcsec_per_pixel.units
}

// The rules, stated apart from the code above. Lengths are in the units of their decimals.

spec fn passes_filter(device: Instrument, source: Source, color: Int) -> Bool {
  source.kind is :star or device.filter_nm.blue.units <= color <= device.filter_nm.red.units
}

// Whether a source's `color`, through the point `half_x / 2` of the plate, gets past the filter and
// lands between the detector's edges: 0 <= columns / 2 + x / scale + (color - central) / dispersion
// <= columns, with the fractions cleared.
pub spec fn lands(device: Instrument, source: Source, half_x: Int, color: Int) -> Bool {
  scale = device.arcsec_per_pixel.units
  dispersion = device.nm_per_pixel.units
  column = device.columns * scale * dispersion
    + half_x * dispersion
    + 2 * (color - device.central_nm.units) * scale
  passes_filter(device, source, color) and 0 <= column <= 2 * device.columns * scale * dispersion
}

// Extra sky is in tenths, and goes at both ends.
pub spec fn whole_length(device: Instrument, slit: Slit) -> Int {
  slit_length(device, slit.source).units + 2 * 1000 * slit.extra_sky.units
}

// Whether these rows hold all the light of a slit of this length, with its spill.
pub spec fn rows_hold(device: Instrument, length: Int, at: Offset, first: Int, end: Int) -> Bool {
  scale = device.arcsec_per_pixel.units
  (2 * (first + device.spill_rows) - device.rows) * scale <= 2 * at.y.units - length
    and 2 * at.y.units + length <= (2 * (end - device.spill_rows) - device.rows) * scale
}

pub spec fn can_be_cut(device: Instrument, source: Source, at: Offset) -> Bool {
  width = slit_width(device, source).units
  colors = needed_colors(device, source)
  2 * at.x.units.abs() + width <= device.plate_width_arcsec.units
    and 2 * at.y.units.abs() + slit_length(device, source).units <= device.plate_height_arcsec.units
    and rows_hold(device, slit_length(device, source).units, at, 0, device.rows)
    and lands(device, source, 2 * at.x.units - width, colors.blue.units)
    and lands(device, source, 2 * at.x.units + width, colors.red.units)
}

// Whether what an obstacle's message says is true of a source at this place.
pub spec fn stands_in_way(
  obstacle: Obstacle,
  device: Instrument,
  source: Source,
  at: Offset,
) -> Bool {
  width = slit_width(device, source).units
  colors = needed_colors(device, source)
  gets_through = passes_filter(device, source, colors.blue.units)
    and passes_filter(device, source, colors.red.units)
  match obstacle {
    :off_plate => 2 * at.x.units.abs() + width > device.plate_width_arcsec.units
      or 2 * at.y.units.abs() + slit_length(device, source).units > device.plate_height_arcsec.units
    :off_rows => not rows_hold(device, slit_length(device, source).units, at, 0, device.rows)
    :filtered => not gets_through
    :loses_blue =>
      gets_through and not lands(device, source, 2 * at.x.units - width, colors.blue.units)
    :loses_red =>
      gets_through and not lands(device, source, 2 * at.x.units + width, colors.red.units)
  }
}

// Whether a slit can be cut with its extra sky, and its rows are just those that its light touches.
pub spec fn is_sound(device: Instrument, slit: Slit) -> Bool {
  length = whole_length(device, slit)
  can_be_cut(device, slit.source, slit.at)
    and slit.extra_sky <= device.extra_sky_arcsec
    and (slit.source.kind is :target or slit.extra_sky == 0)
    and 2 * slit.at.y.units.abs() + length <= device.plate_height_arcsec.units
    and slit.end_row <= device.rows
    and rows_hold(device, length, slit.at, slit.first_row, slit.end_row)
    and not rows_hold(device, length, slit.at, slit.first_row + 1, slit.end_row)
    and not rows_hold(device, length, slit.at, slit.first_row, slit.end_row - 1)
}

// Whether a slit is sound and has no extra sky, like all those that a plate's are picked from.
pub spec fn is_bare(device: Instrument, slit: Slit) -> Bool {
  is_sound(device, slit) and slit.extra_sky == 0
}

// Whether `longer` is the slit, with at least its sky and its rows.
pub spec fn extends(longer: Slit, slit: Slit) -> Bool {
  longer.source == slit.source
    and longer.at == slit.at
    and longer.extra_sky >= slit.extra_sky
    and longer.first_row <= slit.first_row
    and longer.end_row >= slit.end_row
}

// Whether `other` could be cut in the slit's place, if it were alone on the plate, and has more
// sky.
pub spec fn has_more_sky(device: Instrument, other: Slit, slit: Slit) -> Bool {
  is_sound(device, other)
    and other.source == slit.source
    and other.at == slit.at
    and other.extra_sky > slit.extra_sky
}

// `can_be_cut` looks only at the two ends, but no color that was asked for is lost, through any
// part of the slit.
pub proof fn no_color_is_lost(device: Instrument, slit: Slit, half_x: Int, color: Int) {
  require is_sound(device, slit)
  require slit.source.colors is some(asked) and asked.blue.units <= color <= asked.red.units
  require (half_x - 2 * slit.at.x.units).abs() <= slit_width(device, slit.source).units
  claim lands(device, slit.source, half_x, color)
}

// Two slits with separate rows can't light the same row, however close they are.
pub proof fn light_never_mixes(device: Instrument, lower: Slit, upper: Slit) {
  require is_sound(device, lower), is_sound(device, upper), lower.end_row <= upper.first_row
  claim 2 * (upper.at.y.units - lower.at.y.units)
    >= whole_length(device, lower)
      + whole_length(device, upper)
      + 4 * device.spill_rows * device.arcsec_per_pixel.units
}
