import ./sky { Position }

const usual = Instrument {}

fn galaxy(colors: Band? = none) -> Source {
  Source { name: "a", position: Position { ra: 0, dec: 0 }, priority: 1, colors }
}

fn rows(source: Source, at: Offset, device: Instrument = usual) -> (Int, Int) {
  slit = cut(device, source, at)
  (slit.first_row, slit.end_row)
}

test "a stripe takes every row that its slit touches, and the spill" {
  expect rows(galaxy(), Offset { x: 0, y: 0 }) == (997, 1051)
  expect rows(galaxy(), Offset { x: 0, y: 0.0001 }) == (997, 1052)
  expect rows(Source { ..galaxy(), slit_length: 20 }, Offset { x: 0, y: -100 }) == (472, 576)
  expect rows(Source { ..galaxy(), kind: :star }, Offset { x: 0, y: 0 }) == (1012, 1036)
}

test "the whole slit has to be on the plate, and its rows on the detector" {
  expect rows(galaxy(), Offset { x: -119.5, y: 195 }) == (1972, 2026)
  expect rows(galaxy(), Offset { x: -119.5001, y: 0 }) fails :off_plate
  expect rows(galaxy(), Offset { x: 0, y: 195.0001 }) fails :off_plate
  expect rows(
    galaxy(),
    Offset { x: 0, y: each(95, -95) },
    Instrument { rows: 1000 },
  ) fails :off_rows
}

// The detector spans 630 ± 204.8 nm from the middle of the plate, and each arcsecond moves that by
// 1 nm.
test "a slit to one side loses one end of its colors" {
  wide = galaxy(Band { blue: 500, red: 780 })
  expect cut(usual, wide, Offset { x: 54.3, y: 0 }).at.x == 54.3
  expect cut(usual, wide, Offset { x: 54.3001, y: 0 }) fails :loses_red
  expect cut(usual, wide, Offset { x: -74.3, y: 0 }).at.x == -74.3
  expect cut(usual, wide, Offset { x: -74.3001, y: 0 }) fails :loses_blue
  expect cut(usual, galaxy(Band { blue: 440, red: 500 }), Offset { x: 0, y: 0 }) fails :filtered
  expect column_of(usual, Offset { x: 10, y: 0 }, 650).is_near(1174.0, 1e-9)
}

// This detector reaches 100 arcseconds to each side, and the box 2.
test "a star needs its image on the detector, whatever the filter blocks" {
  star = Source { ..galaxy(), kind: :star }
  filter_nm = each(Band { blue: 690, red: 800 }, Band { blue: 400, red: 500 }, usual.filter_nm)
  device = Instrument { columns: 1000, filter_nm }
  expect rows(star, Offset { x: each(-98, 98), y: 0 }, device) == (1012, 1036)
  expect rows(star, Offset { x: -98.0001, y: 0 }, device) fails :loses_blue
  expect rows(star, Offset { x: 98.0001, y: 0 }, device) fails :loses_red
}

// Returns the length and rows of the longest slit that a source could have.
fn longest(source: Source, at: Offset, device: Instrument) -> (Arcseconds, Int, Int) {
  var slit = cut(device, source, at)
  while lengthen(device, slit) is some(longer) { slit = longer }
  (slit.length(device), slit.first_row, slit.end_row)
}

test "a target's slit grows at both ends up to the setting, and a star's box doesn't" {
  (roomy, middle) = (Instrument { extra_sky_arcsec: 5 }, Offset { x: 0, y: 0 })
  expect longest(galaxy(), middle, usual) == (10, 997, 1051)
  expect longest(galaxy(), middle, roomy) == (20, 972, 1076)
  expect longest(Source { ..galaxy(), slit_length: 0.0001 }, middle, roomy) == (10.0001, 996, 1052)
  expect longest(Source { ..galaxy(), kind: :star }, middle, roomy) == (4, 1012, 1036)
}

test "a slit grows in whole tenths, as far as the plate's edge or the detector's" {
  roomy = Instrument { extra_sky_arcsec: 60 }
  expect longest(galaxy(), Offset { x: 0, y: 192.3 }, roomy) == (15.4, 1945, 2026)
  expect longest(galaxy(), Offset { x: 0, y: -192.3001 }, roomy) == (15.2, 22, 103)

  short = Instrument { ..roomy, rows: 1000 }
  expect longest(galaxy(), Offset { x: 0, y: 90 }, short) == (19.2, 900, 1000)
  expect longest(galaxy(), Offset { x: 0, y: -90.0001 }, short) == (19, 0, 100)
}

test "no instrument or source overflows the arithmetic" (
  device: Instrument,
  source: Source,
  at: Offset,
) {
  _ = longest(source, at, device) catch _ { return }
}
