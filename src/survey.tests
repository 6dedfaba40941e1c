import random
import ./catalog_csv
import ./samples { design_for, field, mark_ready, middle, names_in, toggle_pin, with_plates }

test "the targets that were left out carry over, and the stars are used again" {
  expect names_in(design_for(with_plates(0))) == "best north s1 s2 s3"
  expect names_in(design_for(with_plates(1))) == "rival s1 s2 s3"
  expect with_plates(2).observed(catalog_csv.parse(field))
    == Map.of_pairs([("best", 1), ("north", 1), ("rival", 2)])
  expect with_plates(3) fails :no_targets
}

test "turning the plate reaches another target, and parts two that clashed" {
  expect names_in(design_for(Survey.new(middle.turned(-60)))) == "best far north rival s1 s2 s3"
}

test "a plate isn't ready with a star too few, or a pin that isn't held" {
  var work = Survey.new(middle)
  expect mark_ready(edit work, device: Instrument { required_stars: 4 }) fails :too_few_stars

  toggle_pin(edit work, "far")
  expect mark_ready(edit work) fails :broken_pin
  expect work.plates.is_empty() and work.pin_names() == ["far"]
}

test "a plate isn't ready outside the angle limit, and is at its very end" {
  var work = Survey.new(middle)
  work.set_limit(AngleLimit { angle: 10, leeway: 9.9 })
  expect mark_ready(edit work) fails :outside_limit

  work.set_limit(AngleLimit { angle: 10, leeway: 10 })
  mark_ready(edit work)
  expect work.plates == with_plates(1).plates
}

test "a target whose coordinates were wrong is still to be observed" {
  expect names_in(design_for(with_plates(1), field.replace("best,150,", "best,150.0001,")))
    == "rival s1 s2 s3"
  expect names_in(design_for(with_plates(1), field.replace("best,150,", "best,150.0002,")))
    == "best s1 s2 s3"
  expect names_in(design_for(with_plates(1), field.replace("best,150,", "best,150.001,")))
    == "best s1 s2 s3"
}

test "a slit counts for a target of its name within 1 arcsecond, and for nothing else" {
  (from, to, is_observed) = each(
    ("best,150,0,", "best,150,0.000278,", true),
    ("best,150,0,", "best,150,0.0002781,", false),
    ("best,150,0,", "best,149.9998,-0.0002,", false),
    ("best,150,0,9,,500,780", "best,150,0,1,,,", true),
    ("best,150,0,9,,", "best,150,0,9,star,", false),
    ("best,", "renamed,", false),
  )
  observed = with_plates(1).observed(catalog_csv.parse(field.replace(from, to)))
  expect observed.keys().sorted().join(" ") == if is_observed { "best north" } else { "north" }
}

// The slit reaches 0.0001 degrees to each side, and 0.0002 to each end. The allowance for rounding
// is just under 0.0000003 more.
test "a slit's edge is inside it, and its size is the one that was cut" {
  heading = "name,ra,dec,priority,slit_arcsec\n"
  device = Instrument { slit_width_arcsec: 0.72, required_stars: 0 }
  var work = Survey.new(middle)
  mark_ready(edit work, heading + "a,150.01,0.01,1,1.44", device)
  (place, is_observed) = each(
    ("150.0101,0.0102", true),
    ("150.0099,0.0098", true),
    ("150.0101002,0.0102002", true),
    ("150.0098998,0.0097998", true),
    ("150.0101003,0.01", false),
    ("150.0098997,0.01", false),
    ("150.01,0.0102003", false),
    ("150.01,0.0097997", false),
  )
  sources = catalog_csv.parse(heading + "a,{place},1,{each("1.44", "0.1", "")}")
  expect work.observed(sources).has("a") == is_observed
}

// The slit grows to 1.44 arcseconds, so it reaches 0.0002 degrees to each end.
test "a slit's extra sky is inside it" {
  heading = "name,ra,dec,priority,slit_arcsec\n"
  device = Instrument { extra_sky_arcsec: 0.3, required_stars: 0 }
  var work = Survey.new(middle)
  mark_ready(edit work, heading + "a,150,0,1,0.84", device)
  (dec, is_observed) = each(("0.0002", true), ("-0.0002", true), ("0.0002003", false))
  expect work.observed(catalog_csv.parse(heading + "a,150,{dec},1,0.84")).has("a") == is_observed
}

test "a star's box doesn't count as observing it, if it later becomes a target" {
  sources = catalog_csv.parse(field.replace("s1,150,0.01,,star", "s1,150,0.01,5,target"))
  expect not with_plates(1).observed(sources).has("s1")
}

test "reopening a plate brings back its place, its targets and its pins, and keeps newer pins" {
  var work = Survey.new(middle)
  toggle_pin(edit work, "rival")
  mark_ready(edit work)
  expect work.pins.is_empty()

  work.move_to(middle.turned(90))
  toggle_pin(edit work, "far")
  toggle_pin(edit work, "rival")
  work.reopen()
  expect work == Survey {
    pose: middle,
    pins: [
      Pin { name: "rival", position: Position { ra: 150.01, dec: 0.001 } },
      Pin { name: "far", position: Position { ra: 149.95, dec: 0 } },
    ],
  }
}

test "a pin has moved if its source is more than 1 arcsecond away, on the plate or off it" {
  var work = Survey.new(middle)
  toggle_pin(edit work, "north")
  (place, has_moved) = each(
    ("150,0.0202780", false),
    ("150,0.0202781", true),
    ("149.9998,0.0198", true),
    ("330,-0.02", true),
  )
  design = design_for(work, field.replace("north,150,0.02", "north,{place}"))
  expect design.broken_pins.map(pin => pin.trouble is :moved) == if has_moved { [true] } else { [] }
  expect names_in(design) == if has_moved { "best s1 s2 s3" } else { "best north s1 s2 s3" }
}

test "a survey reads back, unless one of its plates has been made to break a rule" {
  saved = json.encode(with_plates(2))
  expect json.decode_saved<Survey>(saved) == with_plates(2)

  (from, to) = each(
    (`"required_stars":3`, `"required_stars":4`),
    (`"pins":[]`, `"pins":["far"]`),
    (`"central_nm":630`, `"central_nm":500`),
    (`"y":72.0000},"first_row":1357,"end_row":1411`, `"y":0},"first_row":997,"end_row":1051`),
  )
  expect json.decode_saved<Survey>(saved.replace(from, to)) fails json.Error { .. }
}

test "a plate's extra sky reads back, unless its rows or its instrument don't bear it out" {
  var work = Survey.new(middle)
  mark_ready(edit work, device: Instrument { extra_sky_arcsec: 5 })
  saved = json.encode(work)
  expect json.decode_saved<Survey>(saved) == work

  (from, to) = each(
    (`"extra_sky":5.0`, `"extra_sky":4.0`),
    (`"extra_sky_arcsec":5.0`, `"extra_sky_arcsec":4.9`),
    (
      `"first_row":1192,"end_row":1216,"extra_sky":0.0`,
      `"first_row":1191,"end_row":1217,"extra_sky":0.2`,
    ),
  )
  expect json.decode_saved<Survey>(saved.replace(from, to)) fails json.Error { .. }
}

// Returns a catalog whose one target is so many arcseconds along the axes of a plate at `ra`, `dec`
// and `angle`. It's by the textbook's formulas, and has far more places than the program keeps.
fn catalog_with_target(ra: F64, dec: F64, angle: F64, x: F64, y: F64) -> Text {
  (sin, cos) = (angle.to_radians().sin(), angle.to_radians().cos())
  east = ((y * sin - x * cos) / 3600.0).to_radians()
  north = ((y * cos + x * sin) / 3600.0).to_radians()
  outward = dec.to_radians().cos() - north * dec.to_radians().sin()
  upward = dec.to_radians().sin() + north * dec.to_radians().cos()
  its_ra = (ra + east.atan2(outward).to_degrees()).floor_mod(360.0)
  its_dec = upward.atan2(east.hypot(outward)).to_degrees()
  "name,ra,dec,priority\na,{its_ra.to_fixed(12)},{its_dec.to_fixed(12)},1"
}

test "anywhere on the sky and in any direction, 1 arcsecond is within it and 1.01 isn't" (
  near: Position,
  seed: u32,
) {
  var rng = random.new(seed)
  for _ in 0..20 {
    // Most of these are between the places that the program can keep.
    (ra, dec) = (F64(near.ra) + rng.float() / 1000.0, F64(near.dec) * (1.0 - rng.float() / 1e6))
    bearing = 360.0 * rng.float()
    first = catalog_with_target(ra, dec, bearing, 0.0, 0.0)
    var pinned = Survey.new(Pose { center: catalog_csv.parse(first).sources[0].position })
    toggle_pin(edit pinned, "a", first)
    var ready = copy pinned
    mark_ready(edit ready, first, Instrument { slit_width_arcsec: 3, required_stars: 0 })

    for (step, is_within) in [(0.99, true), (1.0, true), (1.01, false)] {
      corrected = catalog_with_target(ra, dec, bearing, 0.0, step)
      expect design_for(pinned, corrected).holds("a") == is_within
      expect ready.observed(catalog_csv.parse(corrected)).has("a") == is_within
    }
  }
}

test "on any plate anywhere, a slit's sides, ends and corners are inside it, and no more" (
  pose: Pose,
  seed: u32,
) {
  device = Instrument {
    slit_width_arcsec: 0.7,
    slit_length_arcsec: 1,
    extra_sky_arcsec: 0.1,
    required_stars: 0,
  }

  (ra, dec, angle) = (F64(pose.center.ra), F64(pose.center.dec), F64(pose.angle))
  var rng = random.new(seed)
  for (across, along) in [(-1, -1), (-1, 0), (-1, 1), (0, -1), (0, 1), (1, -1), (1, 0), (1, 1)] {
    (x, y) = (200.0 * rng.float() - 100.0, 380.0 * rng.float() - 190.0)
    var work = Survey.new(pose)
    mark_ready(edit work, catalog_with_target(ra, dec, angle, x, y), device)
    for (beyond, is_inside) in [(-0.01, true), (0.0, true), (0.01, false)] {
      (to_x, to_y) = (x + F64(across) * (0.35 + beyond), y + F64(along) * (0.6 + beyond))
      corrected = catalog_csv.parse(catalog_with_target(ra, dec, angle, to_x, to_y))
      expect work.observed(corrected).has("a") == is_inside
    }
  }
}
