// Small fields for the tests to share. On the equator, 0.01 degrees is 36 arcseconds.
import io
import json
import ./app { App }
import ./catalog_csv
import ./edit_check { Loaded, Snapshot }
import ./growth
import ./instrument { Instrument }
import ./layout { Layout }
import ./projection { Pose }
import ./sky { Position }
import ./survey { Survey }

// While the plate is upright, best and rival want the same rows, and far is off its side.
pub const field = """
  name,ra,dec,priority,kind,blue_nm,red_nm
  best,150,0,9,,500,780
  rival,150.01,0.001,4,,,
  north,150,0.02,2,,,
  far,149.95,0,7,,,
  s1,150,0.01,,star,,
  s2,150,-0.01,,star,,
  s3,150.005,-0.02,,star,,
  """

// The plate starts on b, with slits for a and c. The list starts as s3, s1, c, b, a, s2.
pub const trio = """
  name,ra,dec,priority,kind,blue_nm,red_nm
  a,150,0,5,target,,
  b,150,0.01,1,target,,
  c,150,0.011,9,target,,
  s1,150,0.02,,star,,
  s2,150,-0.02,,star,,
  s3,150,0.03,,star,,
  """

pub const lone_target = "name,ra,dec,priority\na,150,0,5\n"

// Returns a catalog with `a` so many hundredths of an arcsecond north of 10:00:00 +02:12:00.
pub fn lone_target_at(hundredths: Int) -> Text {
  seconds = "{(hundredths / 100).zero_pad(2)}.{(hundredths % 100).zero_pad(2)}"
  "name,ra,dec,priority\na,10:00:00,+02:12:{seconds},5\n"
}

// This goes above `pair` or `spread`.
pub const heading = "name,ra,dec,priority,kind\n"

// `a` and `b` want the same rows.
pub const pair = "a,150,0,5,\nb,150.02,0,3,"

// No plate has both `far` and `low`.
pub const spread = "a,150,0,5,\nfar,150,0.08,9,\nlow,150,-0.05,1,"

pub const demo: [u8] = embed "../demo/cluster.csv"

pub const middle = Pose { center: Position { ra: 150, dec: 0 } }

pub fn design_for(work: Survey, text: Str = field, device: Instrument = Instrument {}) -> Layout {
  sources = catalog_csv.parse(text)
  sightings = layout.sight(device, sources, work.pose)
  moved = survey.moved_names(work.pins, sources)
  Layout.arrange(device, sightings, work.pin_names(), moved, work.observed(sources))
}

pub fn mark_ready(edit work: Survey, text: Str = field, device: Instrument = Instrument {}) {
  design = design_for(work, text, device)
  work.mark_ready(design, growth.grow(device, design.slits))
}

pub fn toggle_pin(edit work: Survey, name: Str, text: Str = field) {
  work.toggle_pin(name, catalog_csv.parse(text))
}

pub fn names_in(design: Layout) -> Text {
  design.slits.map(slit => slit.source.name).sorted().join(" ")
}

pub fn with_plates(count: Int) -> Survey {
  var work = Survey.new(middle)
  for _ in 0..count { mark_ready(edit work) }
  work
}

// An app looks at its files again before it marks a plate ready, so the test needs a FakeDisk.
pub fn app_for(
  text: Str,
  device: Instrument = Instrument {},
  work: Survey = Survey.new(middle),
) -> App {
  io.save("field.csv", text)
  io.save("instrument.json", json.encode(device))
  App.new(
    Loaded { value: catalog_csv.parse(text), snapshot: Snapshot.read("field.csv") },
    Loaded { value: device, snapshot: Snapshot.read("instrument.json") },
    work,
  )
}
