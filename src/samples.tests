// A small field for the tests to share. On the equator, 0.01 degrees is 36 arcseconds.
import ./catalog { Catalog }
import ./growth
import ./instrument { Instrument }
import ./layout { Layout }
import ./projection { Pose }
import ./sky { Position }
import ./survey { Survey }

// While the plate is upright, best and rival want the same rows, and far is off its side.
pub const field = """
  name,ra,dec,priority,kind,blue_nm,red_nm
  best,150,0,9,,500,780
  rival,150.01,0.001,4,,,
  north,150,0.02,2,,,
  far,149.95,0,7,,,
  s1,150,0.01,,star,,
  s2,150,-0.01,,star,,
  s3,150.005,-0.02,,star,,
  """

// These two have no heading. `a` and `b` want the same rows.
pub const pair = "a,150,0,5,\nb,150.02,0,3,"

// No plate has both `far` and `low`.
pub const spread = "a,150,0,5,\nfar,150,0.08,9,\nlow,150,-0.05,1,"

pub const demo: [u8] = embed "../demo/cluster.csv"

pub const middle = Pose { center: Position { ra: 150, dec: 0 } }

pub fn design_for(work: Survey, text: Str = field, device: Instrument = Instrument {}) -> Layout {
  sources = Catalog.parse(text)
  sightings = layout.sight(device, sources, work.pose)
  moved = survey.moved_names(work.pins, sources)
  Layout.arrange(device, sightings, work.pin_names(), moved, work.observed(sources))
}

pub fn mark_ready(edit work: Survey, text: Str = field, device: Instrument = Instrument {}) {
  design = design_for(work, text, device)
  work.mark_ready(design, growth.grow(device, design.slits))
}

pub fn toggle_pin(edit work: Survey, name: Str, text: Str = field) {
  work.toggle_pin(name, Catalog.parse(text))
}

pub fn names_in(design: Layout) -> Text {
  design.slits.map(slit => slit.source.name).sorted().join(" ")
}

pub fn with_plates(count: Int) -> Survey {
  var work = Survey.new(middle)
  for _ in 0..count { mark_ready(edit work) }
  work
}
