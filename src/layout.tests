import ./catalog_csv
import ./projection { Coordinate }
import ./samples
import ./sky { Position }
import ./units { Band }

// A sighting only borrows its source.
data Placed { source: Source, at: Offset }

fn target(name: Str, priority: catalog.Priority, y: Coordinate, x: Coordinate = 0) -> Placed {
  colors = Band { blue: 500, red: 780 }
  source = Source { name, position: Position { ra: 0, dec: 0 }, priority, colors }
  Placed { source, at: Offset { x, y } }
}

fn star(name: Str, y: Coordinate) -> Placed {
  source = Source { name, position: Position { ra: 0, dec: 0 }, kind: :star }
  Placed { source, at: Offset { x: 0, y } }
}

fn arranged(placed: [Placed], pins: [Text] = [], observed: [Text] = []) -> Layout {
  var sightings = List<Sighting>()
  for one in placed { sightings.push(Sighting { source: one.source, at: one.at }) }
  plates = Map.of(observed, name => (name, Size(1)))
  Layout.arrange(Instrument { required_stars: 1 }, sightings, pins, Set(), plates)
}

fn Layout.names(self) -> Text { @slits.map(slit => slit.source.name).sorted().join(" ") }

test "a pin beats a better target" {
  sightings = [target("a", 9, 0), target("b", 1, 5), target("c", 2, 50)]
  expect arranged(sightings).names() == "a c" and arranged(sightings).value() == 11
  expect arranged(sightings, ["b"]).names() == "b c"
}

test "a pin that can't be held is reported with its reason, and takes no rows" {
  sightings = [target("a", 9, 0), target("b", 1, 5), target("c", 2, 50, 90), target("d", 1, 50)]
  layout = arranged(sightings, ["b", "a", "c", "far"])
  expect layout.names() == "b d"
  expect layout.broken_pins == [
    BrokenPin { name: "a", trouble: :clashes_with("b") },
    BrokenPin { name: "c", trouble: :blocked(:loses_red) },
    BrokenPin { name: "far", trouble: :blocked(:off_plate) },
  ]
}

test "a pinned star counts toward those required, and a star never displaces a pin" {
  sightings = [target("a", 9, 0), star("s", 2), target("b", 1, 50), star("t", 52)]
  expect arranged(sightings).names() == "a t"
  expect arranged(sightings, ["s"]).names() == "b s"
  expect arranged(sightings, ["a", "b"]).star_count() == 0
}

test "an observed target gives way, unless it's pinned" {
  sightings = [target("a", 9, 0), target("b", 1, 5)]
  expect arranged(sightings, [], ["a"]).names() == "b"
  expect arranged(sightings, ["a"], ["a"]).names() == "a"
}

// These slits are 10 arcseconds long, and their light spills 0.4 past each end.
test "a pin is held just when it's clear of the earlier ones that are" (heights: List<i8>) {
  var sightings = List<Placed>(), pins = List<Text>(), held = List<Int>(), broken = List<Text>()
  for i, height in heights {
    sightings.push(target("{i}", 1, Coordinate.units(Int(height) * 10_000)))
    pins.push("{i}")
    is_clear = held.all(other => (other - height).abs() >= 11)
    if is_clear { held.push(height) } else { broken.push("{i}") }
  }

  layout = arranged(sightings, pins)
  expect layout.broken_pins.map(pin => pin.name) == broken and layout.slits.size == held.size
}

// The plate reaches 120 arcseconds to each side, and 200 to each end.
test "every source behind the plate is sighted, out to its edges, and no other" {
  sources = catalog_csv.parse("""
    name,ra,dec,priority
    east,150.0333333,0,1
    past east,150.0333334,0,1
    west,149.9666667,0,1
    past west,149.9666666,0,1
    north,150,0.0555555,1
    past north,150,0.0555556,1
    south,150,-0.0555555,1
    past south,150,-0.0555556,1
    corner,150.0333,0.0555,1
    antipode,330,0,1
    """)
  expect sight(Instrument {}, sources, samples.middle).map(sighting => sighting.source.name)
    == ["east", "west", "north", "south", "corner"]
}
