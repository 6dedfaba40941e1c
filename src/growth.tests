import ./catalog { Priority, Source }
import ./projection { Coordinate, Offset }
import ./sky { Position }

const roomy = Instrument { extra_sky_arcsec: 5 }

fn target(y: Coordinate, priority: Priority = 1) -> Slit {
  source = Source { name: "{y}", position: Position { ra: 0, dec: 0 }, priority }
  optics.cut(roomy, source, Offset { x: 0, y })
}

fn star(y: Coordinate) -> Slit {
  optics.cut(roomy, Source { ..target(y, 0).source, kind: :star }, Offset { x: 0, y })
}

// The order of the list makes no difference.
fn extras(bare: [Slit]) -> Text {
  grown = grow(roomy, bare)
  expect grow(roomy, bare.reversed()) == grown.reversed()
  grown.map(slit => "{slit.extra_sky}").join(" ")
}

test "slits with room take it all, and with no extra sky nothing changes" {
  bare = [target(0), target(20.8), star(-14), target(-28)]
  expect extras(bare) == "5.0 5.0 0.0 5.0" and extras([]) == ""
  expect grow(Instrument {}, bare) == bare
}

// A row is 0.2 arcseconds, and these slits' stripes would touch if they were 10.8 apart.
test "neighbors share the rows between them, whatever they're worth" {
  expect extras([target(0, 9), target(14.8)]) == "2.0 2.0"
  expect extras([target(0, 9), target(10.8)]) == "0.0 0.0"
}

test "an odd row goes to the higher priority, and then to the upper slit" {
  expect extras([target(0, 9), target(15)]) == "2.2 2.0"
  expect extras([target(0), target(15, 9)]) == "2.0 2.2"
  expect extras([target(0), target(15)]) == "2.0 2.2"
}

test "a slit takes the rows that its neighbor can't use" {
  expect extras([star(-8.8), target(0, 9), target(14.8)]) == "0.0 1.0 3.0"
  expect extras([target(194.5, 9), target(180)]) == "0.5 3.2"
}

test "a slit whose stripe touches another still grows within its own rows" {
  expect extras([target(0.1), star(8)]) == "0.1 0.0"
}
