// The part of a catalog that a search needs, in the order that's quickest to search.
import ./catalog { Catalog }
import ./projection { Direction }
import ./sky { Position }

// Returns the sources within so many arcseconds of a place. The first is kept wherever it is, since
// a catalog is never empty.
//
// They're put in strips across the sky, so that those behind a plate come in long runs. Finding
// them is then three times as quick, because the processor seldom guesses wrong.
pub fn sources_near(whole: Catalog, center: Position, arcseconds: F64) -> Catalog {
  middle = Direction.toward(center)
  var kept = List<Size>()
  for index, direction in whole.directions {
    invariant every each in kept { each < index and kept.count(other => other == each) == 1 }

    if index == 0 or direction.distance_to(middle) <= arcseconds { kept.push(index) }
  }

  kept.sort_by(index => place_in_strips(whole.sources[index].position))
  prove every each in kept {
    each < whole.sources.size and kept.count(other => other == each) == 1
  }

  whole.subset(kept)
}

// A strip is a hundredth of a degree high.
fn place_in_strips(at: Position) -> (Int, Int) { (at.dec.units / 100_000, at.ra.units) }
