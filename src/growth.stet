// Gives extra sky to the slits that were picked, out of the rows that they left free.
import ./instrument { Instrument }
import ./optics { Slit, extends, has_more_sky, is_bare, is_sound }
import ./picker { are_apart, share_a_row }

// Returns the slits as they'll be cut, in the same order. They all grow together, a tenth of an
// arcsecond at a time, so that neighbors share the rows between them.
pub fn grow(device: Instrument, bare: [Slit]) -> List<Slit> {
  proved require are_apart(bare) and every slit in bare { is_bare(device, slit) }
  claim are_apart(result) and every slit in result { is_sound(device, slit) }
  claim loses_nothing(result, bare)
  claim every index in 0..result.size { is_longest(device, result, index) }
  claim if device.extra_sky_arcsec == 0 { result == bare }

  var slits = copy bare, is_taken = List.filled(device.rows, false)
  for done, slit in bare {
    invariant is_taken.size == device.rows and marks_rows(is_taken, bare[..done])

    is_taken[slit.first_row..slit.end_row].fill(true)
  }

  turns = turn_order(bare)
  for tenths in 0..device.extra_sky_arcsec.units {
    invariant is_taken.size == device.rows and marks_rows(is_taken, slits)

    // Each slit has kept up with the rounds, or has stopped for good.
    invariant every index, slit in slits {
      slit.extra_sky.units >= tenths or is_longest(device, slits, index)
    }

    for done, index in turns {
      invariant are_apart(slits) and every slit in slits { is_sound(device, slit) }
      invariant every other, slit in slits {
        due = if turns[..done].has(other) { tenths + 1 } else { tenths }
        slit.extra_sky.units >= due or is_longest(device, slits, other)
      }

      spec earlier = is_taken
      longer = optics.lengthen(device, slits[index]) else continue
      if take_rows(edit is_taken, slits[index], longer) {
        prove every other, slit in slits {
          if other != index { not share_a_row(longer, slit) }
        } by {
          stays_clear(earlier, slits, index, longer, other)
        }

        slits[index] = longer
      }
    }
  }

  slits
}

// Of two slits that want a row at once, the higher priority has it, and then the upper one. The
// order of the list has no say, since pinning changes that.
fn turn_order(slits: [Slit]) -> List<Size> {
  claim every index: Size { result.has(index) == (index < slits.size) }

  List
    .filled_by(slits.size, index => Size(index))
    .sorted_by(index => (-slits[index].source.priority, -slits[index].first_row))
}

// Takes the rows that `longer` adds at both ends, or returns false if any of them isn't free.
fn take_rows(edit is_taken: [Bool], slit: Slit, longer: Slit) -> Bool {
  proved require extends(longer, slit) and longer.end_row <= is_taken.size
  claim is_taken.size == (old is_taken).size
  claim result == every row in 0..is_taken.size {
    if is_added(row, slit, longer) { not (old is_taken)[row] }
  }

  claim every row in 0..is_taken.size {
    is_taken[row] == ((old is_taken)[row] or (result and is_added(row, slit, longer)))
  }

  if is_taken[longer.first_row..slit.first_row].has(true) { return false }
  if is_taken[slit.end_row..longer.end_row].has(true) { return false }
  is_taken[longer.first_row..slit.first_row].fill(true)
  is_taken[slit.end_row..longer.end_row].fill(true)
  true
}

// The rules, stated apart from the code above.

// Whether each bare slit is there, for the same source and no shorter, and there are no others.
pub spec fn loses_nothing(grown: [Slit], bare: [Slit]) -> Bool {
  grown.size == bare.size and every index in 0..bare.size { extends(grown[index], bare[index]) }
}

// Whether any more sky that this slit could have would run into another's rows.
pub spec fn is_longest(device: Instrument, slits: [Slit], index: Int) -> Bool {
  0 <= index < slits.size and every longer: Slit {
    if has_more_sky(device, longer, slits[index]) {
      any other in 0..slits.size { other != index and share_a_row(longer, slits[other]) }
    }
  }
}

spec fn marks_rows(is_taken: [Bool], slits: [Slit]) -> Bool {
  every row in 0..is_taken.size {
    is_taken[row]
      == any index in 0..slits.size { slits[index].first_row <= row < slits[index].end_row }
  }
}

spec fn is_added(row: Int, slit: Slit, longer: Slit) -> Bool {
  longer.first_row <= row < slit.first_row or slit.end_row <= row < longer.end_row
}

// If the longer slit met another, the lowest row that they shared would be an added one, and taken.
proof fn stays_clear(is_taken: [Bool], slits: [Slit], index: Int, longer: Slit, other: Int) {
  require 0 <= index < slits.size, 0 <= other < slits.size, are_apart(slits)
  require marks_rows(is_taken, slits),
    extends(longer, slits[index]),
    longer.end_row <= is_taken.size
  require every row in 0..is_taken.size {
    if is_added(row, slits[index], longer) { not is_taken[row] }
  }

  claim other == index or not share_a_row(longer, slits[other])

  if other != index and share_a_row(longer, slits[other]) {
    row = max(longer.first_row, slits[other].first_row)
    prove is_taken[row] and is_added(row, slits[index], longer)
  }
}
