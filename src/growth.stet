// Gives extra sky to the slits that were picked, out of the rows that they left free.
import ./instrument { Instrument }
import ./optics { Slit }

// Returns the slits as they'll be cut, in the same order. They all grow together, a tenth of an
// arcsecond at a time, so that neighbors share the rows between them.
pub fn grow(device: Instrument, bare: [Slit]) -> List<Slit> {
  var slits = copy bare, is_taken = List.filled(device.rows, false)
  for slit in bare { is_taken[slit.first_row..slit.end_row].fill(true) }

  turns = turn_order(bare)
  for _ in 0..device.extra_sky_arcsec.units {
    for index in turns {
      longer = optics.lengthen(device, slits[index]) else continue
      if take_rows(edit is_taken, slits[index], longer) { slits[index] = longer }
    }
  }

  slits
}

// Of two slits that want a row at once, the higher priority has it, and then the upper one. The
// order of the list has no say, since pinning changes that.
fn turn_order(slits: [Slit]) -> List<Size> {
  List
    .filled_by(slits.size, index => Size(index))
    .sorted_by(index => (-slits[index].source.priority, -slits[index].first_row))
}

// Takes the rows that `longer` adds at both ends, or returns false if any of them isn't free.
fn take_rows(edit is_taken: [Bool], slit: Slit, longer: Slit) -> Bool {
  if is_taken[longer.first_row..slit.first_row].has(true) { return false }
  if is_taken[slit.end_row..longer.end_row].has(true) { return false }
  is_taken[longer.first_row..slit.first_row].fill(true)
  is_taken[slit.end_row..longer.end_row].fill(true)
  true
}
