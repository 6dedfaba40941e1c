// Returns the first and the last of each run of angles that the limit allows.
fn allowed_ranges(angle: Angle, leeway: Leeway) -> List<(Tenths, Tenths)> {
  var ranges = List<(Tenths, Tenths)>()
  for tenths in 0..3600 {
    tried = Tenths.units(tenths)
    if not AngleLimit { angle, leeway }.allows(tried) { continue }
    if edit ranges.last() is some(range) and range.1 == tried - 0.1 {
      range.1 = tried
    } else {
      ranges.push((tried, tried))
    }
  }

  ranges
}

test "a limit allows both its ends, and the same again a half turn away" {
  expect allowed_ranges(each(40, 220), 15) == [(25, 55), (205, 235)]
}

test "a limit may straddle north" {
  expect allowed_ranges(175, 5) == [(0, 0), (170, 180), (350, 359.9)]
  expect allowed_ranges(0, 10) == [(0, 10), (170, 190), (350, 359.9)]
}

test "no leeway allows two angles, and the widest allows them all" {
  expect allowed_ranges(42.5, 0) == [(42.5, 42.5), (222.5, 222.5)]
  expect allowed_ranges(40, 89.9) == [(0, 129.9), (130.1, 309.9), (310.1, 359.9)]
  expect allowed_ranges(40, 90) == [(0, 359.9)]
}
