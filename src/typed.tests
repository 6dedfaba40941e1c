test "a limit is an angle and a leeway, or nothing" {
  expect read_limit(each("40 15", "  40   15.0 ", "-320 15", "+40.00 15"))
    == AngleLimit { angle: 40, leeway: 15 }
  expect read_limit(each("360 90", "-360 90", "-0 90")) == AngleLimit { angle: 0, leeway: 90 }
  expect read_limit("-0.1 0") == AngleLimit { angle: 359.9, leeway: 0 }
  expect read_limit(each("", "  ")) is none
}

test "a bad limit is refused for the part that's wrong" {
  expect read_limit(each("40", "40 15 5", "40,15", "q")) fails :not_a_limit
  expect read_limit(
    each("361", "360.1", "-360.1", "40.05", "nan", "9".repeat(30)) + " 5"
  ) fails :bad_angle
  expect read_limit("40 " + each("-1", "-0.1", "91", "90.1", "1.25", "wide")) fails :bad_leeway
}

test "any limit can be typed" (limit: AngleLimit) {
  expect read_limit("{limit.angle - each(0, 360)} {limit.leeway}") == limit
}
