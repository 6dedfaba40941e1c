test "a limit is an angle and a leeway, or nothing" {
  expect read_limit(each("40 15", "  40   15.0 ", "-320 15", "+40.00 15"))
    == AngleLimit { angle: 40, leeway: 15 }
  expect read_limit(each("360 90", "-360 90", "-0 90")) == AngleLimit { angle: 0, leeway: 90 }
  expect read_limit("-0.1 0") == AngleLimit { angle: 359.9, leeway: 0 }
  expect read_limit(each("", "  ")) is none
}

test "a bad limit is refused for the part that's wrong" {
  expect read_limit(each("40", "40 15 5", "40,15", "q")) fails :not_a_limit
  expect read_limit(
    each("361", "360.1", "-360.1", "40.05", "nan", "9".repeat(30)) + " 5"
  ) fails :bad_angle
  expect read_limit("40 " + each("-1", "-0.1", "91", "90.1", "1.25", "wide")) fails :bad_leeway
}

test "any limit can be typed" (limit: AngleLimit) {
  expect read_limit("{limit.angle - each(0, 360)} {limit.leeway}") == limit
}

test "a place is in degrees or sexagesimal, and without an angle it keeps the present one" {
  center = Position { ra: 150.1, dec: -2.2 }
  coordinates = each("150.1", " 10:00:24") + each(" -2.2", "  -02:12:00")
  expect read_place(coordinates, 7) == Pose { center, angle: 7 }
  expect read_place(coordinates + each(" 35.5", " -324.5 "), 7) == Pose { center, angle: 35.5 }
}

test "a bad place is refused for the part that's wrong" {
  expect read_place(
    each("", " ", "q", "150.1", "1 2 3 4", "10 00 24 +02 12 00"),
    0,
  ) fails :not_a_place
  expect read_place(each("-1", "361", "25:00:00", "10:00", "nan", "inf") + " 2", 0) fails :bad_ra
  expect read_place("150.1 " + each("91", "-90:00:01", "2:60:00", "nan", "1e300"), 0) fails :bad_dec
  expect read_place("150.1 2.2 " + each("35.55", "361", "q"), 0) fails :bad_angle
}

test "any place can be typed" (pose: Pose) {
  expect read_place("{pose.center.ra} {pose.center.dec} {pose.angle}", 0) == pose
}

test "any line is read or refused, without a panic" (words: List<Text>) {
  _ = read_place(words.first_items(3).join(" "), 0) catch _ {}
  _ = read_limit(words.first_items(2).join(" ")) catch _ {}
}
