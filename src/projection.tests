fn seen_from(pose: Pose, ra: sky.RightAscension, dec: sky.Declination) -> Offset? {
  pose.offset_of(Position { ra, dec })
}

test "north is up and east is left, until the plate is turned toward the east" {
  pose = Pose { center: Position { ra: 150, dec: 0 } }
  expect seen_from(pose, 150, 0.01) == Offset { x: 0, y: 36 }
  expect seen_from(pose, 150.01, 0) == Offset { x: -36, y: 0 }
  expect seen_from(pose.turned(90), 150.01, 0) == Offset { x: 0, y: 36 }
  expect pose.turned(-0.1).angle == 359.9 and pose.turned(360).angle == 0
}

// The numbers are from the textbook's formulas for standard coordinates, worked separately.
test "a turned plate far from the equator matches the textbook" {
  pose = Pose { center: Position { ra: 150, dec: 60 }, angle: 30 }
  expect seen_from(pose, 150.1, 60.03) == Offset { x: -101.6752, y: 183.5669 }
}

test "a field may straddle 0 hours or a pole" {
  expect seen_from(Pose { center: Position { ra: 0, dec: 0 } }, 359.99, 0) == Offset { x: 36, y: 0 }
  expect seen_from(Pose { center: Position { ra: 0, dec: 89.99 } }, 180, 89.99)
    == Offset { x: 0, y: 72 }
}

test "the far side of the sky isn't on the plate" {
  expect seen_from(Pose { center: Position { ra: 150, dec: 0 } }, each(330, 240, 170), 0) is none
}

test "unproject undoes project" (pose: Pose, x: i16, y: i16) {
  plane = Plane.at(pose)
  place = plane.unproject(F64(x), F64(y)).position()
  (back_x, back_y) = plane.project(Direction.toward(place)) else panic("it's in front")
  expect (back_x - F64(x)).hypot(back_y - F64(y)) < 0.001
}

test "the most central source is found across 0 hours" {
  places = [Position { ra: 359, dec: 0 }, Position { ra: 1, dec: 0 }, Position { ra: 0.1, dec: 0 }]
  expect find_most_central(places.map(place => Direction.toward(place))) == 2
}
