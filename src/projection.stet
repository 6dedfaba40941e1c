// How the curved sky falls on a flat plate. This is the only geometry that's done in floats.
import math { pi }
import ./sky { Position }
import ./units { Arcseconds }

pub type Tenths = Decimal(1)

// Where the top of the plate points, in degrees east of north.
pub type Angle = Tenths where 0 <= it < 360

// Where a plate is on the sky, and how it's turned.
pub data Pose { center: Position, angle: Angle = 0 }

// How far one key slides or turns the plate.
pub table Step | arcseconds: F64 | degrees: Tenths {
  coarse       | 20.0            | 5
  medium       | 4.0             | 1
  fine         | 0.5             | 0.1
}

// A place on the plate, from its center. Slits run along y, and light spreads along x. At an angle
// of 0, y is north and x is west, as on a star chart.
pub data Offset { x: Coordinate, y: Coordinate }
pub type Coordinate = Arcseconds where -36_000 <= it <= 36_000

// A unit vector toward a place on the sky.
pub type Direction { x: F64, y: F64, z: F64 }

// The plane that touches the sky at a pose's center, with the plate's axes.
pub type Plane { center: Direction, right: Direction, up: Direction }

const arcseconds_per_radian = 648_000.0 / pi

// How far, in arcseconds, a source's coordinates may be corrected before they're taken to be
// another place.
const max_correction = 1.0

// How much two places may be past a limit and still be within it. Keeping their coordinates to
// seven places can part them by 0.00051 arcseconds, and their offsets on a plate by 0.0001 more.
pub const rounding_allowance: Arcseconds = 0.001

pub fn round_the_circle(degrees: Tenths) -> Angle { Tenths.units(degrees.units.floor_mod(3600)) }

pub fn Pose.turned(self, degrees: Tenths) -> Pose {
  Pose { center: @center, angle: round_the_circle(@angle + degrees) }
}

// Slides straight across the chart, by so many arcseconds.
pub fn Pose.slid(self, west: F64, north: F64) -> Pose {
  chart = Plane.at(Pose { center: @center })
  Pose { center: chart.unproject(west, north).position(), angle: @angle }
}

pub fn Direction.toward(position: Position) -> Direction {
  (ra, dec) = (F64(position.ra).to_radians(), F64(position.dec).to_radians())
  Direction { x: dec.cos() * ra.cos(), y: dec.cos() * ra.sin(), z: dec.sin() }
}

pub fn Direction.position(self) -> Position {
  Position.from_degrees(@y.atan2(@x).to_degrees(), @z.atan2(@x.hypot(@y)).to_degrees())
}

// In arcseconds along the chord, which is as good as the arc for places that are close.
pub fn Direction.distance_to(self, other: Direction) -> F64 {
  between = mix(1.0, self, -1.0, other)
  dot(between, between).sqrt() * arcseconds_per_radian
}

pub fn is_same_place(a: Position, b: Position) -> Bool {
  Direction.toward(a).distance_to(Direction.toward(b)) <= max_correction + F64(rounding_allowance)
}

// Returns the index of the direction that's nearest to their average, or none if there are none.
pub fn find_most_central(directions: [Direction]) -> Size? {
  var total = Direction { x: 0.0, y: 0.0, z: 0.0 }
  for direction in directions { total = mix(1.0, total, 1.0, direction) }
  directions.find_max_by(direction => dot(direction, total))
}

pub fn Plane.at(pose: Pose) -> Plane {
  (ra, dec) = (F64(pose.center.ra).to_radians(), F64(pose.center.dec).to_radians())
  west = Direction { x: ra.sin(), y: -ra.cos(), z: 0.0 }
  north = Direction { x: -dec.sin() * ra.cos(), y: -dec.sin() * ra.sin(), z: dec.cos() }
  angle = F64(pose.angle).to_radians()
  Plane {
    center: Direction.toward(pose.center),
    right: mix(angle.cos(), west, angle.sin(), north),
    up: mix(-angle.sin(), west, angle.cos(), north),
  }
}

// Returns x and y in arcseconds, or none for the half of the sky that's behind the plane.
pub fn Plane.project(self, direction: Direction) -> (F64, F64)? {
  depth = dot(direction, @center)
  if depth <= 0.0 { return none }
  scale = arcseconds_per_radian / depth
  (dot(direction, @right) * scale, dot(direction, @up) * scale)
}

// Undoes `project`.
pub fn Plane.unproject(self, x: F64, y: F64) -> Direction {
  (across, along) = (x / arcseconds_per_radian, y / arcseconds_per_radian)
  shrink = 1.0 / (1.0 + across * across + along * along).sqrt()
  mix(shrink, @center, shrink, mix(across, @right, along, @up))
}

// Returns none for a direction that's too far away to be on any plate.
pub fn Plane.offset(self, direction: Direction) -> Offset? {
  (x, y) = try @project(direction)
  Offset { x: try coordinate(x), y: try coordinate(y) }
}

// Where a place on the sky falls on a plate, worked out afresh. Claims use this, so that they don't
// rest on the planes and directions that the code keeps.
pub fn Pose.offset_of(self, position: Position) -> Offset? {
  Plane.at(self).offset(Direction.toward(position))
}

fn coordinate(arcseconds: F64) -> Coordinate? {
  Coordinate.of(Arcseconds.units(try (arcseconds * 10_000.0).round().to_int()))
}

fn dot(a: Direction, b: Direction) -> F64 { a.x * b.x + a.y * b.y + a.z * b.z }

fn mix(s: F64, a: Direction, t: F64, b: Direction) -> Direction {
  Direction { x: s * a.x + t * b.x, y: s * a.y + t * b.y, z: s * a.z + t * b.z }
}
