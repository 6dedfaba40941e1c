// Reads the lines that the observer types.
import ./angle_limit { AngleLimit, Leeway }
import ./projection { Angle, Pose, Tenths }
import ./sky { Position }

pub table Mistake | message: Str {
  not_a_limit     | "A limit takes two numbers: an angle and a leeway."
  not_a_place     | "A place takes a right ascension, a declination and perhaps an angle."
  bad_ra          | "The right ascension must be 0 to 360 degrees, or hours as in 10:00:28.6."
  bad_dec         | "The declination must be -90 to 90 degrees, as in -2.2 or -02:12:00."
  bad_angle       | "The angle must be -360 to 360, with one decimal place at most."
  bad_leeway      | "The leeway must be 0 to 90, with one decimal place at most."
}

// Returns none for an empty line, which means no limit.
pub fn read_limit(line: Str) -> AngleLimit? {
  if line.is_blank() { return none }
  [angle, leeway] = line.words().list() else fail Mistake.not_a_limit
  AngleLimit { angle: read_angle(angle), leeway: read_leeway(leeway) }
}

// A line with no angle keeps the present one.
pub fn read_place(line: Str, present: Angle) -> Pose {
  match line.words().list() {
    [ra, dec] => Pose { center: read_position(ra, dec), angle: present }
    [ra, dec, angle] => Pose { center: read_position(ra, dec), angle: read_angle(angle) }
    else => fail Mistake.not_a_place
  }
}

fn read_position(ra: Str, dec: Str) -> Position {
  Position {
    ra: sky.parse_ra(ra) else fail Mistake.bad_ra,
    dec: sky.parse_dec(dec) else fail Mistake.bad_dec,
  }
}

fn read_angle(word: Str) -> Angle {
  degrees = Tenths.read(word) else fail Mistake.bad_angle
  if not -360 <= degrees <= 360 { fail Mistake.bad_angle }
  projection.round_the_circle(degrees)
}

fn read_leeway(word: Str) -> Leeway {
  degrees = Tenths.read(word) else fail Mistake.bad_leeway
  Leeway.of(degrees) else fail Mistake.bad_leeway
}
