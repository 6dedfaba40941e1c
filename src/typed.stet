// Reads the lines that the observer types.
import ./angle_limit { AngleLimit, Leeway }
import ./projection { Angle, Tenths }

pub table Mistake | message: Str {
  not_a_limit     | "A limit takes two numbers: an angle and a leeway."
  bad_angle       | "The angle must be -360 to 360, with one decimal place at most."
  bad_leeway      | "The leeway must be 0 to 90, with one decimal place at most."
}

// Returns none for an empty line, which means no limit.
pub fn read_limit(line: Str) -> AngleLimit? {
  if line.is_blank() { return none }
  [angle, leeway] = line.words().list() else fail Mistake.not_a_limit
  AngleLimit { angle: read_angle(angle), leeway: read_leeway(leeway) }
}

fn read_angle(word: Str) -> Angle {
  degrees = Tenths.read(word) else fail Mistake.bad_angle
  if not -360 <= degrees <= 360 { fail Mistake.bad_angle }
  projection.round_the_circle(degrees)
}

fn read_leeway(word: Str) -> Leeway {
  degrees = Tenths.read(word) else fail Mistake.bad_leeway
  Leeway.of(degrees) else fail Mistake.bad_leeway
}
