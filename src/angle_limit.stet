// Keeps the slits lying near one direction on the sky, such as the parallactic angle.
import ./projection { Angle, Tenths }

pub type Leeway = Tenths where 0 <= it <= 90

pub data AngleLimit { angle: Angle, leeway: Leeway }

// A half turn leaves the slits lying the same way, so it doesn't count.
pub fn AngleLimit.allows(self, angle: Angle) -> Bool {
  claim result == keeps_to(angle, self)

  past = (angle - @angle).units.floor_mod(1800)
  min(past, 1800 - past) <= @leeway.units
}

// The rule, stated apart from the code above: whether some number of half turns brings the angle
// within the leeway, to either side. With no limit, any angle will do.
pub spec fn keeps_to(angle: Angle, limit: AngleLimit?) -> Bool {
  some(given) = limit else return true
  any half_turns in -2..=2 {
    (angle.units + 1800 * half_turns - given.angle.units).abs() <= given.leeway.units
  }
}
