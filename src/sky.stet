// Places on the sky.

// Seven places resolve a third of a milliarcsecond.
pub type Degrees = Decimal(7)
pub type RightAscension = Degrees where 0 <= it < 360
pub type Declination = Degrees where -90 <= it <= 90

pub data Position { ra: RightAscension, dec: Declination }

pub fn Position.from_degrees(ra: F64, dec: F64) -> Position {
  rounded = Degrees.from_float(dec, :half_even) else panic("it's finite")
  Position { ra: right_ascension(ra), dec: rounded }
}

// As in 10:00:28.61 +02:12:20.9.
pub fn Position.sexagesimal(self) -> Text {
  hundredths = ((@ra.units * 24 + 5000) / 10_000) % (24 * 360_000)  // of a second of time
  tenths = (@dec.units.abs() * 36 + 5000) / 10_000                  // of an arcsecond
  sign = if @dec < 0 { "-" } else { "+" }
  hours = "{in_sixtieths(hundredths / 100)}.{(hundredths % 100).zero_pad(2)}"
  "{hours} {sign}{in_sixtieths(tenths / 10)}.{tenths % 10}"
}

fn in_sixtieths(seconds: Int) -> Text {
  "{(seconds / 3600).zero_pad(2)}:{(seconds / 60 % 60).zero_pad(2)}:{(seconds % 60).zero_pad(2)}"
}

// Reads degrees, or hours as in 10:00:28.6.
pub fn parse_ra(text: Str) -> RightAscension? {
  degrees = if is_sexagesimal(text) {
    15.0 * (try parse_sexagesimal(text))
  } else {
    try text.to_float()
  }

  if not 0.0 <= degrees <= 360.0 { return none }
  right_ascension(degrees)
}

// Reads degrees, as in -2.2058 or -02:12:21.
pub fn parse_dec(text: Str) -> Declination? {
  degrees = try if is_sexagesimal(text) { parse_sexagesimal(text) } else { text.to_float() }
  Declination.of(try Degrees.from_float(degrees, :half_even))
}

fn is_sexagesimal(text: Str) -> Bool { text.has(':') or text.has(' ') }

fn parse_sexagesimal(text: Str) -> F64? {
  // The sign is read apart from the first number, which is 0 in -00:30:00.
  is_negative = text.starts_with("-")
  unsigned = if is_negative { text.trim_prefix("-") } else { text.trim_prefix("+") }
  spaced = unsigned.replace(":", " ")
  parts = spaced.words().list()
  [first, second, third] = parts else return none
  whole = F64(try first.to_u64())
  minutes = F64(try second.to_u64())
  seconds = try third.to_float()
  if not (minutes < 60.0 and 0.0 <= seconds < 60.0) { return none }
  size = whole + minutes / 60.0 + seconds / 3600.0
  if is_negative { -size } else { size }
}

// Any finite angle names a right ascension, since they go round.
fn right_ascension(degrees: F64) -> RightAscension {
  rounded = Degrees.from_float(degrees.floor_mod(360.0), :half_even) else panic("it's finite")
  if rounded == 360 { 0 } else { rounded }
}
