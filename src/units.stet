// Measures. They're exact decimals, so that whether light lands never hangs on rounding. The ranges
// are far beyond any spectrograph's, and are there to keep the arithmetic from overflowing.

pub type Arcseconds = Decimal(4)
pub type Nanometers = Decimal(4)

// A size on the plate, given as the angle of sky that it covers.
pub type Length = Arcseconds where 0 < it <= 36_000
pub type Wavelength = Nanometers where 0 < it <= 100_000

// A range of color, with both its ends.
pub data Band { blue: Wavelength, red: Wavelength } where blue <= red
