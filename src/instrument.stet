// The spectrograph that the plates are for.
import json { Json }
import ./projection { Offset, Tenths }
import ./units { Band, Length, Wavelength }

pub type Pixels = Int where 1 <= it <= 1_000_000
pub type PixelScale = Length where it <= 100
pub type Dispersion = Wavelength where it <= 100
pub type StarCount = Int where 0 <= it <= 100
pub type Spill = Int where 0 <= it <= 1000
pub type ExtraSky = Tenths where 0 <= it <= 60  // in arcseconds, at each end of a slit

// The middle of the plate is imaged on the middle of the detector.
pub data Instrument {
  plate_width_arcsec: Length = 240,   // the way that light is spread
  plate_height_arcsec: Length = 400,  // the way that slits run
  slit_width_arcsec: Length = 1,
  slit_length_arcsec: Length = 10,
  extra_sky_arcsec: ExtraSky = 0,  // the most that a target's slit grows, where there's room
  star_box_arcsec: Length = 4,     // the side of an alignment star's square hole
  required_stars: StarCount = 3,
  columns: Pixels = 2048,
  rows: Pixels = 2048,
  arcsec_per_pixel: PixelScale = 0.2,
  spill_rows: Spill = 2,  // how far a stripe's light spreads past each end of its slit
  nm_per_pixel: Dispersion = 0.2,
  central_nm: Wavelength = 630,                    // the color that isn't bent aside
  filter_nm: Band = Band { blue: 450, red: 800 },  // the colors that get through
}

pub Instrument is Json { is_saved = true }

pub fn Instrument.covers(self, at: Offset) -> Bool {
  at.x.abs() * 2 <= @plate_width_arcsec and at.y.abs() * 2 <= @plate_height_arcsec
}

// In arcseconds.
pub fn Instrument.plate_diagonal(self) -> F64 {
  F64(@plate_width_arcsec).hypot(F64(@plate_height_arcsec))
}
