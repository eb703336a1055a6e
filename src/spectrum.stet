// Light, filters and fabrics as coarse spectra: eight bands, each 40 nm wide, from 400 to 720 nm.

pub const bands = 8
pub const band_nanometers = 40.0

pub fn band_start(band: Int) -> F64 { 400.0 + band_nanometers * F64(band) }

// The share of each band that a bulb gives, a filter lets through or a fabric reflects.
pub type Percent = Int where 0 <= it <= 100
pub type Spectrum = [Percent; bands]

pub const flat: Spectrum = [100; bands]

// Light is counted in whole units, so that the rule about filters holds exactly. The units are
// fine enough that no eye could see them rounded.
pub const full_energy = 1_000_000_000_000
pub type Energy = Int where 0 <= it <= full_energy
pub type Light = [Energy; bands]

pub const white: Light = [full_energy; bands]

// Returns what's left of the light after it passes a filter, or bounces off a fabric.
pub fn pass(light: Light, spectrum: Spectrum) -> Light {
  claim every band in 0..bands { result[band] == light[band] * spectrum[band] / 100 }

  // A filter never adds light to any band.
  claim every band in 0..bands { result[band] <= light[band] }

  var left = light
  for band in 0..bands { left[band] = Energy(light[band] * spectrum[band] / 100) }
  left
}

// Returns what's left of the light after a stack of filters.
pub fn pass_all(light: Light, filters: [Spectrum]) -> Light {
  claim if filters.is_empty() { result == light }
  claim every band in 0..bands { result[band] <= light[band] }

  // No filter gives back what another one took away.
  claim every filter in filters {
    every band in 0..bands { result[band] * 100 <= light[band] * filter[band] }
  }

  var left = light
  for filter in filters { left = pass(left, filter) }

  left
}
