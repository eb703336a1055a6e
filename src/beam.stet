// A lamp's beam, and the color that it gives to a surface.
import ./color { Color }
import ./solids { Point, Ray }
import ./spectrum { Light, Spectrum }
import ./stage { Patch, Stage }

// At this distance, an unfiltered lamp of power 1 makes a white cloth that faces it fully white.
const standard_throw = 6.0

// A lamp has a body, so its light stops growing this close to it.
const lamp_radius = 0.1

// A ray toward a lamp starts this far off a surface, so that the surface can't shade itself.
const clearance = 1e-6

// A lamp that is mounted right on a surface isn't shaded by it.
const mounting_depth = 1e-3

// The angle is the beam's whole width in degrees, and `softness` is the share of that which fades.
pub data Optics { axis: Ray, angle: F64, softness: F64, power: F64 }

pub type Beam {
  pub readonly light: Light,
  axis: Ray,
  power: F64,
  inner_cosine: F64,
  outer_cosine: F64,
}

pub fn Beam.new(optics: Optics, bulb: Spectrum, filters: [Spectrum]) -> Beam {
  // In every band, a lamp gives no more than its bulb does, whatever filters are in front of it.
  claim every band in 0..spectrum.bands {
    result.light[band] * 100 <= spectrum.full_energy * bulb[band]
  }

  // Each of its filters takes its share, and with none the lamp gives all that the bulb does.
  claim every band in 0..spectrum.bands {
    unfiltered = spectrum.full_energy / 100 * bulb[band]
    (not filters.is_empty() or result.light[band] == unfiltered)
      and every filter in filters { result.light[band] * 100 <= unfiltered * filter[band] }
  }

  half_angle = (optics.angle / 2.0).to_radians()
  Beam {
    light: spectrum.pass_all(spectrum.pass(spectrum.white, bulb), filters),
    axis: optics.axis,
    power: optics.power,
    inner_cosine: (half_angle * (1.0 - optics.softness)).cos(),
    outer_cosine: half_angle.cos(),
  }
}

// Returns 1 in the middle of the beam, and 0 outside it.
fn Beam.strength_toward(self, direction: Point) -> F64 {
  cosine = direction.dot(@axis.direction)
  if cosine <= @outer_cosine { return 0.0 }
  if cosine >= @inner_cosine { return 1.0 }

  inward = (cosine - @outer_cosine) / (@inner_cosine - @outer_cosine)
  inward * inward * (3.0 - 2.0 * inward)
}

// Returns the color of a matte patch under this beam alone, with its dimmer at full.
pub fn Beam.color_of(self, patch: Patch, set: Stage) -> Color {
  offset = @axis.from - patch.point
  toward_lamp = offset.normalize() else return color.black
  falling = patch.normal.dot(toward_lamp) * @strength_toward(-toward_lamp)
  if falling <= 0.0 { return color.black }

  distance = offset.length()
  way_back = Ray { from: patch.point + patch.normal * clearance, direction: toward_lamp }
  if set.blocks(way_back, distance - mounting_depth) { return color.black }

  nearness = standard_throw / max(distance, lamp_radius)
  color.of_light(spectrum.pass(@light, patch.reflects)) * (@power * falling * nearness * nearness)
}
