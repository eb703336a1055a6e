// A lamp's beam, and the color that it gives to a surface.
import ./color { Color }
import ./solids { Box, Point, Ray }
import ./spectrum { Light, Spectrum }
import ./stage { Patch, Stage }

// At this distance, an unfiltered lamp of power 1 makes a white cloth that faces it fully white.
const standard_throw = 6.0

// A lamp has a body, so its light stops growing this close to it.
const lamp_radius = 0.1

// A ray toward a lamp starts this far off a surface, so that the surface can't shade itself.
const clearance = 1e-6

// A lamp that is mounted right on a surface isn't shaded by it.
const mounting_depth = 1e-3

// A beam ends this many radians early, so that a spot right on its edge is surely outside it.
const edge_margin = 1e-6

// The angle is the beam's whole width in degrees, and `softness` is the share of that which fades.
pub data Optics { axis: Ray, angle: F64, softness: F64, power: F64 }

pub type Beam {
  pub readonly light: Light,
  pub readonly axis: Ray,
  power: F64,
  inner_cosine: F64,
  outer_cosine: F64,
}

pub fn Beam.new(optics: Optics, bulb: Spectrum, filters: [Spectrum]) -> Beam {
  // In every band, a lamp gives no more than its bulb does, whatever filters are in front of it.
  claim every band in 0..spectrum.bands {
    result.light[band] * 100 <= spectrum.full_energy * bulb[band]
  }

  // Each of its filters takes its share, and with none the lamp gives all that the bulb does.
  claim every band in 0..spectrum.bands {
    unfiltered = spectrum.full_energy / 100 * bulb[band]
    (not filters.is_empty() or result.light[band] == unfiltered)
      and every filter in filters { result.light[band] * 100 <= unfiltered * filter[band] }
  }

  half_angle = (optics.angle / 2.0).to_radians() - edge_margin
  inner_angle = half_angle * (1.0 - optics.softness)
  has_edge = optics.angle < 360.0 or optics.softness > 0.0
  Beam {
    light: spectrum.pass_all(spectrum.pass(spectrum.white, bulb), filters),
    axis: optics.axis,
    power: optics.power,
    inner_cosine: if has_edge { inner_angle.cos() } else { -F64.infinity() },
    outer_cosine: half_angle.cos(),
  }
}

// Returns 1 in the middle of the beam, and 0 outside it.
fn Beam.strength_toward(self, direction: Point) -> F64 {
  cosine = direction.dot(@axis.direction)
  if cosine >= @inner_cosine { return 1.0 }
  if cosine <= @outer_cosine { return 0.0 }

  inward = (cosine - @outer_cosine) / (@inner_cosine - @outer_cosine)
  inward * inward * (3.0 - 2.0 * inward)
}

// Returns the color of a matte patch under this beam alone, with its dimmer at full.
pub fn Beam.color_of(self, patch: Patch, set: Stage) -> Color {
  // A lamp that's level with the surface, or behind it, gives it nothing.
  offset = @axis.from - patch.point
  if patch.normal.dot(offset) < solids.tolerance { return color.black }

  distance = offset.length()
  toward_lamp = offset / distance
  falling = patch.normal.dot(toward_lamp) * @strength_toward(-toward_lamp)
  if falling <= 0.0 { return color.black }

  way_back = Ray { from: patch.point + patch.normal * clearance, direction: toward_lamp }
  if set.blocks(way_back, distance - mounting_depth) { return color.black }

  @color_at(distance, falling, patch.reflects)
}

// Returns about the brightest that the beam could make anything in the box, which is black if it
// passes well clear.
pub fn Beam.strongest_on(self, box: Box) -> Color {
  (offset, radius) = (box.center() - @axis.from, box.diagonal() / 2.0)
  distance = offset.length()
  if distance > radius {
    aside = (offset.dot(@axis.direction) / distance).clamp(-1.0, 1.0).acos()
    if aside > @outer_cosine.acos() + (radius / distance).asin() { return color.black }
  }

  @color_at(distance, 1.0, spectrum.flat)
}

fn Beam.color_at(self, distance: F64, falling: F64, reflects: Spectrum) -> Color {
  nearness = standard_throw / max(distance, lamp_radius)
  color.of_light(spectrum.pass(@light, reflects)) * (@power * falling * nearness * nearness)
}
