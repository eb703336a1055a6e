// What an eye makes of light, how far apart two colors look, and how a screen shows them.
import colors
import vectors { Vec3, vec3 }
import ./spectrum { Light, bands }

// CIE XYZ, scaled so that white is 1 in each. Colors add and scale just as their light does.
pub data Color { x: F64, y: F64, z: F64 }
pub Color is vector

pub const black = Color { x: 0.0, y: 0.0, z: 0.0 }

fn bell(nanometers: F64, peak: F64, width_below: F64, width_above: F64) -> F64 {
  offset = (nanometers - peak) / if nanometers < peak { width_below } else { width_above }
  (-0.5 * offset * offset).exp()
}

// The CIE 1931 standard observer, by the fit of Wyman, Sloan and Shirley (2013).
fn observer(nm: F64) -> Color {
  Color {
    x: 1.056 * bell(nm, 599.8, 37.9, 31.0)
      + 0.362 * bell(nm, 442.0, 16.0, 26.7)
      - 0.065 * bell(nm, 501.1, 20.4, 26.2),
    y: 0.821 * bell(nm, 568.8, 46.9, 40.5) + 0.286 * bell(nm, 530.9, 16.3, 31.1),
    z: 1.217 * bell(nm, 437.0, 11.8, 36.0) + 0.681 * bell(nm, 459.0, 26.0, 13.8),
  }
}

fn band_response(band: Int) -> Color {
  var total = black
  for step in 0..40 {
    total += observer(
      spectrum.band_start(band) + spectrum.band_nanometers * (F64(step) + 0.5) / 40.0
    )
  }

  total
}

// Eyes adapt, so the bands are scaled to make an even spectrum look white.
fn adapted_responses() -> List<Color> {
  responses = List.filled_by(bands, band_response)
  var all = black
  for response in responses { all += response }
  responses.map(each => Color { x: each.x / all.x, y: each.y / all.y, z: each.z / all.z })
}

const band_colors: List<Color> = adapted_responses()

pub fn of_light(light: Light) -> Color {
  var total = black
  for band, energy in light {
    total += band_colors[band] * (F64(energy) / F64(spectrum.full_energy))
  }

  total
}

// CIELAB puts each of x, y and z through this curve, which rises and is concave. It's a cube root,
// with a straight start.
const knee = 216.0 / 24389.0
const starting_slope = 841.0 / 108.0

pub fn curve(amount: F64) -> F64 {
  if amount > knee { amount.cbrt() } else { starting_slope * amount + 4.0 / 29.0 }
}

pub fn curve_slope(amount: F64) -> F64 {
  if amount > knee { amount.cbrt() / (3.0 * amount) } else { starting_slope }
}

// CIELAB's L, a and b are this linear function of the curved x, y and z, apart from L's offset.
pub fn opponents(x: F64, y: F64, z: F64) -> Vec3<F64> {
  vec3(116.0 * y, 500.0 * (x - y), 200.0 * (y - z))
}

// Returns CIELAB's L, a and b, between which distance follows what people see.
pub fn Color.lab(self) -> Vec3<F64> {
  opponents(curve(@x), curve(@y), curve(@z)) - vec3(16.0, 0.0, 0.0)
}

// Returns how fast `lab` changes as more of the light `added` is mixed in.
pub fn Color.lab_change(self, added: Color) -> Vec3<F64> {
  opponents(curve_slope(@x) * added.x, curve_slope(@y) * added.y, curve_slope(@z) * added.z)
}

// Returns `lab_change` for each of the lights, but works out the curve's slopes just once.
pub fn Color.lab_changes(self, lights: [Color]) -> List<Vec3<F64>> {
  (x, y, z) = (curve_slope(@x), curve_slope(@y), curve_slope(@z))
  lights.map(added => opponents(x * added.x, y * added.y, z * added.z))
}

// Returns ΔE (1976). Black and white are 100 apart.
pub fn difference(first: Color, second: Color) -> F64 { (first.lab() - second.lab()).length() }

// Returns ΔE94, in the form that treats both colors alike. It matches `difference` for grays. But
// eyes are worse at telling vivid colors apart, as under one strong filter, and this allows for
// that.
pub fn difference_94(first: Color, second: Color) -> F64 {
  (one, other) = (first.lab(), second.lab())
  (chroma, other_chroma) = (one.y.hypot(one.z), other.y.hypot(other.z))
  (gap, chroma_gap, vividness) =
    (one - other, chroma - other_chroma, (chroma * other_chroma).sqrt())
  hue_gap = max(gap.y * gap.y + gap.z * gap.z - chroma_gap * chroma_gap, 0.0).sqrt()
  vec3(gap.x, chroma_gap / (1.0 + 0.045 * vividness), hue_gap / (1.0 + 0.015 * vividness)).length()
}

// The least ΔE that most people can see, when two colors are side by side.
pub const just_noticeable = 2.3

// Returns sRGB's red, green and blue light. They're outside 0 to 1 if a screen can't show the
// color.
fn Color.screen_light(self) -> [F64; 3] {
  [
    3.079955 * @x - 1.537139 * @y - 0.542816 * @z,
    -0.921259 * @x + 1.875991 * @y + 0.045268 * @z,
    0.052887 * @x - 0.204025 * @y + 1.151138 * @z,
  ]
}

fn light_of(byte: u8) -> F64 { colors.srgb_to_linear(F64(byte) / 255.0) }

fn byte_of(light: F64) -> u8 {
  u8((colors.linear_to_srgb(light.clamp(0.0, 1.0)) * 255.0).round().to_int_clamped(0, 255))
}

pub fn of_screen(shown: colors.Color) -> Color {
  (r, g, b) = (light_of(shown.red()), light_of(shown.green()), light_of(shown.blue()))
  Color {
    x: 0.433950 * r + 0.376210 * g + 0.189840 * b,
    y: 0.212673 * r + 0.715152 * g + 0.072175 * b,
    z: 0.017756 * r + 0.109468 * g + 0.872776 * b,
  }
}

// A color that's too bright or too pure for a screen is clipped, as a camera would clip it.
pub fn Color.on_screen(self) -> colors.Color {
  [r, g, b] = @screen_light()
  colors.rgb(byte_of(r), byte_of(g), byte_of(b))
}

// Says whether `on_screen` visibly changes the color.
pub fn Color.is_beyond_screen(self) -> Bool {
  difference(self, of_screen(@on_screen())) > just_noticeable
}
