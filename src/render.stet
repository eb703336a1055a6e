// Renders each lamp by itself. Light adds, so any cue's picture is a weighted sum of those layers.
import colors
import parallel
import vectors { Vec3, vec2, vec3 }
import ./beam { Beam }
import ./color { Color }
import ./seat { Seat }
import ./stage { Stage }

// A picture may be as wide as a 4K screen.
pub type Width = Int where 16 <= it <= 3840

pub fn height_of(width: Width) -> Int { (F64(width) * seat.aspect).round().to_int_clamped() }

// One lamp's light at full, in rows from the top. All the layers are kept, so they hold F32s.
pub type Layer { pixels: List<Vec3<F32>> }

// Where a pixel is sampled. No two are in one row or column, which smooths upright edges best.
const samples = [vec2(0.375, 0.125), vec2(0.875, 0.375), vec2(0.625, 0.875), vec2(0.125, 0.625)]

pub fn layer(set: Stage, view: Seat, lamp: Beam, width: Width) -> Layer {
  size = vec2(F64(width), F64(height_of(width)))
  pixels = parallel.filled_by(width * height_of(width), pixel => {
    corner = vec2(F64(pixel % width), F64(pixel / width))
    var total = color.black
    for sample in samples {
      seen = set.seen_along(view.ray_through((corner + sample) / size)) else continue
      total += lamp.color_of(seen.patch, set) / F64(samples.size)
    }

    vec3(total.x, total.y, total.z).to_f32()
  })

  Layer { pixels }
}

pub data Picture { width: Width, pixels: List<colors.Color> }

// `shares` says how far each layer's dimmer is up, from 0 to 1.
pub fn blend(layers: [Layer], shares: [F64], width: Width) -> Picture {
  require shares.size == layers.size

  pixels = parallel.filled_by(width * height_of(width), pixel => {
    var total = vec3(0.0, 0.0, 0.0)
    for lamp, share in shares { total += layers[lamp].pixels[pixel].to_f64() * share }
    Color { x: total.x, y: total.y, z: total.z }.on_screen()
  })

  Picture { width, pixels }
}

pub fn Picture.height(self) -> Int { height_of(@width) }

pub fn Picture.ppm(self) -> List<u8> {
  var file = concat(["P6\n{@width} {@height()}\n255\n"])
  for pixel in @pixels { file.extend([pixel.red(), pixel.green(), pixel.blue()]) }
  file
}
