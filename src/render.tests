import ./solids { Ball, Box, Point, Ray }
import ./spectrum { Spectrum }

fn toward_the_wall(from: Point) -> Ray {
  Ray.between(from, vec3(0.0, 0.0, 2.0)) else panic("no direction")
}

// A ball hangs 2 m in front of a white wall.
fn ball_and_wall() -> Stage {
  wall = Box { low: vec3(-9.0, -9.0, 2.0), high: vec3(9.0, 9.0, 3.0) }
  ball = Ball { center: vec3(0.0, 0.0, 0.0), radius: 0.5 }
  Stage {
    things: [
      stage.scenery("wall", :box(wall), spectrum.flat),
      stage.scenery("ball", :ball(ball), spectrum.flat),
    ],
  }
}

fn lit_from(x: F64, filter: Spectrum) -> Layer {
  axis = toward_the_wall(vec3(x, 0.0, -4.0))
  lamp =
    Beam.new(beam.Optics { axis, angle: 120.0, softness: 0.0, power: 1.0 }, spectrum.flat, [filter])
  layer(ball_and_wall(), Seat.new(toward_the_wall(vec3(0.0, 0.0, -2.0)), 90.0), lamp, 32)
}

test "each lamp's shadow has the other lamp's color" {
  layers = [lit_from(-4.0, [0, 0, 0, 0, 0, 99, 99, 99]), lit_from(4.0, [99, 99, 0, 0, 0, 0, 0, 0])]
  row = blend(layers, [1.0, 1.0], 32).pixels[9 * 32..10 * 32]
  (left, open, right) = (row[8], row[1], row[24])
  expect left.red() > 100 and left.blue() == 0
  expect right.blue() > 100 and right.red() < open.red()
  expect open.red() > 100 and open.blue() > 100
}

test "two lamps at half are as bright as one at full" {
  one = lit_from(1.0, spectrum.flat)
  expect blend([one, one], [0.5, 0.5], 32) == blend([one], [1.0], 32)
}

test "a PPM has a header, and three bytes for each pixel" {
  var picture = blend([], [], 16)
  picture.pixels[0] = colors.rgb(1, 2, 3)
  expect picture.ppm() == concat(["P6\n16 9\n255\n", [1, 2, 3], List.filled(16 * 9 * 3 - 3, u8(0))])
}
