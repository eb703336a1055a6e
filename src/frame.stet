// Spreads rays evenly over a box as the seat sees it, a round at a time.
import vectors { vec2 }
import ./seat { Seat }
import ./solids { Box, Point, Ray }

// The rays follow Halton's sequence, in these two bases. However many are taken, they cover the
// frame evenly, and no two are in one row or column, so even a thin strip gets its share.
const across_base = 2
const up_base = 3

// They're most even when their count is a power of one base times a power of the other.
pub const rays_per_round = across_base.pow(5) * up_base.pow(4)

// A rectangle that faces an eye. `corner` is measured from the eye, and `across` and `up` are its
// sides.
pub type Frame { eye: Point, corner: Point, across: Point, up: Point }

// Returns a frame that just holds the box, whether or not that's in view. An eye that's too near to
// take it all in steps back first.
pub fn Frame.around(box: Box, view: Seat) -> Frame {
  forward = (box.center() - view.eye).normalize() else view.forward
  (right, up) = seat.right_and_up(forward)
  is_too_near = (box.center() - view.eye).length() < box.diagonal()
  eye = if is_too_near { box.center() - forward * box.diagonal() } else { view.eye }

  var low = vec2(0.0, 0.0), high = vec2(0.0, 0.0)
  for corner in box.corners() {
    offset = corner - eye
    place = vec2(offset.dot(right), offset.dot(up)) / offset.dot(forward)
    low = low.min(place)
    high = high.max(place)
  }

  size = high - low
  Frame {
    eye,
    corner: forward + right * low.x + up * low.y,
    across: right * size.x,
    up: up * size.y,
  }
}

// Returns one of a round's rays. Both numbers count from 0.
pub fn Frame.ray(self, round: Int, at: Int) -> Ray {
  number = round * rays_per_round + at
  toward = @corner + @across * mirrored(number, across_base) + @up * mirrored(number, up_base)
  Ray { from: @eye, direction: toward.normalize_or_zero() }
}

// Reflects a number's digits about the point. In base 10, that would turn 123 into 0.321.
fn mirrored(number: Int, base: Int) -> F64 {
  var rest = number, digits = 0, whole = 1
  while rest > 0 {
    digits = digits * base + rest % base
    whole *= base
    rest /= base
  }

  F64(digits) / F64(whole)
}
