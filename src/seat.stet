// The place in the house that the stage is seen from.
import vectors { Vec2, vec2, vec3 }
import ./solids { Box, Point, Ray }

// A view is this tall for each unit of its width.
pub const aspect = 9.0 / 16.0

// One meter ahead, the view is `width` meters wide.
pub type Seat { pub readonly eye: Point, forward: Point, right: Point, up: Point, width: F64 }

// The angle is the view's whole width, in degrees.
pub fn Seat.new(gaze: Ray, angle: F64) -> Seat {
  // Someone who looks straight up or down has the stage's own right on their right.
  right = vec3(0.0, 1.0, 0.0).cross(gaze.direction).normalize() else vec3(1.0, 0.0, 0.0)
  Seat {
    eye: gaze.from,
    forward: gaze.direction,
    right,
    up: gaze.direction.cross(right),
    width: 2.0 * (angle / 2.0).to_radians().tan(),
  }
}

// A place in the view runs from (0, 0) at the top left to (1, 1) at the bottom right.
pub fn Seat.ray_through(self, place: Vec2<F64>) -> Ray {
  aside = @right * (place.x - 0.5) + @up * ((0.5 - place.y) * aspect)
  Ray { from: @eye, direction: (@forward + aside * @width).normalize_or_zero() }
}

// Returns none if the point is out of view.
pub fn Seat.place_of(self, point: Point) -> Vec2<F64>? {
  offset = point - @eye
  across = offset.dot(@forward) * @width
  if across <= 0.0 { return none }

  place = vec2(0.5 + offset.dot(@right) / across, 0.5 - offset.dot(@up) / (across * aspect))
  if 0.0 <= place.x < 1.0 and 0.0 <= place.y < 1.0 { place } else { none }
}

// Returns rays that just miss the point on every side, or no rays if the eye is at the point.
pub fn Seat.rays_around(self, point: Point) -> List<Ray> {
  if (point - @eye).length() < solids.tolerance { return [] }

  solids.points_around(point).filter_map(beside => Ray.between(@eye, beside))
}

// Returns an even grid of rays that covers the box, whether or not it's in view. An eye that's too
// near to take it all in steps back first.
pub fn Seat.rays_over(self, box: Box, count_across: Size) -> List<Ray> {
  gaze = Ray.between(@eye, box.center()) else Ray { from: @eye, direction: @forward }
  facing = Seat.new(gaze, 90.0)
  span = box.diagonal()
  is_too_near = (box.center() - @eye).length() < span
  eye = if is_too_near { box.center() - facing.forward * span } else { @eye }
  offsets = List.filled_by(count_across, at => span * ((F64(at) + 0.5) / F64(count_across) - 0.5))
  offsets.flat_map(up => offsets.filter_map(right => {
    Ray.between(eye, box.center() + facing.right * right + facing.up * up)
  }))
}
