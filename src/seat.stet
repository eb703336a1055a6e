// The place in the house that the stage is seen from.
import vectors { Vec2, vec2, vec3 }
import ./solids { Point, Ray }

// A view is this tall for each unit of its width.
pub const aspect = 9.0 / 16.0

pub const usual_angle = 34.0

// One meter ahead, the view is `width` meters wide.
pub type Seat {
  pub readonly eye: Point,
  pub readonly forward: Point,
  right: Point,
  up: Point,
  width: F64,
}

// The angle is the view's whole width, in degrees.
pub fn Seat.new(gaze: Ray, angle: F64) -> Seat {
  (right, up) = right_and_up(gaze.direction)
  width = 2.0 * (angle / 2.0).to_radians().tan()
  Seat { eye: gaze.from, forward: gaze.direction, right, up, width }
}

pub fn right_and_up(forward: Point) -> (Point, Point) {
  // Someone who looks straight up or down has the stage's own right on their right.
  right = vec3(0.0, 1.0, 0.0).cross(forward).normalize() else vec3(1.0, 0.0, 0.0)
  (right, forward.cross(right))
}

// Returns a seat in the middle of the house, far enough back to take in the whole backdrop of a
// stage of this size.
pub fn Seat.usual(size: Point) -> Seat {
  corners = [vec3(size.x / 2.0, 0.0, size.z), vec3(size.x / 2.0, size.y, size.z)]
  var distance = 1.5 * max(size.x, size.y / aspect)
  loop {
    gaze = Ray.between(vec3(0.0, 0.7 * size.y, -distance), vec3(0.0, 0.38 * size.y, size.z / 2.0))
      else panic("the seat is in front of the stage")
    view = Seat.new(gaze, usual_angle)
    if corners.all(corner => view.place_of(corner) is not none) { return view }
    distance *= 1.05
  }
}

// A place in the view runs from (0, 0) at the top left to (1, 1) at the bottom right.
pub fn Seat.ray_through(self, place: Vec2<F64>) -> Ray {
  aside = @right * (place.x - 0.5) + @up * ((0.5 - place.y) * aspect)
  Ray { from: @eye, direction: (@forward + aside * @width).normalize_or_zero() }
}

// Returns none if the point is out of view.
pub fn Seat.place_of(self, point: Point) -> Vec2<F64>? {
  offset = point - @eye
  across = offset.dot(@forward) * @width
  if across <= 0.0 { return none }

  place = vec2(0.5 + offset.dot(@right) / across, 0.5 - offset.dot(@up) / (across * aspect))
  if 0.0 <= place.x < 1.0 and 0.0 <= place.y < 1.0 { place } else { none }
}

// Returns rays that just miss the point on every side, or no rays if the eye is at the point.
pub fn Seat.rays_around(self, point: Point) -> List<Ray> {
  if (point - @eye).length() < solids.tolerance { return [] }

  solids.points_around(point).filter_map(beside => Ray.between(@eye, beside))
}
