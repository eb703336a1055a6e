// Simple solids, and where a ray meets them. Lengths are in meters: x runs to the audience's right,
// y up and z away from the audience.
import vectors { Vec3, vec3 }

pub type Point = Vec3<F64>

// Places that are nearer than this are the same place, and differ only by rounding.
pub const tolerance = 1e-6

// These are far more than rounding, and far less than `tolerance`. Their ratios are irrational, so
// that no round numbers can line them up with an edge.
const nudge = vec3(1.0, F64(2).sqrt(), F64(3).sqrt()) * 3e-9

// Returns points that just miss this one on every side.
pub fn points_around(point: Point) -> List<Point> {
  Box { low: point - nudge, high: point + nudge }.corners()
}

// The direction's length is 1.
pub data Ray { from: Point, direction: Point }

// Returns none if the two points are the same.
pub fn Ray.between(from: Point, toward: Point) -> Ray? {
  Ray { from, direction: try (toward - from).normalize() }
}

pub fn Ray.at(self, distance: F64) -> Point { @from + @direction * distance }

// The normal's length is 1, and it points out of the solid.
pub data Hit { distance: F64, normal: Point }

pub data Ball { center: Point, radius: F64 }
pub data Box { low: Point, high: Point }

// An upright column or cone. `base` is the middle of its bottom face.
pub data Taper { base: Point, height: F64, bottom_radius: F64, top_radius: F64 }

pub type Solid = ball(Ball) | box(Box) | taper(Taper)

// Returns the first place where the ray crosses the surface.
pub fn Solid.hit(self, ray: Ray) -> Hit? {
  match self {
    :ball(ball) => ball.hit(ray)
    :box(box) => box.hit(ray)
    :taper(taper) => taper.hit(ray)
  }
}

// Says whether the point is inside. A ray from there first crosses the surface on its way out, and
// one from outside on its way in. Any direction would do, but a ray that goes straight up is on its
// way out just when the normal's y is positive.
pub fn Solid.holds(self, point: Point) -> Bool {
  @hit(Ray { from: point, direction: axes[1] }) is some(hit) and hit.normal.y > 0.0
}

// Returns the smallest box that holds the solid.
pub fn Solid.bounds(self) -> Box {
  match self {
    :ball(ball) => {
      reach = vec3(ball.radius, ball.radius, ball.radius)
      Box { low: ball.center - reach, high: ball.center + reach }
    }
    :box(box) => box
    :taper(taper) => {
      width = 2.0 * max(taper.bottom_radius, taper.top_radius)
      Box.standing_on(taper.base, vec3(width, taper.height, width))
    }
  }
}

// `base` is the middle of the box's bottom face.
pub fn Box.standing_on(base: Point, size: Point) -> Box {
  low = base - vec3(size.x, 0.0, size.z) / 2.0
  Box { low, high: low + size }
}

pub fn Box.center(self) -> Point { (@low + @high) / 2.0 }

pub fn Box.diagonal(self) -> F64 { (@high - @low).length() }

pub fn Box.corners(self) -> List<Point> {
  [@low.x, @high.x].flat_map(
    x => [@low.y, @high.y].flat_map(y => [@low.z, @high.z].map(z => vec3(x, y, z)))
  )
}

pub fn Box.joined_with(self, other: Box) -> Box {
  Box { low: @low.min(other.low), high: @high.max(other.high) }
}

// Keeps whichever hit is nearer, but none that's behind the ray's start.
fn keep_nearer(edit nearest: Hit?, hit: Hit) {
  if hit.distance > 0.0 and hit.distance < (nearest?.distance else F64.infinity()) { nearest = hit }
}

fn Ball.hit(self, ray: Ray) -> Hit? {
  offset = ray.from - @center
  closest = -offset.dot(ray.direction)
  half_chord_squared = closest * closest - offset.length_squared() + @radius * @radius
  if half_chord_squared < 0.0 { return none }

  half_chord = half_chord_squared.sqrt()
  distance = if closest > half_chord { closest - half_chord } else { closest + half_chord }
  if distance <= 0.0 { return none }
  Hit { distance, normal: (ray.at(distance) - @center) / @radius }
}

const axes = [vec3(1.0, 0.0, 0.0), vec3(0.0, 1.0, 0.0), vec3(0.0, 0.0, 1.0)]

pub fn Box.hit(self, ray: Ray) -> Hit? {
  var entry = Hit { distance: -F64.infinity(), normal: axes[0] }
  var exit = Hit { distance: F64.infinity(), normal: axes[0] }
  for axis in 0..3 {
    (low, high) = (@low.component(axis), @high.component(axis))
    (start, speed) = (ray.from.component(axis), ray.direction.component(axis))
    if speed == 0.0 {
      if start < low or start > high { return none }
      continue
    }

    (near, far, onward) = if speed > 0.0 {
      (low, high, axes[axis])
    } else {
      (high, low, -axes[axis])
    }

    (enters, leaves) = ((near - start) / speed, (far - start) / speed)
    if enters > entry.distance { entry = Hit { distance: enters, normal: -onward } }
    if leaves < exit.distance { exit = Hit { distance: leaves, normal: onward } }
  }

  if entry.distance > exit.distance or exit.distance <= 0.0 { return none }
  if entry.distance > 0.0 { entry } else { exit }
}

fn Taper.hit(self, ray: Ray) -> Hit? {
  // Distances are taken from where the ray passes the top, which keeps a cone's tip sharp.
  skipped = (@base + axes[1] * @height - ray.from).dot(ray.direction)
  local = Ray { ..ray, from: ray.at(skipped) - @base }
  (from, direction) = (local.from, local.direction)
  var nearest: Hit? = none
  if direction.y != 0.0 {
    for (level, radius, facing) in [(0.0, @bottom_radius, -1.0), (@height, @top_radius, 1.0)] {
      distance = (level - from.y) / direction.y
      if local.at(distance).xz().length_squared() <= radius * radius {
        keep_nearer(edit nearest, Hit {
          distance: skipped + distance,
          normal: vec3(0.0, facing, 0.0),
        })
      }
    }
  }

  // The side is where a·t² + 2b·t + c is 0, for a distance t along the ray.
  flare = (@top_radius - @bottom_radius) / @height
  (start_radius, growth) = (@bottom_radius + flare * from.y, flare * direction.y)
  a = direction.xz().length_squared() - growth * growth
  b = from.xz().dot(direction.xz()) - start_radius * growth
  c = from.xz().length_squared() - start_radius * start_radius
  if b * b < a * c { return nearest }

  // In this form one root is still right when a is 0. The other is then not finite, and has no
  // height between the ends.
  q = -b - (b * b - a * c).sqrt().copysign(b)
  for distance in [q / a, c / q] {
    point = local.at(distance)
    if 0.0 <= point.y <= @height {
      outward = vec3(point.x, -flare * (@bottom_radius + flare * point.y), point.z)
      normal = outward.normalize() else axes[1]
      keep_nearer(edit nearest, Hit { distance: skipped + distance, normal })
    }
  }

  nearest
}
