const origin = vec3(0.0, 0.0, 0.0)
const ball = Solid.ball(Ball { center: vec3(0.0, 1.0, 0.0), radius: 1.0 })
const crate = Solid.box(Box.standing_on(origin, vec3(2.0, 2.0, 2.0)))
const column = Solid.taper(Taper { base: origin, height: 2.0, bottom_radius: 1.0, top_radius: 1.0 })
const cone = Solid.taper(Taper { base: origin, height: 2.0, bottom_radius: 2.0, top_radius: 0.0 })
const globe = Solid.ball(Ball { center: vec3(0.3, 0.6, -0.2), radius: 1.7 })

const vase = Solid.taper(Taper {
  base: vec3(0.3, -0.4, 0.1),
  height: 3.0,
  bottom_radius: 0.5,
  top_radius: 1.5,
})

test "a ray from the front meets the near side, and one that points away meets nothing" {
  solid = each(ball, crate, column, cone)
  from = vec3(0.0, 1.0, -5.0)
  expect solid.hit(Ray { from, direction: axes[2] })?.distance == 4.0
  expect solid.hit(Ray { from, direction: -axes[2] }) is none
}

test "a ray from above meets the top" {
  ray = Ray { from: vec3(0.0, 5.0, 0.0), direction: -axes[1] }
  expect each(ball, crate, column, cone).hit(ray) == Hit { distance: 3.0, normal: axes[1] }
}

test "a ray that's parallel to one side of a cone meets the other" {
  ray = Ray { from: vec3(-2.0, 3.0, 0.0), direction: vec3(1.0, -1.0, 0.0).normalize_or_zero() }
  hit = cone.hit(ray) else panic("missed")
  expect (ray.at(hit.distance) - vec3(-0.5, 1.5, 0.0)).length() < 1e-9
}

// A plain model, which says what's inside a solid and knows nothing of rays.
fn holds(solid: Solid, point: Point) -> Bool {
  match solid {
    :ball(round) => (point - round.center).length() < round.radius
    :box(box) => point.max(box.low).min(box.high) == point
    :taper(taper) => {
      share = (point.y - taper.base.y) / taper.height
      radius = taper.bottom_radius * (1.0 - share) + taper.top_radius * share
      0.0 < share < 1.0 and (point - taper.base).xz().length() < radius
    }
  }
}

// The odd offsets keep rays from grazing an edge, where the two could round differently.
fn scattered(steps: [i8; 3], offset: Point) -> Point {
  vec3(F64(steps[0]), F64(steps[1]), F64(steps[2])) / 40.0 + offset
}

test "a hit is the first place where a walk along the ray crosses the surface" (
  start: [i8; 3],
  toward: [i8; 3],
) {
  from = scattered(start, vec3(0.0031, 1.0073, -0.0057))
  direction = (scattered(toward, vec3(0.0113, 0.9871, 0.0019)) - from).normalize_or_zero()
  ray = Ray { from, direction }
  for solid in [ball, globe, crate, column, cone, vase] {
    found = solid.hit(ray)
    for step in 0..400 {
      distance = F64(step) / 40.0
      if distance >= (found?.distance else F64.infinity()) { break }
      expect holds(solid, ray.at(distance)) == holds(solid, from)
    }

    hit = found else continue
    point = ray.at(hit.distance)
    expect holds(solid, point - hit.normal * 1e-7) and not holds(solid, point + hit.normal * 1e-7)
    expect holds(:box(solid.bounds()), point - hit.normal * 1e-7)

    // A normal sets how bright the surface is. It's square to the surface if a sidestep that's
    // fifty times the depth doesn't cross it.
    expect hit.normal.length().is_near(1.0, 1e-9)
    across = hit.normal.cross(vec3(0.3, 0.5, 0.7)).normalize_or_zero() * 5e-9
    for aside in [across, hit.normal.cross(across)] {
      expect holds(solid, point + aside - hit.normal * 1e-10)
      expect not holds(solid, point + aside + hit.normal * 1e-10)
    }
  }
}
