import vectors { vec3 }

const empty = Stage { things: [] }
const red: Spectrum = [0, 0, 0, 0, 0, 90, 90, 90]
const green: Spectrum = [0, 0, 60, 80, 20, 0, 0, 0]

fn overhead(height: F64, filters: [Spectrum] = [], softness: F64 = 0.0) -> Beam {
  axis = Ray { from: vec3(0.0, height, 0.0), direction: vec3(0.0, -1.0, 0.0) }
  Beam.new(Optics { axis, angle: 90.0, softness, power: 1.0 }, spectrum.flat, filters)
}

fn floor_at(x: F64, reflects: Spectrum = spectrum.flat) -> Patch {
  (point, normal) = (vec3(x, 0.0, 0.0), vec3(0.0, 1.0, 0.0))
  Patch { point, normal, distance: 1.0, reflects, is_costume: false }
}

test "light falls off with the square of the distance, and with its slant" {
  expect overhead(6.0).color_of(floor_at(0.0), empty).y.is_near(1.0, 1e-9)
  expect overhead(12.0).color_of(floor_at(0.0), empty).y.is_near(0.25, 1e-9)
  expect overhead(4.0).color_of(floor_at(3.0), empty).y.is_near(0.8 * 36.0 / 25.0, 1e-9)
}

test "a beam ends at half its angle, and a soft one fades before that" {
  hard = overhead(6.0).color_of(floor_at(5.0), empty).y
  expect 0.0 < overhead(6.0, softness: 0.5).color_of(floor_at(5.0), empty).y < hard
  expect overhead(6.0).color_of(floor_at(5.99), empty).y > 0.0
  expect overhead(6.0).color_of(floor_at(6.01), empty) == color.black
}

test "a thing casts a shadow only from between the lamp and the surface" {
  (height, is_lit) = each((3.0, false), (8.0, true))
  moon = solids.Solid.ball(solids.Ball { center: vec3(0.0, height, 0.0), radius: 0.5 })
  set = Stage { things: [stage.scenery("moon", moon, spectrum.flat)] }
  expect (overhead(6.0).color_of(floor_at(0.0), set) != color.black) == is_lit
  expect overhead(6.0).color_of(floor_at(2.0), set) != color.black
}

test "green cloth is black under red light" {
  expect overhead(6.0, [red]).color_of(floor_at(0.0, green), empty) == color.black
}

test "a lamp that touches a surface gives a finite color" {
  expect overhead(each(0.0, 1e-200, 1e-9)).color_of(floor_at(0.0), empty).y <= 3600.1
}

test "another filter never brightens a surface" (
  filters: List<Spectrum>,
  another: Spectrum,
  cloth: Spectrum,
) {
  before = overhead(6.0, filters).color_of(floor_at(1.0, cloth), empty)
  after = overhead(6.0, filters + [another]).color_of(floor_at(1.0, cloth), empty)
  expect after.x <= before.x and after.y <= before.y and after.z <= before.z
}

test "a soft beam fades smoothly, over just its share of the angle" {
  (soft, hard) = (overhead(6.0, softness: 0.4), overhead(6.0))
  shares = List.filled_by(450, tenths => {
    patch = floor_at(6.0 * (F64(tenths) / 10.0).to_radians().tan())
    soft.color_of(patch, empty).y / hard.color_of(patch, empty).y
  })

  expect shares[..270].all(share => share == 1.0) and shares[449] < 0.001
  for at in 271..450 { expect 0.0 < shares[at - 1] - shares[at] < 0.01 }
}

test "grazing light counts, and light from behind doesn't" {
  axis = Ray { from: vec3(0.0, each(0.06, -0.06), 0.0), direction: vec3(1.0, 0.0, 0.0) }
  footlight = Beam.new(Optics { axis, angle: 90.0, softness: 0.0, power: 1.0 }, spectrum.flat, [])
  expect footlight.color_of(floor_at(6.0), empty).y.is_near(max(axis.from.y, 0.0) / 6.0, 1e-5)
}

test "a lamp isn't shaded by the ceiling that it's mounted on" {
  slab = solids.Box { low: vec3(-9.0, 6.0, -9.0), high: vec3(9.0, 7.0, 9.0) }
  set = Stage { things: [stage.scenery("ceiling", :box(slab), spectrum.flat)] }
  expect overhead(6.0).color_of(floor_at(1.0), set) == overhead(6.0).color_of(floor_at(1.0), empty)
}

test "a beam may be strong on a box that it just touches, but not on one that it passes" {
  axis = Ray { from: vec3(0.0, 0.0, 0.0), direction: vec3(0.0, 0.0, 1.0) }
  pin = Beam.new(Optics { axis, angle: 1.0, softness: 0.0, power: 1.0 }, spectrum.flat, [])
  (aside, due) = each((0.0, 1.0), (0.5, 1.0), (1.0, 0.0))
  box = Box.standing_on(vec3(aside, 0.0, 6.0), vec3(1.0, 1.0, 1.0))
  expect pin.strongest_on(box).y.is_near(due, 0.02)
}
