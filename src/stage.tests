import random

const silk = Fabric { name: "silk", reflects: [50; 8] }

fn ann(cut: Cut, z: F64) -> Thing {
  actor("Ann", Figure { feet: vec3(0.0, 0.0, z), height: 2.0, cut, costume: silk, skin: [30; 8] })
}

fn from_the_front(x: F64, y: F64) -> Ray {
  Ray { from: vec3(x, y, -5.0), direction: vec3(0.0, 0.0, 1.0) }
}

test "an actor has a bare head above a costume" {
  figure = ann(each(Cut.all), 0.0)
  expect figure.seen_along(from_the_front(0.0, 2.01)) is none
  expect figure.seen_along(from_the_front(0.0, 1.9)) is some(head)
    and not head.is_costume
    and head.reflects == [30; 8]
  :actor(body) = figure.role else panic("not an actor")
  expect figure.seen_along(from_the_front(0.0, body.chest.y)) is some(chest)
    and chest.is_costume
    and chest.reflects == silk.reflects
}

test "a suit has legs, and a gown has a skirt" {
  expect ann(:suit, 0.0).seen_along(from_the_front(0.0, 0.1)) is none
  expect ann(:gown, 0.0).seen_along(from_the_front(0.0, 0.1)) is not none
}

test "the nearest thing is seen, wherever it is in the list" {
  (near, far, ray) = (ann(:gown, 0.0), ann(:gown, 3.0), from_the_front(0.0, 1.0))
  expect Stage { things: [near, far] }.seen_along(ray)?.thing == 0
  expect Stage { things: [far, near] }.seen_along(ray)?.thing == 1
}

test "a thing blocks only a ray that's long enough to reach it" {
  set = Stage { things: [ann(:gown, 0.0)] }
  expect set.blocks(from_the_front(0.0, 1.0), 5.0)
  expect not set.blocks(from_the_front(0.0, 1.0), 4.0)
}

test "a surface faces whoever sees it, from outside or inside" {
  room = Box { low: vec3(-1.0, 0.0, each(-4.0, -6.0)), high: vec3(1.0, 2.0, 0.0) }
  expect scenery("room", :box(room), silk.reflects).seen_along(from_the_front(0.0, 1.0))?.normal
    == vec3(0.0, 0.0, -1.0)
}

// Both are centered on the origin, and heights are in decimeters.
fn slab(name: Str, is_round: Bool, width: F64, bottom: Int, top: Int) -> Thing {
  (base, height, radius) =
    (vec3(0.0, F64(bottom) / 10.0, 0.0), F64(top - bottom) / 10.0, width / 2.0)
  round = Solid.taper(Taper { base, height, bottom_radius: radius, top_radius: radius })
  square = Solid.box(Box.standing_on(base, vec3(width, height, width)))
  scenery(name, if is_round { round } else { square }, silk.reflects)
}

test "an inlay is seen unless it's sunk, whatever the shapes, their order and the view" (
  seed: u32,
) {
  var rng = random.new(seed)
  (top, rise) = (3 + rng.below(20), rng.below(3) - 1)
  ground = slab("ground", rng.below(2) == 0, 8.0, 0, top)
  inlay = slab("inlay", rng.below(2) == 0, 2.0, rng.below(top - 1), top + rise)
  set = Stage { things: if rng.below(2) == 0 { [ground, inlay] } else { [inlay, ground] } }
  for _ in 0..20 {
    eye = vec3(rng.float(), 3.0 + 5.0 * rng.float(), -20.0 * rng.float())
    ray = Ray.between(eye, vec3(0.0, F64(top) / 10.0, 0.0)) else panic("no ray")
    seen = set.seen_along(ray) else panic("nothing is seen")
    expect set.describe(seen) == if rise < 0 { "ground" } else { "inlay" }
  }
}
