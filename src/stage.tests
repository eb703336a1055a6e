const silk = Fabric { name: "silk", reflects: [50; 8] }

fn ann(cut: Cut, z: F64) -> Thing {
  actor("Ann", Figure { feet: vec3(0.0, 0.0, z), height: 2.0, cut, costume: silk, skin: [30; 8] })
}

fn from_the_front(x: F64, y: F64) -> Ray {
  Ray { from: vec3(x, y, -5.0), direction: vec3(0.0, 0.0, 1.0) }
}

test "an actor has a bare head above a costume" {
  figure = ann(each(Cut.all), 0.0)
  expect figure.seen_along(from_the_front(0.0, 2.01)) is none
  expect figure.seen_along(from_the_front(0.0, 1.9)) is some(head)
    and not head.is_costume
    and head.reflects == [30; 8]
  expect figure.seen_along(from_the_front(0.0, figure.middle.y)) is some(chest)
    and chest.is_costume
    and chest.reflects == silk.reflects
}

test "a suit has legs, and a gown has a skirt" {
  expect ann(:suit, 0.0).seen_along(from_the_front(0.0, 0.1)) is none
  expect ann(:gown, 0.0).seen_along(from_the_front(0.0, 0.1)) is not none
}

test "the nearest thing is seen, wherever it is in the list" {
  (near, far, ray) = (ann(:gown, 0.0), ann(:gown, 3.0), from_the_front(0.0, 1.0))
  expect Stage { things: [near, far] }.seen_along(ray)?.thing == 0
  expect Stage { things: [far, near] }.seen_along(ray)?.thing == 1
}

test "a thing blocks only a ray that's long enough to reach it" {
  set = Stage { things: [ann(:gown, 0.0)] }
  expect set.blocks(from_the_front(0.0, 1.0), 5.0)
  expect not set.blocks(from_the_front(0.0, 1.0), 4.0)
}

test "a surface faces whoever sees it, from outside or inside" {
  room = Box { low: vec3(-1.0, 0.0, each(-4.0, -6.0)), high: vec3(1.0, 2.0, 0.0) }
  expect scenery("room", :box(room), silk.reflects).seen_along(from_the_front(0.0, 1.0))?.normal
    == vec3(0.0, 0.0, -1.0)
}
