fn looking_at(point: Point) -> Seat {
  Seat.new(Ray.between(vec3(0.0, 2.0, -8.0), point) else panic("no gaze"), 90.0)
}

test "right is right and up is up" {
  seat = looking_at(vec3(0.0, 2.0, 0.0))
  place = seat.place_of(vec3(4.0, 4.25, 0.0)) else panic("out of view")
  expect (place - vec2(0.75, 0.25)).length() < 1e-9
}

test "what's behind or far to the side is out of view" {
  expect looking_at(vec3(0.0, 2.0, 0.0)).place_of(each(vec3(0.0, 2.0, -9.0), vec3(9.0, 2.0, 0.0)))
    is none
}

test "a place's ray leads to points at that place" (across: u8, down: u8) {
  seat = looking_at(each(vec3(3.0, 1.0, 2.0), vec3(0.0, 0.0, -8.0)))
  place = vec2(F64(across) + 0.5, F64(down) + 0.5) / 256.0
  expect seat.place_of(seat.ray_through(place).at(5.0)) is some(back)
    and (back - place).length() < 1e-9
}

test "the view ends at each of its four edges" {
  seat = looking_at(vec3(0.0, 2.0, 0.0))
  edge = each(vec3(8.0, 0.0, 0.0), vec3(0.0, 4.5, 0.0)) * each(-1.0, 1.0)
  expect seat.place_of(vec3(0.0, 2.0, 0.0) + edge * 0.99) is not none
  expect seat.place_of(vec3(0.0, 2.0, 0.0) + edge * 1.01) is none
}
