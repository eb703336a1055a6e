import ./show_file

// Crimson and gold reflect the same long waves, and the red lamp has no others.
const cast = """
  fabric crimson 5 5 5 5 10 80 80 80
  fabric gold 5 10 30 60 75 80 80 80
  fabric teal 25 45 50 40 15 5 5 5
  filter red 0 0 0 0 0 90 90 90
  stage size 8 4 4 floor teal backdrop teal
  lamp white at 0 2 -5 aim 0 1 2 beam 90
  lamp red at 0 2 -5 aim 0 1 2 beam 90 filter red
  actor Ann at -1 0 2 wears crimson
  actor Bob at 0 0 2 wears teal
  actor Cy at 1 0 2 wears gold
  """

fn alike_at(levels: [Level], more: Str = "") -> List<(Int, Int)> {
  entered = show_file.parse("{cast}\n{more}")
  looks(measure(entered), levels, entered.alike_below).alike
    .map(pair => (Int(pair.first), Int(pair.second)))
}

test "fabrics that differ in white light become alike in red" {
  expect alike_at([100, 0]).is_empty()
  expect alike_at([0, 100]) == [(0, 2)]
}

test "in a blackout, every costume looks like every other" {
  expect alike_at([0, 0]) == [(0, 1), (0, 2), (1, 2)]
}

test "a show can say how near is alike" {
  expect alike_at([100, 0], "alike 200").size == 3
  expect alike_at([0, 0], "alike 0").is_empty()
}

test "skin isn't part of a costume" {
  pale = measure(show_file.parse(cast))
  dark = measure(show_file.parse(cast.replace("wears gold", "wears gold skin teal")))
  expect pale == dark
}

test "a costume that's hidden from the seat is still compared" {
  behind_the_lamps = "box screen at 0 0 -7 size 20 20 0.1 fabric teal"
  expect measure(show_file.parse("{cast}\n{behind_the_lamps}")) == measure(show_file.parse(cast))
}

test "a shadow can hide a difference" {
  expect alike_at([100, 0], "box flat at -1 0 1 size 2.8 3 0.1 fabric teal") == [(0, 1)]
}
