import random
import ./helpers { read_and_plan }
import ./render
import ./syntax { Mistake }

// Tests add their own entries to this, from line 10.
const rig = """
  fabric white 90 90 90 90 90 90 90 90
  filter red 0 0 0 0 10 90 90 90
  filter green 0 0 40 90 30 0 0 0
  filter blue 90 90 10 0 0 0 0 0
  stage size 8 4 4 floor white backdrop white
  lamp red at -2 2 -2 aim 0 2 4 beam 60 filter red power 150
  lamp green at 0 2 -2 aim 0 2 4 beam 60 filter green power 150
  lamp blue at 2 2 -2 aim 0 2 4 beam 60 filter blue power 150 range 5 80
  lamp exit at 4 3 0 aim 4 0 0 beam 20 level 33
  """

fn planned(more: Str) -> Plan { read_and_plan("{rig}\n{more}").1 }

fn outcome_of(more: Str) -> Outcome { planned(more).outcomes()[0] }

test "a cue that wants no color has its locks, and the other lamps rest" {
  expect planned("cue a lock green 70").levels() == [0, 70, 5, 33]
}

test "a color in reach is reached" {
  outcome = outcome_of("cue a want {each("tan", "gray", "steelblue")} on backdrop")
  expect outcome.miss < 1.0 and outcome.verdict() == :reached
}

test "a lamp that doesn't light the spot rests" {
  // Blue can't go below 5, and a dim gray is nearer to black than a dim blue is.
  expect planned("cue a want black on backdrop").levels() == [2, 3, 5, 33]
}

test "a lamp is moved however little it adds" {
  ember = "lamp ember at 0 2 -2 aim 0 2 4 beam 60 power 0.001 level 50"
  cue = "cue a on backdrop lock red 0 lock green 0 lock blue 5"
  expect planned("{ember}\n{cue} want white").levels()[4] == 100
  expect planned("{ember}\n{cue} want blue").levels()[4] == 0
}

test "locks hold, even when they put the color out of reach" {
  more = "cue a want black on backdrop lock red 60\nlamp work at 0 3 0 aim 0 2 4 beam 90 lock 12"
  expect planned(more).levels()[0] == 60 and planned(more).levels()[4] == 12
  expect planned(more).settings.map(each => each.is_locked) == [true, false, false, false, true]
  expect outcome_of(more).verdict() == :out_of_reach
}

test "'within' keeps each unlocked lamp near its rest, and the verdict counts only those levels" {
  narrow = rig.replace("150\n", "150 range 0 10\n").replace("range 5 80", "range 5 15")
  (_, due) = read_and_plan("{narrow}\ncue a want gray on backdrop")
  expect planned("cue a within 10 want gray on backdrop") == due
  expect planned("cue a within 0 want gray on backdrop lock red 90").levels() == [90, 0, 5, 33]
  expect outcome_of("cue a within 10 want gray on backdrop").verdict() == :out_of_reach
}

test "a scale moves the lamps that rest, within their ranges, and no lamp that's locked" {
  more = "lock green 70\nlamp work at 0 3 0 aim 0 2 4 beam 90 lock 12"
  expect planned("cue a scale 0 {more}").levels() == [0, 70, 5, 0, 12]
  expect planned("cue a scale 200 {more}").levels() == [0, 70, 10, 66, 12]
}

test "'within' counts from the end of the range, if that stopped the scale" {
  wash = "lamp wash at 0 2 -2 aim 0 2 4 beam 60 range 20 70 level 50"
  expect planned("{wash}\ncue a scale 10 within 10 want white on backdrop").levels()[4] == 30
  expect planned("{wash}\ncue a scale 200 within 10 want black on backdrop").levels()[4] == 60
}

test "a spot that no lamp lights is black, and misses white by 100" {
  outcome = outcome_of("cue a want white spot -3.9 0 0.1")
  expect outcome.achieved == color.black and outcome.miss.is_near(100.0, 1e-3)
}

test "a color is out of reach only if the search made sure" {
  outcome = outcome_of("cue a want white spot -3.9 0 0.1")
  expect Outcome { ..outcome, least_miss: 1.0 }.verdict() == :not_reached
}

test "an impossible lock is refused" {
  expect planned("cue a lock blue 81") fails Mistake {
    line: 10,
    message: "lamp 'blue' only goes from 5 to 80",
  }

  expect planned("cue a lock red 1\n lock red 2") fails Mistake {
    line: 11,
    message: "lamp 'red' is already locked at 1",
  }
}

test "the picture shows the achieved color at the spot" {
  (entered, made) =
    read_and_plan("{rig}\nfull 255\ncue a want {each("tan", "cyan", "navy")} spot 0.5 2.5 4")
  outcome = made.outcomes()[0]
  layers = entered.lamps.map(lamp => render.layer(entered.set, entered.view, lamp.beam, 64))
  picture = render.blend(layers, made.shares(entered.full), 64)
  place = entered.view.place_of(outcome.goal.spot.patch.point) else panic("out of view")
  pixel = picture.pixels[(place.y * 36.0).to_int_clamped() * 64 + (place.x * 64.0).to_int_clamped()]
  expect color.difference(color.of_screen(pixel), color.of_screen(outcome.achieved.on_screen()))
    < 1.0
}

fn on_bare_stage(size: Str, more: Str) -> Plan {
  read_and_plan("""
    fabric white 80 80 80 80 80 80 80 80
    stage size {size} floor white backdrop white
    {more}
    """).1
}

test "a footlight rests when the spot is on the floor that it stands on" {
  made = on_bare_stage(
    "8 5 6",
    """
      lamp foot at 0 0 0 aim 0 2 4 beam 120 level 20
      lamp key at 0 3 -3 aim 0 1 2 beam 120
      cue a want gray on floor
      """,
  )
  expect made.levels() == [20, 75]
}

test "a bare bulb lights the spot that's straight behind it" {
  made = on_bare_stage(
    "8 3 6",
    """
      lamp bulb at 0 3 2 aim 0 4 2 beam 360 soft 0
      cue a want gray spot 0 0 2
      """,
  )
  expect made.levels() == [7] and made.outcomes()[0].verdict() == :reached
}

// People type round numbers, which put a spot right on a beam's edge or level with its lamp. In
// whole decimeters, it can be said exactly whether any light arrives.
test "a lamp is moved just when its light reaches the spot" (seed: u32) {
  var rng = random.new(seed)
  size = "{6 + rng.below(7)} {3 + rng.below(4)} {4 + rng.below(5)}"
  (x, z) = (rng.below(21) - 10, F64(1 + rng.below(38)) / 10.0)
  (height, aside) = (5 * rng.below(4), 5 * (rng.below(7) - 3))
  for (aim_x, aim_y, beam, is_in_beam) in [
    (0, -1, "90", aside.abs() < height),
    (1, 0, "180", aside > 0),
    (0, 1, "270", aside.abs() > height),
    (0, 1, "360", aside != 0),
    (0, 1, "360 soft 0", true),
  ] {
    made = on_bare_stage(size, """
      lamp a at {F64(x) / 10.0} {F64(height) / 10.0} {z} beam {beam} level 20
        aim {F64(x + aim_x) / 10.0} {F64(height + aim_y) / 10.0} {z}
      cue a want black spot {F64(x + aside) / 10.0} 0 {z}
      """)
    expect made.levels() == [if height > 0 and is_in_beam { 0 } else { 20 }]
  }
}

test "a spot where two lit surfaces meet is lit" {
  flats = """
    box a at 1.65 0 2 size 0.7 2 0.1 fabric white
    box b at 2.35 0 2 size 0.7 2 0.1 fabric white
    """
  (size, spot) = each(("6 4 4", "0.5 0 4"), ("6 5 4.5", "2 1 1.95"), ("6 4 4", "0 4 4"))
  made = on_bare_stage(size, """
    lamp key at 0 3 -3 aim 0 1 2 beam 120 power 200
    cue a want gray spot {spot}
    {flats}
    """)
  expect made.outcomes()[0].verdict() == :reached
}
