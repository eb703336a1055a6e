// `on floor` and `on backdrop` mean the middle of the side that shows, from every seat.
import random
import vectors { vec3 }
import server/scenarios
import ../color { Color }
import ../command { expect_refusal, expect_sheet, hall }
import ../helpers { typed }
import ../show { Spot }
import ../show_file { basics, parse, with_basics }
import ../solids { Point, Ray }

test "from a low seat, 'on floor' is in a pool at center stage" with scenarios {
  play = """
    seat at 0 0.4 -10 aim 0 1.5 2 angle 50
    lamp top at 0 4 2 aim 0 0 2 beam 30
    cue Pool want #808080 on floor
    """
  expect_sheet(
    play,
    """
      Cue 1: Pool
        Levels    top 11
        Wanted    #808080 on floor
        Achieved  #7e7e7e
        Miss      ΔE 0.6, reached
      """,
    hall,
  )
}

test "from a side seat, 'on floor' and 'on backdrop' find their middles" with scenarios {
  play = """
    seat at 12 0.4 1 aim 0 1 3 angle 50
    lamp top at 0 4 2 aim 0 0 2 beam 30
    lamp pin at 0 2 0 aim 0 2 4 beam 4
    box runner at 1.3 0 2 size 0.6 0.005 3 fabric white
    cue Pool want #808080 on floor
    cue Moon want #808080 on backdrop
    """
  expect_sheet(
    play,
    """
      Cue 1: Pool
        Levels    top 11, pin 0
        Wanted    #808080 on floor
        Achieved  #7e7e7e
        Miss      ΔE 0.6, reached

      Cue 2: Moon
        Levels    top 0, pin 11
        Wanted    #808080 on backdrop
        Achieved  #7e7e7e
        Miss      ΔE 0.6, reached
      """,
    hall,
  )
}

test "'on floor' is refused if a mat covers the middle" with scenarios {
  play = """
    lamp top at 0 4 2 aim 0 0 2 beam 30
    box mat at 0 0 2 size 0.4 0.005 0.4 fabric white
    cue Pool want #808080 on floor
    """
  expect_refusal(play, 8, hall)
}

fn spot_in(source: Str) -> Spot? {
  entered = parse(source) catch mistake {
    expect mistake.message.starts_with("that spot is hidden by ")
    return none
  }

  entered.cues[0].goals[0].spot
}

fn point_within(edit rng: random.Rng, reach: F64) -> Point {
  vec3(rng.float() - 0.5, rng.float() - 0.5, rng.float() - 0.5) * (2.0 * reach)
}

test "the floor or backdrop is judged at its middle, or refused if the seat can't see that" (
  seed: u32,
) {
  var rng = random.new(seed)
  (height, depth) = (F64(1 + rng.below(8)), F64(1 + rng.below(8)))
  (name, middle, outward) = each(
    ("floor", vec3(0.0, 0.0, depth / 2.0), vec3(0.0, 1.0, 0.0)),
    ("backdrop", vec3(0.0, height / 2.0, depth), vec3(0.0, 0.0, -1.0)),
  )

  for clearance in [-3.0, -0.05, 0.0, 0.01, 0.4, 3.0, 12.0] {
    (aside, base) = (point_within(edit rng, 12.0), middle + point_within(edit rng, 0.8))
    eye = middle + aside + outward * (clearance - aside.dot(outward))
    source = """
      {basics.replace("8 4 4", "8 {height} {depth}")}
      seat at {eye.x} {eye.y} {eye.z} aim 0 1 2
      box crate at {base.x} {base.y} {base.z} size 1 0.5 1 fabric gray
      """
    spot = spot_in("{source}\ncue a want red on {name}")

    toward_eye = Ray.between(middle, eye) else panic("the seat is off the middle")
    is_hidden = parse(source).set.things.any(thing => {
      thing.name != name
        and thing.bounds.hit(toward_eye) is some(hit)
        and hit.distance < (eye - middle).length()
    })

    expect (spot is none) == (clearance <= 0.0 or is_hidden)
    if spot is some(found) {
      expect (found.patch.point - middle).length() < solids.tolerance
      expect found.patch.normal == outward and found.label == name
    }
  }
}

// Rounding could put such a middle in the shadow from one seat and out of it from the next.
test "a middle has the same light from every seat, even at a shadow's edge or a box's foot" {
  (name, crate) = each(
    ("floor", "0.5 1 2 size 1 0.1 1"),
    ("floor", "0 1 2.5 size 1 0.1 1"),
    ("floor", "0 0 2.3 size 1 1 0.6"),
    ("floor", "0 0 1.7 size 1 1 0.6"),
    ("floor", "0.3 0 2 size 0.6 1 1"),
    ("floor", "-0.3 0 2 size 0.6 1 1"),
    ("backdrop", "0.5 2.5 3 size 1 1 0.1"),
  )

  var lights = List<List<Color>>()
  for at in 0..27 {
    eye = vec3(F64(at % 3 * 5 - 5), [0.01, 0.4, 3.0][at / 3 % 3], [-9.0, 1.0, 3.5][at / 9])
    entered = with_basics("""
      seat at {typed(eye)} aim 0 1 2
      lamp top at 0 4 2 aim 0 0 2 beam 180
      box crate at {crate} fabric gray
      cue a want red on {name}
      """) catch _ {
      continue
    }

    lights.push(entered.steps_at(entered.cues[0].goals[0].spot.patch))
  }

  expect lights.size >= 9 and lights.all(light => light == lights[0])
}

// From here, a ray that passes just under the middle meets the edge of the slab.
test "a middle has the same light from a far seat that's barely clear of its surface" {
  (name, eye) = each(("floor", "0 0.000002 -1000"), ("backdrop", "1000 2 3.9999985"))
  lights = ["", "seat at {eye} aim 0 1 2"].map(seat => {
    entered = parse("{basics.replace("8 4 4", "2 4 4")}\n{seat}\ncue a want red on {name}")
    entered.steps_at(entered.cues[0].goals[0].spot.patch)
  })

  expect lights[0] == lights[1]
}

test "a floor's middle that's at the foot of a box is on the open side" {
  (x, z) = each((0.0, 1.0), (0.0, -1.0), (1.0, 0.0), (-1.0, 0.0))
  half = F64(each(1..=9)) / 10.0
  eye = typed(vec3(-x, 2.0, 2.0 - z))
  entered = with_basics("""
    seat at {eye} aim 0 0 2
    lamp eye at {eye} aim 0 0 2 beam 90
    box crate at {typed(vec3(x * half, 0.0, 2.0 + z * half))} size {2.0 * half} 1 {2.0 * half}
      fabric gray
    cue a want red on floor
    """)
  expect entered.steps_at(entered.cues[0].goals[0].spot.patch)[1].y > 0.0
}
