import random
import ./color { Color }
import ./helpers { mistake_of }

const unlit = """
  stage size 8 4 4 floor gray backdrop gray
  fabric gray 50 50 50 50 50 50 50 50
  filter half 50 50 50 50 50 50 50 50
  """

// Tests add their own entries to this, from line 5.
const basics = "lamp key at 0 4 -4 aim 0 1 2 beam 60\n{unlit}"

pub fn with_basics(more: Str) -> Show { parse("{basics}\n{more}") }

pub fn mistake_in(more: Str) -> Text { mistake_of(() => with_basics(more)) }

pub fn cue_with(more: Str) -> Cue {
  with_basics("cue a {more}\nactor Ann at 1 0 1 wears gray").cues[0]
}

fn second_lamp(more: Str) -> Lamp {
  with_basics("lamp fill at 0 4 0 aim 0 0 0 beam 9 {more}").lamps[1]
}

test "scenery stands on its point" {
  kind = each("box a size 2 2 2", "ball a size 2", "column a size 2 2", "cone a size 2 2")
  things = with_basics("{kind} at 1 0.5 2 fabric gray").set.things
  expect things.map(thing => thing.name) == ["floor", "backdrop", "a"]
  expect things[2].bounds == Box { low: vec3(0.0, 0.5, 1.0), high: vec3(2.0, 2.5, 3.0) }
}

test "an actor has a height and a costume" {
  ann = with_basics("actor Ann at 0 0 2 wears gray cut gown height 1.5 skin gray").set.things[2]
  expect ann.bounds.high.y.is_near(1.5, 1e-9)
  expect ann.role is :actor(actor) and actor.costume == "gray"
}

test "the whole backdrop is in view, unless a seat says otherwise" {
  corner = each(vec3(-4.0, 0.0, 4.0), vec3(4.0, 4.0, 4.0))
  expect with_basics("").view.place_of(corner) is not none
  expect with_basics("seat at 0 2 -4 aim 0 2 4 angle 10").view.place_of(corner) is none
}

test "the whole backdrop is in view, whatever the stage's shape" {
  lengths = [0.001, 2.0, 5.0, 8.0, 1000.0]
  (width, height, depth) = (each(lengths), each(lengths), each(lengths))
  view = parse(basics.replace("8 4 4", "{width} {height} {depth}")).view
  for corner in [vec3(-width / 2.0, 0.0, depth), vec3(width / 2.0, height, depth)] {
    expect view.place_of(corner) is not none
  }
}

test "a lamp's range, level and lock are read" {
  expect second_lamp("\nfull 255").dimmer
    == Dimmer { range: Span { low: 0, high: 255 }, level: 0, is_locked: false }
  range = Span { low: 10, high: 80 }
  expect second_lamp("range 10 80").dimmer == Dimmer { range, level: 10, is_locked: false }
  expect second_lamp("range 10 80 level 30").dimmer == Dimmer { range, level: 30, is_locked: false }
  expect second_lamp("lock 80 range 10 80").dimmer == Dimmer { range, level: 80, is_locked: true }
}

test "a lamp's light passes from its bulb through each filter" {
  lamp = second_lamp("bulb warm filter half filter half\nbulb warm 20 20 40 40 80 80 100 100")
  expect lamp.beam.light == spectrum.pass(spectrum.white, [5, 5, 10, 10, 20, 20, 25, 25])
}

test "mistakes are refused with their line" {
  lamp = "lamp b at 0 4 0 aim 0 0 0 beam 9\n "
  expect mistake_in("filter glow 1 2 3 4 5 6 7 101")
    == "5: filter needs a whole number from 0 to 100, not 101"
  expect mistake_in("filter short 1 2 3").starts_with("5: 540nm is missing")
  expect mistake_in("fabric gray 1 2 3 4 5 6 7 8") == "5: the name 'gray' is already taken"
  expect mistake_in("ball floor at 0 0 0 size 1 fabric gray")
    == "5: the name 'floor' is already taken"
  expect mistake_in("lamp key") == "5: the name 'key' is already taken"
  expect mistake_in("actor Ann at 0 0 1 wears half") == "5: there's no fabric named 'half'"
  expect mistake_in("actor Ann at 0 0 1 wears gray cut toga") == "5: a cut is gown or suit"
  expect mistake_in("lamp b at 1 1 1 aim 1 1 1") == "5: 'at' and 'aim' are the same point"
  expect mistake_in("{lamp}range 0 101") == "6: range needs a whole number from 0 to 100, not 101"
  expect mistake_in("{lamp}range 60 40") == "6: range needs a whole number from 60 to 100, not 40"
  expect mistake_in("{lamp}range 0 50 lock 51")
    == "6: lock needs a whole number from 0 to 50, not 51"
  expect mistake_in("{lamp}level 5 lock 5") == "6: 'lock' already gives this lamp its level"
  expect mistake_in("full 100\nfull 255") == "6: 'full' is given twice"
  expect mistake_in("beam 40").starts_with("5: 'beam' doesn't start an entry")
  expect parse("") fails Mistake { message: "the show needs a stage", .. }
  expect parse(unlit) fails Mistake { message: "the show needs a lamp", .. }
}

test "a wrong number in a spectrum that's continued is reported on its own line" {
  expect mistake_in("filter a 1 2 3 4\n  5 6 7 {each("800", "8O")}").starts_with("6: ")
}

test "a cue's spot is on a costume, a face, scenery or whatever is seen toward a point" {
  (place, label) = each(
    ("on Ann", "Ann's costume"),
    ("face Ann", "Ann's face"),
    ("on backdrop", "backdrop"),
    ("spot -2 0 2", "floor"),
    ("spot 1 1 1.5", "Ann's costume"),
  )
  goal = cue_with("want gold {place}").goals[0]
  expect goal.spot.label == label and goal.wanted == colors.rgb(255, 215, 0)
}

test "a cue may only lock lamps" {
  expect cue_with("lock key 40")
    == Cue { name: "a", locks: [Lock { lamp: 0, level: 40, line: 5 }], goals: [] }
}

test "mistakes in a cue are refused" {
  expect mistake_in("cue a lock fill 3") == "5: there's no lamp named 'fill'"
  expect mistake_in("cue a lock key 2.5") == "5: lock needs a whole number from 0 to 100, not 2.5"
  expect mistake_in("cue a within 3\n within 3") == "6: 'within' is given twice"
  expect mistake_in("cue a on floor") == "5: this cue needs 'want'"
  expect mistake_in("cue a want red {each("", "on floor spot 0 0 1")}")
    == "5: 'want' needs just one of 'on', 'face' and 'spot'"
  expect mistake_in("cue a want #ff on floor").starts_with("5: write a color as")
  expect mistake_in("cue a want #f008 on floor") == "5: a wanted color can't be transparent"
  expect mistake_in("cue a want red on Bob") == "5: there's no actor or scenery named 'Bob'"
  expect mistake_in("cue a want red face floor") == "5: 'floor' isn't an actor"
  expect mistake_in("cue a want red spot 0 50 0") == "5: the seat sees nothing at that spot"
  expect mistake_in("cue a want red on backdrop\nbox flat at 0 0 1 size 2 3 0.1 fabric gray")
    .starts_with("5: that spot is hidden by flat")
}

test "a chest that's behind the actor's own head is refused, and so is a face behind her costume" {
  ann = "actor Ann at 0 0 2 wears gray"
  expect mistake_in("cue a want red on Ann\n{ann}\nseat at 0 9 0 aim 0 0 2")
    .starts_with("5: that spot is hidden by Ann's face")
  expect mistake_in("cue a want red face Ann\n{ann}\nseat at 0 0.1 1.7 aim 0 1 2")
    .starts_with("5: that spot is hidden by Ann's costume")
}

test "from the wings, a sleeve stands for the chest" {
  cue = cue_with("want red on Ann\nseat at 9 1 1 aim 1 1 1")
  expect cue.goals[0].spot.label == "Ann's costume"
}

test "a stage has its own width, height, depth and fabrics" {
  source = basics.replace("8 4 4 floor gray", "6 9 3 floor oak")
  entered = parse("{source}\nfabric oak 1 2 3 4 5 6 7 8\ncue a want red on floor")
  (floor, backdrop) = (entered.set.things[0].bounds, entered.set.things[1].bounds)
  expect floor == Box { low: vec3(-3.0, -0.1, 0.0), high: vec3(3.0, 0.0, 3.0) }
  expect backdrop == Box { low: vec3(-3.0, 0.0, 3.0), high: vec3(3.0, 9.0, 3.1) }
  expect entered.view.place_of(each(floor.low, backdrop.high)) is not none
  expect entered.cues[0].goals[0].spot.patch.reflects == [1, 2, 3, 4, 5, 6, 7, 8]
}

test "a column keeps its width, and a cone comes to a point" {
  (kind, front) = each(("column", 1.0), ("cone", 1.75))
  thing = with_basics("{kind} a at 0 0 2 size 2 4 fabric gray").set.things[2]
  ray = Ray { from: vec3(0.0, 3.0, 0.0), direction: vec3(0.0, 0.0, 1.0) }
  expect thing.seen_along(ray)?.distance == front
}

test "a lamp's beam, softness and power are read" {
  axis = Ray { from: vec3(0.0, 4.0, 0.0), direction: vec3(0.0, -1.0, 0.0) }
  expect second_lamp("soft 45 power 250").beam
    == Beam.new(Optics { axis, angle: 9.0, softness: 0.45, power: 2.5 }, spectrum.flat, [])
}

test "what's left out has the value that README.md gives" {
  (entry, usual) = each(
    ("", "alike 10\nfull 100"),
    ("lamp b at 0 4 0 aim 0 0 0 beam 9 ", "soft 30 power 100 range 0 100 level 0"),
    ("actor Ann at 0 0 2 wears gray ", "cut suit height 1.7"),
    ("seat at 0 2 -9 aim 0 2 0 ", "angle 34"),
  )
  expect with_basics(entry) == with_basics(entry + usual)
}

test "a number at its limit is accepted, and one beyond it is refused" {
  (entry, limit, beyond) = each(
    ("full", "65535", "65536"),
    ("full", "1", "0"),
    ("ball a fabric gray size 1 at 0 0", "1000", "1000.1"),
    ("ball a fabric gray size 1 at 0 0", "-1000", "-1000.1"),
    ("ball a fabric gray at 0 0 0 size", "1000", "1000.1"),
    ("ball a fabric gray at 0 0 0 size", "0.001", "0.0009"),
    ("filter a 0 0 0 0 0 0 0", "0", "-1"),
    ("lamp b at 0 4 0 aim 0 0 0 beam", "360", "361"),
    ("lamp b at 0 4 0 aim 0 0 0 beam 9 soft", "100", "101"),
    ("seat at 0 2 -9 aim 0 2 0 angle", "179", "180"),
    ("cue a lock key", "100", "101"),
    ("cue a want red on floor weight", "1", "0"),
    ("cue a want red on floor weight", "100", "101"),
    ("cue a want red on floor weight", "2", "2.5"),
    ("cue a within", "100", "101"),
    ("cue a within", "0", "-1"),
    ("cue a within", "2", "2.5"),
    ("cue a scale", "200", "201"),
    ("cue a scale", "0", "-1"),
    ("cue a scale", "12", "12.5"),
  )
  expect mistake_in("{entry} {limit}") == "none"
  refusal = mistake_in("{entry} {beyond}")
  expect refusal.starts_with("5: ") and refusal.ends_with(", not {beyond}")
}

fn typed(point: Point) -> Text {
  "{point.x.to_fixed(2)} {point.y.to_fixed(2)} {point.z.to_fixed(2)}"
}

// The lamp is at the seat, so it lights all that's seen. Two more boxes touch the one in question.
test "a spot at any corner or edge of a box is on a face that's open and lit" (seed: u32) {
  var rng = random.new(seed)
  eye = vec3(F64(rng.below(5) - 2), F64(1 + rng.below(4)), -6.0)
  base = vec3(F64(rng.below(9) - 4) / 2.0, 0.0, 2.0)
  size = vec3(F64(1 + rng.below(20)), F64(1 + rng.below(20)), F64(1 + rng.below(20))) / 10.0
  offsets = [vec3(0.0, 0.0, 0.0), vec3(size.x, 0.0, 0.0), vec3(0.0, size.y, 0.0)]
  var source = "seat at {typed(eye)} aim 0 1 2\nlamp eye at {typed(eye)} aim 0 1 2 beam 170\n"
  for at, offset in offsets {
    source += "box b{at} at {typed(base + offset)} size {typed(size)} fabric gray\n"
  }

  points = List.filled_by(27, at => {
    (across, up, back) = (F64(at % 3 - 1), F64(at / 3 % 3), F64(at / 9 - 1))
    base + vec3(across * size.x, up * size.y, back * size.z) / 2.0
  })

  for point in points { source += "cue a want red spot {typed(point)}\n" }
  entered = with_basics(source)
  for at, cue in entered.cues {
    patch = cue.goals[0].spot.patch
    expect patch.distance < (points[at] - eye).length() + 0.001
    expect entered.steps_at(patch)[1].y > 0.0

    outside = patch.point + patch.normal * 0.001
    for thing in entered.set.things {
      expect outside.max(thing.bounds.low).min(thing.bounds.high) != outside
    }
  }
}

test "a spot on an edge is on the face that's turned upward" {
  goal = cue_with("want red spot {each(-3..=3)} 0 {each(0, 4)}\nseat at -9 3 -9 aim 0 0 0").goals[0]
  expect goal.spot.label == "floor" and goal.spot.patch.normal.y == 1.0
}

test "a spot at the seat itself is refused" {
  expect mistake_in("cue a want red spot 0 1 1\nseat at 0 1 1 aim 0 1 4")
    == "5: the seat sees nothing at that spot"
}

test "a revolve that's flush with its platform is seen all over, from any seat" {
  x = F64(each(-7..=7)) / 9.0
  entered = with_basics("""
    box platform at 0 0 2 size 5 0.8 3.5 fabric gray
    column revolve at 0 0.7 2 size 3 0.1 fabric gray
    cue a want red spot {x} 0.8 {2.0 + x}
    {each("", "seat at 0.3 5 -2 aim 0 0.5 2")}
    """)
  expect entered.cues[0].goals[0].spot.label == "revolve"
}

test "a spot at a cone's tip is lit, and is on the cone only if that's blunt" (seed: u32) {
  var rng = random.new(seed)
  (width, label) = each((0.5, "backdrop"), (3.0, "tree"))
  (eye, x) = ("{rng.below(3) - 1} {F64(5 + rng.below(20)) / 10.0} -12", rng.below(5) - 2)
  entered = with_basics("""
    seat at {eye} aim 0 1 2
    cone tree at {x} 0 2 size {width} 1 fabric gray
    cue a want red spot {x} 1 2
    """)
  spot = entered.cues[0].goals[0].spot
  expect entered.steps_at(spot.patch)[0].y > 0.0 and spot.label == label
}

fn spot_in(source: Str) -> Spot? {
  entered = parse(source) catch mistake {
    expect mistake.message.starts_with("that spot is hidden by ")
    return none
  }

  entered.cues[0].goals[0].spot
}

fn point_within(edit rng: random.Rng, reach: F64) -> Point {
  vec3(rng.float() - 0.5, rng.float() - 0.5, rng.float() - 0.5) * (2.0 * reach)
}

test "the floor or backdrop is judged at its middle, or refused if the seat can't see that" (
  seed: u32,
) {
  var rng = random.new(seed)
  (height, depth) = (F64(1 + rng.below(8)), F64(1 + rng.below(8)))
  (name, middle, outward) = each(
    ("floor", vec3(0.0, 0.0, depth / 2.0), vec3(0.0, 1.0, 0.0)),
    ("backdrop", vec3(0.0, height / 2.0, depth), vec3(0.0, 0.0, -1.0)),
  )

  for clearance in [-3.0, -0.05, 0.0, 0.01, 0.4, 3.0, 12.0] {
    (aside, base) = (point_within(edit rng, 12.0), middle + point_within(edit rng, 0.8))
    eye = middle + aside + outward * (clearance - aside.dot(outward))
    source = """
      {basics.replace("8 4 4", "8 {height} {depth}")}
      seat at {eye.x} {eye.y} {eye.z} aim 0 1 2
      box crate at {base.x} {base.y} {base.z} size 1 0.5 1 fabric gray
      """
    spot = spot_in("{source}\ncue a want red on {name}")

    toward_eye = Ray.between(middle, eye) else panic("the seat is off the middle")
    is_hidden = parse(source).set.things.any(thing => {
      thing.name != name
        and thing.bounds.hit(toward_eye) is some(hit)
        and hit.distance < (eye - middle).length()
    })

    expect (spot is none) == (clearance <= 0.0 or is_hidden)
    if spot is some(found) {
      expect (found.patch.point - middle).length() < solids.tolerance
      expect found.patch.normal == outward and found.label == name
    }
  }
}

// Rounding could put such a middle in the shadow from one seat and out of it from the next.
test "a middle has the same light from every seat, even at a shadow's edge or a box's foot" {
  (name, crate) = each(
    ("floor", "0.5 1 2 size 1 0.1 1"),
    ("floor", "0 1 2.5 size 1 0.1 1"),
    ("floor", "0 0 2.3 size 1 1 0.6"),
    ("floor", "0 0 1.7 size 1 1 0.6"),
    ("floor", "0.3 0 2 size 0.6 1 1"),
    ("floor", "-0.3 0 2 size 0.6 1 1"),
    ("backdrop", "0.5 2.5 3 size 1 1 0.1"),
  )

  var lights = List<List<Color>>()
  for at in 0..27 {
    eye = vec3(F64(at % 3 * 5 - 5), [0.01, 0.4, 3.0][at / 3 % 3], [-9.0, 1.0, 3.5][at / 9])
    entered = with_basics("""
      seat at {typed(eye)} aim 0 1 2
      lamp top at 0 4 2 aim 0 0 2 beam 180
      box crate at {crate} fabric gray
      cue a want red on {name}
      """) catch _ {
      continue
    }

    lights.push(entered.steps_at(entered.cues[0].goals[0].spot.patch))
  }

  expect lights.size >= 9 and lights.all(light => light == lights[0])
}

test "a floor's middle that's at the foot of a box is on the open side" {
  (x, z) = each((0.0, 1.0), (0.0, -1.0), (1.0, 0.0), (-1.0, 0.0))
  half = F64(each(1..=9)) / 10.0
  eye = typed(vec3(-x, 2.0, 2.0 - z))
  entered = with_basics("""
    seat at {eye} aim 0 0 2
    lamp eye at {eye} aim 0 0 2 beam 90
    box crate at {typed(vec3(x * half, 0.0, 2.0 + z * half))} size {2.0 * half} 1 {2.0 * half}
      fabric gray
    cue a want red on floor
    """)
  expect entered.steps_at(entered.cues[0].goals[0].spot.patch)[1].y > 0.0
}
