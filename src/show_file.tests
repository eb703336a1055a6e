import ./helpers { mistake_of }

const unlit = """
  stage size 8 4 4 floor gray backdrop gray
  fabric gray 50 50 50 50 50 50 50 50
  filter half 50 50 50 50 50 50 50 50
  """

// Tests add their own entries to this, from line 5.
pub const basics = "lamp key at 0 4 -4 aim 0 1 2 beam 60\n{unlit}"

pub fn with_basics(more: Str) -> Show { parse("{basics}\n{more}") }

pub fn mistake_in(more: Str) -> Text { mistake_of(() => with_basics(more)) }

pub fn cue_with(more: Str) -> Cue {
  with_basics("cue a {more}\nactor Ann at 1 0 1 wears gray").cues[0]
}

fn second_lamp(more: Str) -> Lamp {
  with_basics("lamp fill at 0 4 0 aim 0 0 0 beam 9 {more}").lamps[1]
}

test "scenery stands on its point" {
  kind = each("box a size 2 2 2", "ball a size 2", "column a size 2 2", "cone a size 2 2")
  things = with_basics("{kind} at 1 0.5 2 fabric gray").set.things
  expect things.map(thing => thing.name) == ["floor", "backdrop", "a"]
  expect things[2].bounds == Box { low: vec3(0.0, 0.5, 1.0), high: vec3(2.0, 2.5, 3.0) }
}

test "an actor has a height and a costume" {
  ann = with_basics("actor Ann at 0 0 2 wears gray cut gown height 1.5 skin gray").set.things[2]
  expect ann.bounds.high.y.is_near(1.5, 1e-9)
  expect ann.role is :actor(actor) and actor.costume == "gray"
}

test "the whole backdrop is in view, unless a seat says otherwise" {
  corner = each(vec3(-4.0, 0.0, 4.0), vec3(4.0, 4.0, 4.0))
  expect with_basics("").view.place_of(corner) is not none
  expect with_basics("seat at 0 2 -4 aim 0 2 4 angle 10").view.place_of(corner) is none
}

test "the whole backdrop is in view, whatever the stage's shape" {
  lengths = [0.001, 2.0, 5.0, 8.0, 1000.0]
  (width, height, depth) = (each(lengths), each(lengths), each(lengths))
  view = parse(basics.replace("8 4 4", "{width} {height} {depth}")).view
  for corner in [vec3(-width / 2.0, 0.0, depth), vec3(width / 2.0, height, depth)] {
    expect view.place_of(corner) is not none
  }
}

test "a lamp's range, level and lock are read" {
  expect second_lamp("\nfull 255").dimmer
    == Dimmer { range: Span { low: 0, high: 255 }, level: 0, is_locked: false }
  range = Span { low: 10, high: 80 }
  expect second_lamp("range 10 80").dimmer == Dimmer { range, level: 10, is_locked: false }
  expect second_lamp("range 10 80 level 30").dimmer == Dimmer { range, level: 30, is_locked: false }
  expect second_lamp("lock 80 range 10 80").dimmer == Dimmer { range, level: 80, is_locked: true }
}

test "a lamp's light passes from its bulb through each filter" {
  lamp = second_lamp("bulb warm filter half filter half\nbulb warm 20 20 40 40 80 80 100 100")
  expect lamp.beam.light == spectrum.pass(spectrum.white, [5, 5, 10, 10, 20, 20, 25, 25])
}

test "mistakes are refused with their line" {
  lamp = "lamp b at 0 4 0 aim 0 0 0 beam 9\n "
  expect mistake_in("filter glow 1 2 3 4 5 6 7 101")
    == "5: filter needs a whole number from 0 to 100, not 101"
  expect mistake_in("filter short 1 2 3").starts_with("5: 540nm is missing")
  expect mistake_in("fabric gray 1 2 3 4 5 6 7 8") == "5: the name 'gray' is already taken"
  expect mistake_in("ball floor at 0 0 0 size 1 fabric gray")
    == "5: the name 'floor' is already taken"
  expect mistake_in("lamp key") == "5: the name 'key' is already taken"
  expect mistake_in("actor Ann at 0 0 1 wears half") == "5: there's no fabric named 'half'"
  expect mistake_in("actor Ann at 0 0 1 wears gray cut toga") == "5: a cut is gown or suit"
  expect mistake_in("lamp b at 1 1 1 aim 1 1 1") == "5: 'at' and 'aim' are the same point"
  expect mistake_in("{lamp}range 0 101") == "6: range needs a whole number from 0 to 100, not 101"
  expect mistake_in("{lamp}range 60 40") == "6: range needs a whole number from 60 to 100, not 40"
  expect mistake_in("{lamp}range 0 50 lock 51")
    == "6: lock needs a whole number from 0 to 50, not 51"
  expect mistake_in("{lamp}level 5 lock 5") == "6: 'lock' already gives this lamp its level"
  expect mistake_in("full 100\nfull 255") == "6: 'full' is given twice"
  expect mistake_in("beam 40").starts_with("5: 'beam' doesn't start an entry")
  expect parse("") fails Mistake { message: "the show needs a stage", .. }
  expect parse(unlit) fails Mistake { message: "the show needs a lamp", .. }
}

test "a wrong number in a spectrum that's continued is reported on its own line" {
  expect mistake_in("filter a 1 2 3 4\n  5 6 7 {each("800", "8O")}").starts_with("6: ")
}

test "a cue may only lock lamps" {
  expect cue_with("lock key 40")
    == Cue { name: "a", locks: [Lock { lamp: 0, level: 40, line: 5 }], goals: [] }
}

test "mistakes in a cue are refused" {
  expect mistake_in("cue a lock fill 3") == "5: there's no lamp named 'fill'"
  expect mistake_in("cue a lock key 2.5") == "5: lock needs a whole number from 0 to 100, not 2.5"
  expect mistake_in("cue a within 3\n within 3") == "6: 'within' is given twice"
  expect mistake_in("cue a on floor") == "5: this cue needs 'want'"
  expect mistake_in("cue a want red {each("", "on floor spot 0 0 1")}")
    == "5: 'want' needs just one of 'on', 'face' and 'spot'"
  expect mistake_in("cue a want #ff on floor").starts_with("5: write a color as")
  expect mistake_in("cue a want #f008 on floor") == "5: a wanted color can't be transparent"
  expect mistake_in("cue a want red on Bob") == "5: there's no actor or scenery named 'Bob'"
  expect mistake_in("cue a want red face floor") == "5: 'floor' isn't an actor"
  expect mistake_in("cue a want red spot 0 50 0") == "5: the seat sees nothing at that spot"
  expect mistake_in("cue a want red on backdrop\nbox flat at 0 0 1 size 2 3 0.1 fabric gray")
    .starts_with("5: that spot is hidden by flat")
}

test "a stage has its own width, height, depth and fabrics" {
  source = basics.replace("8 4 4 floor gray", "6 9 3 floor oak")
  entered = parse("{source}\nfabric oak 1 2 3 4 5 6 7 8\ncue a want red on floor")
  (floor, backdrop) = (entered.set.things[0].bounds, entered.set.things[1].bounds)
  expect floor == Box { low: vec3(-3.0, -0.1, 0.0), high: vec3(3.0, 0.0, 3.0) }
  expect backdrop == Box { low: vec3(-3.0, 0.0, 3.0), high: vec3(3.0, 9.0, 3.1) }
  expect entered.view.place_of(each(floor.low, backdrop.high)) is not none
  expect entered.cues[0].goals[0].spot.patch.reflects == [1, 2, 3, 4, 5, 6, 7, 8]
}

test "a column keeps its width, and a cone comes to a point" {
  (kind, front) = each(("column", 1.0), ("cone", 1.75))
  thing = with_basics("{kind} a at 0 0 2 size 2 4 fabric gray").set.things[2]
  ray = Ray { from: vec3(0.0, 3.0, 0.0), direction: vec3(0.0, 0.0, 1.0) }
  expect thing.seen_along(ray)?.distance == front
}

test "a lamp's beam, softness and power are read" {
  axis = Ray { from: vec3(0.0, 4.0, 0.0), direction: vec3(0.0, -1.0, 0.0) }
  expect second_lamp("soft 45 power 250").beam
    == Beam.new(Optics { axis, angle: 9.0, softness: 0.45, power: 2.5 }, spectrum.flat, [])
}

test "what's left out has the value that README.md gives" {
  (entry, usual) = each(
    ("", "alike 10\nfull 100"),
    ("lamp b at 0 4 0 aim 0 0 0 beam 9 ", "soft 30 power 100 range 0 100 level 0"),
    ("actor Ann at 0 0 2 wears gray ", "cut suit height 1.7"),
    ("seat at 0 2 -9 aim 0 2 0 ", "angle 34"),
  )
  expect with_basics(entry) == with_basics(entry + usual)
}

test "a number at its limit is accepted, and one beyond it is refused" {
  (entry, limit, beyond) = each(
    ("full", "65535", "65536"),
    ("full", "1", "0"),
    ("ball a fabric gray size 1 at 0 0", "1000", "1000.1"),
    ("ball a fabric gray size 1 at 0 0", "-1000", "-1000.1"),
    ("ball a fabric gray at 0 0 0 size", "1000", "1000.1"),
    ("ball a fabric gray at 0 0 0 size", "0.001", "0.0009"),
    ("filter a 0 0 0 0 0 0 0", "0", "-1"),
    ("lamp b at 0 4 0 aim 0 0 0 beam", "360", "361"),
    ("lamp b at 0 4 0 aim 0 0 0 beam 9 soft", "100", "101"),
    ("seat at 0 2 -9 aim 0 2 0 angle", "179", "180"),
    ("cue a lock key", "100", "101"),
    ("cue a want red on floor weight", "1", "0"),
    ("cue a want red on floor weight", "100", "101"),
    ("cue a want red on floor weight", "2", "2.5"),
    ("cue a within", "100", "101"),
    ("cue a within", "0", "-1"),
    ("cue a within", "2", "2.5"),
    ("cue a scale", "200", "201"),
    ("cue a scale", "0", "-1"),
    ("cue a scale", "12", "12.5"),
  )
  expect mistake_in("{entry} {limit}") == "none"
  refusal = mistake_in("{entry} {beyond}")
  expect refusal.starts_with("5: ") and refusal.ends_with(", not {beyond}")
}
