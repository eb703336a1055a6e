// Reading the stage, scenery, actors, lamps and seat. The tests of cues and of mistakes are in
// rules/, and use the helpers here.
import ./helpers { mistake_of }

pub const unlit = """
  stage size 8 4 4 floor gray backdrop gray
  fabric gray 50 50 50 50 50 50 50 50
  filter half 50 50 50 50 50 50 50 50
  """

// Tests add their own entries to this, from line 5.
pub const basics = "lamp key at 0 4 -4 aim 0 1 2 beam 60\n{unlit}"

pub fn with_basics(more: Str) -> Show { parse("{basics}\n{more}") }

pub fn mistake_in(more: Str) -> Text { mistake_of(() => with_basics(more)) }

pub fn cue_with(more: Str) -> Cue {
  with_basics("cue a {more}\nactor Ann at 1 0 1 wears gray").cues[0]
}

pub fn second_lamp(more: Str) -> Lamp {
  with_basics("lamp fill at 0 4 0 aim 0 0 0 beam 9 {more}").lamps[1]
}

test "a stage has its own width, height, depth and fabrics" {
  source = basics.replace("8 4 4 floor gray", "6 9 3 floor oak")
  entered = parse("{source}\nfabric oak 1 2 3 4 5 6 7 8\ncue a want red on floor")
  (floor, backdrop) = (entered.set.things[0].bounds, entered.set.things[1].bounds)
  expect floor == Box { low: vec3(-3.0, -0.1, 0.0), high: vec3(3.0, 0.0, 3.0) }
  expect backdrop == Box { low: vec3(-3.0, 0.0, 3.0), high: vec3(3.0, 9.0, 3.1) }
  expect entered.view.place_of(each(floor.low, backdrop.high)) is not none
  expect entered.cues[0].goals[0].spot.patch.reflects == [1, 2, 3, 4, 5, 6, 7, 8]
}

test "scenery stands on its point" {
  kind = each("box a size 2 2 2", "ball a size 2", "column a size 2 2", "cone a size 2 2")
  things = with_basics("{kind} at 1 0.5 2 fabric gray").set.things
  expect things.map(thing => thing.name) == ["floor", "backdrop", "a"]
  expect things[2].bounds == Box { low: vec3(0.0, 0.5, 1.0), high: vec3(2.0, 2.5, 3.0) }
}

test "a column keeps its width, and a cone comes to a point" {
  (kind, front) = each(("column", 1.0), ("cone", 1.75))
  thing = with_basics("{kind} a at 0 0 2 size 2 4 fabric gray").set.things[2]
  ray = Ray { from: vec3(0.0, 3.0, 0.0), direction: vec3(0.0, 0.0, 1.0) }
  expect thing.seen_along(ray)?.distance == front
}

test "an actor has a height and a costume" {
  ann = with_basics("actor Ann at 0 0 2 wears gray cut gown height 1.5 skin gray").set.things[2]
  expect ann.bounds.high.y.is_near(1.5, 1e-9)
  expect ann.role is :actor(actor) and actor.costume == "gray"
}

test "a lamp's beam, softness and power are read" {
  axis = Ray { from: vec3(0.0, 4.0, 0.0), direction: vec3(0.0, -1.0, 0.0) }
  expect second_lamp("soft 45 power 250").beam
    == Beam.new(Optics { axis, angle: 9.0, softness: 0.45, power: 2.5 }, spectrum.flat, [])
}

test "a lamp's light passes from its bulb through each filter" {
  lamp = second_lamp("bulb warm filter half filter half\nbulb warm 20 20 40 40 80 80 100 100")
  expect lamp.beam.light == spectrum.pass(spectrum.white, [5, 5, 10, 10, 20, 20, 25, 25])
}

test "what's left out has the value that README.md gives" {
  (entry, usual) = each(
    ("", "alike 10\nfull 100"),
    ("lamp b at 0 4 0 aim 0 0 0 beam 9 ", "soft 30 power 100 range 0 100 level 0"),
    ("actor Ann at 0 0 2 wears gray ", "cut suit height 1.7"),
    ("seat at 0 2 -9 aim 0 2 0 ", "angle 34"),
  )
  expect with_basics(entry) == with_basics(entry + usual)
}

test "the whole backdrop is in view, unless a seat says otherwise" {
  corner = each(vec3(-4.0, 0.0, 4.0), vec3(4.0, 4.0, 4.0))
  expect with_basics("").view.place_of(corner) is not none
  expect with_basics("seat at 0 2 -4 aim 0 2 4 angle 10").view.place_of(corner) is none
}

test "the whole backdrop is in view, whatever the stage's shape" {
  lengths = [0.001, 2.0, 5.0, 8.0, 1000.0]
  (width, height, depth) = (each(lengths), each(lengths), each(lengths))
  view = parse(basics.replace("8 4 4", "{width} {height} {depth}")).view
  for corner in [vec3(-width / 2.0, 0.0, depth), vec3(width / 2.0, height, depth)] {
    expect view.place_of(corner) is not none
  }
}
