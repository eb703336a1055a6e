import random
import vectors { vec2, vec3 }
import ./show_file
import ./solids { Point, Ray }

// Crimson and gold reflect the same long waves, and the red lamp has no others.
const bare_stage = """
  fabric crimson 5 5 5 5 10 80 80 80
  fabric gold 5 10 30 60 75 80 80 80
  fabric teal 25 45 50 40 15 5 5 5
  filter red 0 0 0 0 0 90 90 90
  stage size 8 4 4 floor teal backdrop teal
  """

const washes = """
  lamp white at 0 2 -5 aim 0 1 2 beam 90
  lamp red at 0 2 -5 aim 0 1 2 beam 90 filter red
  """

const ann = "actor Ann at -1 0 2 wears crimson"

const actors = """
  {ann}
  actor Bob at 0 0 2 wears teal
  actor Cy at 1 0 2 wears gold
  """

const cast = "{bare_stage}\n{washes}\n{actors}"

fn alike_at(levels: [Level], more: Str = "") -> List<(Int, Int)> {
  entered = show_file.parse("{cast}\n{more}")
  looks(measure(entered), levels, entered.alike_below).alike
    .map(pair => (Int(pair.first), Int(pair.second)))
}

test "fabrics that differ in white light become alike in red" {
  expect alike_at([100, 0]).is_empty()
  expect alike_at([0, 100]) == [(0, 2)]
}

test "in a blackout, every costume looks like every other" {
  expect alike_at([0, 0]) == [(0, 1), (0, 2), (1, 2)]
}

test "a show can say how near is alike" {
  expect alike_at([100, 0], "alike 200").size == 3
  expect alike_at([0, 0], "alike 0").is_empty()
}

test "skin isn't part of a costume" {
  pale = measure(show_file.parse(cast))
  dark = measure(show_file.parse(cast.replace("wears gold", "wears gold skin teal")))
  expect pale == dark
}

test "a costume that's hidden from the seat is still compared" {
  behind_the_lamps = "box screen at 0 0 -7 size 20 20 0.1 fabric teal"
  expect measure(show_file.parse("{cast}\n{behind_the_lamps}")) == measure(show_file.parse(cast))
}

test "a shadow can hide a difference" {
  expect alike_at([100, 0], "box flat at -1 0 1 size 2.8 3 0.1 fabric teal") == [(0, 1)]
}

// A plain model: the average of the costume's part of a close-up.
fn close_up(entered: Show) -> Color {
  var total = color.black, count = 0
  for pixel in 0..160 * 160 {
    place = vec2(F64(pixel % 160) + 0.5, F64(pixel / 160) + 0.5) / 160.0
    seen = entered.set.seen_along(entered.view.ray_through(place)) else continue
    if not seen.patch.is_costume { continue }

    total += entered.lamps[0].beam.color_of(seen.patch, entered.set)
    count += 1
  }

  total / F64(count)
}

test "a costume's color is its average in a close-up" {
  entered = show_file.parse("""
    fabric gold 5 10 30 60 75 80 80 80
    stage size 8 4 4 floor gold backdrop gold
    seat at 0 2 -10 aim 1 0.8 2 angle 15
    actor Ann at 1 0 2 wears gold cut {each("gown", "suit")}
    lamp key at {each("0 2 -4", "-4 3 0", "2 6 -1")} aim 1 1 2 beam {each(14, 90)} soft 80
    full 255
    """)
  measured = looks(measure(entered), [255], 10.0).colors[0]
  expect color.difference(measured, close_up(entered)) < 1.0
}

test "a costume that scenery partly covers is still its average in a close-up" {
  (sunk, scenery) = each(
    (0.8, ""),
    (0.0, "column a at 1 0 2 size 0.9 0.9 fabric gold"),
    (0.0, "box a at 1 0 2 size 3 0.5 2 fabric gold"),
    (0.0, "box a at 1 0 1.5 size 3 1 0.1 fabric gold"),
    (0.0, "box a at 0 0 1.5 size 2 3 0.1 fabric gold"),
    (0.0, "ball a at 1 0 1.3 size 1 fabric gold"),
    (0.0, "cone a at 1.2 0 1 size 1 1.5 fabric gold"),
  )
  entered = show_file.parse("""
    fabric gold 5 10 30 60 75 80 80 80
    stage size 8 4 4 floor gold backdrop gold
    seat at 0 5 -10 aim 1 0.8 2 angle 15
    actor Ann at 1 {-sunk} 2 wears gold cut {each("gown", "suit")}
    lamp key at {each("0 2 -4", "4 3 -2")} aim 1 1 2 beam 90
    {scenery}
    """)
  measured = looks(measure(entered), [100], 10.0).colors[0]
  expect color.difference(measured, close_up(entered)) < color.just_noticeable
}

test "an actor whom the seat is inside, or just above, is measured from outside" {
  seat = "seat at -1 {each(0.85, 1.2, 1.6, 1.71)} 2 aim 0 1 4"
  entered = show_file.parse("{cast}\n{seat}\nlamp above at 0 9 1 aim 0 0 2 beam 90")
  worn = measure(entered)
  expect worn.map(costume => costume.wearer) == ["Ann", "Bob", "Cy"]
  expect looks(worn, [100, 0, 100], 10.0).colors[0].y > 0.05
}

type Meters = Int where -1000 <= it <= 1000

test "every actor has a costume, whatever her size and wherever the seat is" (
  feet: [Meters; 3],
  seat: [Meters; 3],
) {
  entered = show_file.parse("""
    fabric gold 5 10 30 60 75 80 80 80
    stage size 8 4 4 floor gold backdrop gold
    lamp key at 0 2 -5 aim 0 1 2 beam 360
    seat at {seat[0]} {seat[1]} {seat[2]} aim 0.5 0.5 0.5
    actor Ann at {feet[0]} {feet[1]} {feet[2]} wears gold height {each(0.001, 1.0, 1000.0)}
    """)
  expect measure(entered).size == 1
}

test "two gold costumes look alike though one is in a pulpit, or behind a parapet" {
  scenery = each("column pulpit at 2 0 2 size 0.8 0.9", "box parapet at 2 0 1.6 size 1 1 0.1")
  expect alike_at([100, 0], "actor Di at 2 0 2 wears gold\n{scenery} fabric teal") == [(2, 3)]
}

// Returns none unless the picture would show this actor's costume toward the point.
fn color_toward(point: Point, entered: Show, wearer: Int) -> Color? {
  seen = try entered.set.seen_along(try Ray.between(entered.view.eye, point))
  if seen.thing != wearer or not seen.patch.is_costume { return none }

  var total = color.black
  for lamp in entered.lamps { total += lamp.beam.color_of(seen.patch, entered.set) }
  total
}

// A finer model: the average of what the seat sees of a costume, with every lamp at full. It cuts a
// frame of 1 m by 2 m into 5 mm squares, and looks closer at any that are near an edge.
fn true_average(entered: Show, wearer: Int) -> Color? {
  center = entered.set.things[wearer].bounds.center()
  right = vec3(0.0, 1.0, 0.0).cross(center - entered.view.eye).normalize_or_zero() * 0.005
  up = (center - entered.view.eye).cross(right).normalize_or_zero() * 0.005
  corners =
    List.filled_by(200 * 400, at => center + right * F64(at % 200 - 100) + up * F64(at / 200 - 200))
  seen = corners.map(corner => color_toward(corner, entered, wearer))
  is_lit = seen.map(look => look.map(found => found != color.black))
  nearby = List.filled_by(16, at => at % 4 - 1 + 200 * (at / 4 - 1))

  var total = color.black, area = 0.0
  for at in 201..corners.size - 402 {
    if nearby.all(step => is_lit[at + step] == is_lit[at]) {
      (some(look), some(opposite)) = (seen[at], seen[at + 201]) else continue
      total += (look + opposite) / 2.0
      area += 1.0
      continue
    }

    // No two of these 34 points are in one row or column.
    for point in 0..34 {
      offset = right * (F64(point) + 0.5) + up * (F64(point * 13 % 34) + 0.5)
      look = color_toward(corners[at] + offset / 34.0, entered, wearer) else continue
      total += look / 34.0
      area += 1.0 / 34.0
    }
  }

  if area > 0.0 { total / area } else { none }
}

// Ann stands at 0 0 2 in a show that has these other entries.
fn expect_true_color(edit rng: random.Rng, more: Str) {
  entered = show_file.parse("""
    fabric white 85 85 85 85 85 85 85 85
    fabric red 5 5 5 5 10 80 80 80
    fabric blue 70 70 40 10 5 5 5 5
    stage size 8 4 4 floor white backdrop white
    actor Ann at 0 0 2 wears {["white", "red", "blue"][rng.below(3)]}
      cut {["gown", "suit"][rng.below(2)]}
    {more}
    """)
  due = true_average(entered, 2) else panic("Ann is hidden")
  measured = colors_at(measure(entered), entered.lamps.map(_ => entered.full))[0]
  expect color.difference_94(measured, due) < 3.0
}

fn between(edit rng: random.Rng, low: F64, high: F64) -> F64 { low + (high - low) * rng.float() }

test "a costume's color is that of the part that shows, whatever is in front of it" (seed: u32) {
  var rng = random.new(seed)
  kinds = ["actor a wears red", "actor a wears red cut gown", "column a size 0.4 2 fabric red"]
  aside = between(edit rng, 0.15, 0.4) * [-1.0, 1.0][rng.below(2)]
  more = """
    seat at 0 {between(edit rng, 0.5, 6.0)} -10 aim 0 1 2
    lamp key at {between(edit rng, -3.0, 3.0)} 2 -6 aim 0 1 2 beam 60 power 200
    {kinds[rng.below(3)]} at {aside} 0 {between(edit rng, 1.0, 2.0)}
    """
  expect_true_color(edit rng, more)
}

test "what's behind a near seat hides nothing from it" {
  near = "{cast}\nseat at -1 1.2 1 aim -1 1 2\nactor Di at -1.2 0 1.6 wears gold"
  behind = each("actor Eve at -1 0 0.4 wears gold", "box wall at -1 0 0.5 size 1 2 0.1 fabric gold")
  lamp = "lamp side at -2 1.5 1 aim -1 1 2 beam 120"
  expect measure(show_file.parse("{near}\n{lamp}\n{behind}"))[0].steps[2]
    == measure(show_file.parse("{near}\n{lamp}"))[0].steps[2]
}

test "all of a costume counts if another actor hides all of it" {
  giant = "actor Giant at 0 0 -8 wears teal cut gown height 12"
  expect measure(show_file.parse("{cast}\n{giant}"))[..3] == measure(show_file.parse(cast))
}

type Slit = open | upright | level

// Returns two small shutters just in front of a seat or a lamp, which leave it a strip of Ann
// that's 1 or 2 cm wide.
fn shutters(edit rng: random.Rng, name: Str, from: Point, slit: Slit) -> Text {
  (across, strip) = match slit {
    :open => return ""
    :upright => (vec3(1.0, 0.0, 0.0), vec3(between(edit rng, -0.25, 0.25), 1.0, 2.0))
    :level => (vec3(0.0, 1.0, 0.0), vec3(0.0, between(edit rng, 0.01, 1.43), 2.0))
  }

  // They're a twentieth of the way to her. Seen at a slant, their thickness narrows the gap.
  way = strip - from
  gap = F64(1 + rng.below(2)) * 0.01 / 20.0 + 0.001 * (way.dot(across) / way.z).abs()
  [-1.0, 1.0]
    .map(side => {
      middle = from + way / 20.0 + across * (side * (0.1 + gap / 2.0))
      "box {name}{side} at {middle.x} {middle.y - 0.1} {middle.z} size 0.2 0.2 0.001 fabric red\n"
    })
    .join("")
}

test "a costume has its true color though only a strip shows, or is lit, or both" (seed: u32) {
  var rng = random.new(seed)
  eye = vec3(between(edit rng, -3.0, 3.0), between(edit rng, 0.5, 6.0), -10.0)
  lamp = vec3(between(edit rng, -4.0, 4.0), between(edit rng, 0.5, 5.0), -4.0)
  (shown, lit) = (Slit.all[rng.below(3)], Slit.all[rng.below(3)])
  power = if lit is :open { 100 } else { [100, 500, 2000][rng.below(3)] }
  more = """
    seat at {eye.x} {eye.y} {eye.z} aim 0 1 2
    lamp key at {lamp.x} {lamp.y} {lamp.z} aim 0 1 2 beam 60 power {power}
    {shutters(edit rng, "door", eye, shown)}
    {shutters(edit rng, "flag", lamp, lit)}
    """
  expect_true_color(edit rng, more)
}

test "a costume has its true color under a narrow beam, or the edge of one" (seed: u32) {
  var rng = random.new(seed)
  more = """
    seat at {between(edit rng, -3.0, 3.0)} 2 -10 aim 0 1 2
    lamp pin at 0 2 -4 aim {between(edit rng, -0.3, 0.3)} {between(edit rng, 0.0, 1.7)} 2
      beam {[0.1, 0.3, 1.0, 3.0][rng.below(4)]} soft 0 power 5000
    """
  expect_true_color(edit rng, more)
}

test "a strip that many dim lamps share has its true color" {
  var rng = random.new(each(0..4))
  lamps = List.filled_by(12, at => "lamp l{at} at 1 2 -4 aim 0 1 2 beam 60 power 40\n")
  flags = shutters(edit rng, "flag", vec3(1.0, 2.0, -4.0), each(Slit.upright, :level))
  expect_true_color(edit rng, lamps.join("") + flags)
}

test "a wash and a pin spot each give a costume the color that they do alone" {
  pin = "lamp pin at -1 1 -4 aim -1 1 2 beam 0.2 power 5000"
  both = measure(show_file.parse("{cast}\n{pin}"))
  wash_alone = measure(show_file.parse(cast))
  pin_alone = measure(show_file.parse("{bare_stage}\n{actors}\n{pin}"))
  expect colors_at(both, [100, 0, 0]) == colors_at(wash_alone, [100, 0])
  expect color.difference_94(colors_at(both, [0, 0, 100])[0], colors_at(pin_alone, [100])[0]) < 0.1
}

test "a bright dot that's 1 cm wide isn't missed, wherever it falls" {
  x = -1.1 + F64(each(0..40)) / 200.0
  pin = "lamp pin at {x} 1 -4 aim {x} 1 2 beam 0.1 soft 0 power 5000"
  lone = "{bare_stage}\n{washes}\n{ann}"
  expect measure(show_file.parse("{lone}\n{pin}"))[0].steps[2] != color.black
}
