import random
import ./costumes
import ./helpers { read_and_plan }

fn card_for(cue: Str) -> Text {
  (entered, made) = read_and_plan("""
    fabric white 100 100 100 100 100 100 100 100
    stage size 8 4 4 floor white backdrop white
    seat at 0 2 -8 aim 0 2 4 angle 30
    lamp key at 0 2 -2 aim 0 2 4 beam 60 range 0 50
    actor Ann at -1 0 3 wears white
    actor Bob at 1 0 3 wears white
    cue {cue}
    """)
  of_cue(entered, sheet.page(entered, 0, made, costumes.measure(entered)), render.blend([], [], 16))
}

test "a card rings the spot, and shows both colors, the miss and the warnings" {
  card = card_for("Dusk want gold spot 0 2 4")
  expect card.contains(`<circle cx="480.0" cy="270.0"`)
  expect card.contains(`fill="#ffd700"`) and card.contains(`fill="#bcbcbc"`)

  // Gold is (86.93, -1.92, 87.13) in CIELAB, and the gray is (76.07, 0, 0).
  expect card.contains(">Miss: ΔE 87.8, out of reach<")
  expect card.contains(">Warning: Ann (white) and Bob (white) look alike: ΔE94 0.0.<")
  expect card.contains(`href="data:image/png;base64,iVBOR`)
}

test "the ring is where the spot is seen" {
  // 12 m away, the view is 6.43 m wide, so a meter is 149.3 units of the card.
  expect card_for("Dusk want gold spot 2 3 4").count(`<circle cx="778.6" cy="120.7"`) == 2
}

test "a spot that's out of view has no ring" {
  expect not card_for("Dusk want gold spot 3.9 2 4").contains("<circle")
}

test "a card gives a cue's scale, even if that's 100" {
  percent = each(0, 50, 100)
  expect card_for("Dusk scale {percent}").contains(">Scale {percent}%<")
  expect not card_for("Dusk").contains(">Scale")
}

test "a name can't break the markup" {
  expect card_for("<script>&").contains("Cue 1: &lt;script&gt;&amp;")
}

// Returns the value of an attribute of the colored patch that has this heading.
fn patch_of(card: Str, heading: Str, attribute: Str) -> Text {
  tile = card.split_text("<svg x=").first_where(tile => tile.contains(">{heading}<"))
    else panic("no tile")
  (tile.split_text("<rect").list()[1].cut_text(" {attribute}=\"").1 else "").cut('"').0
}

test "each patch has its own color, and a fader is filled as far as its level" {
  card = card_for("""
    Dusk want gold spot 0 2 4 lock key 50
    fabric black 0 0 0 0 0 0 0 0
    actor Cy at 2 0 3 wears black
    filter smoke 18 18 18 18 18 18 18 18
    lamp side at 9 2 0 aim 20 2 0 beam 10 filter smoke level 25
    """)
  expect patch_of(card, "Wanted", "fill") == "#ffd700"
  expect patch_of(card, "Achieved", "fill") == "#bcbcbc"
  expect patch_of(card, "Cy", "fill") == "#000000" and patch_of(card, "Ann", "fill") != "#000000"
  expect patch_of(card, "key", "fill") == "#ffffff" and patch_of(card, "key", "height") == "21.0"
  expect patch_of(card, "side", "fill") == "#767676" and patch_of(card, "side", "height") == "10.5"
}

// The width of each character from the space to the tilde, in percent of the font's size.
const arial_bold = [
  28, 33, 47, 56, 56, 89, 72, 24, 33, 33, 39, 58, 28, 33, 28, 28, 56, 56, 56, 56, 56, 56, 56, 56,
  56, 56, 33, 33, 58, 58, 58, 61, 98, 72, 72, 72, 72, 67, 61, 78, 72, 28, 56, 72, 61, 83, 72, 78,
  67, 78, 72, 67, 61, 72, 67, 94, 67, 67, 61, 33, 28, 33, 58, 56, 33, 56, 61, 56, 61, 56, 33, 61,
  61, 28, 28, 56, 28, 89, 61, 61, 61, 61, 39, 56, 33, 61, 56, 78, 56, 56, 50, 39, 28, 39, 58,
]

fn number_in(tag: Str, attribute: Str) -> F64 {
  value = tag.cut_text(" {attribute}=").1 else panic("no such attribute")
  value[1..].cut(Ascii(value[0])).0.to_float() else panic("not a number")
}

// Returns the texts that run past the edge of their tile, or of the card.
fn cut_off(card: Str) -> List<Text> {
  var edges = List<F64>(), found = List<Text>()
  for element in card.split('<') {
    (tag, some(escaped)) = element.cut('>') else continue
    if tag.starts_with("svg ") { edges.push(number_in(tag, "width")) }
    if tag == "/svg" { _ = edges.pop() }
    if not tag.starts_with("text ") { continue }

    text = escaped.replace("&#39;", "'")
    ems = F64(text.char_list().sum(char => arial_bold.get(Int(char) - 32) else 100)) / 100.0
    end = number_in(tag, "x") + ems * number_in(tag, "font-size")
    if end > edges[edges.size - 1] { found.push(text) }
  }

  found
}

test "two lamps with long names can be told apart" {
  expect cut_off(card_for("""
    Dusk
    lamp "Front of house, stage left, amber" at 0 3 -3 aim 0 1 2 beam 60
    lamp "Front of house, stage left, blue" at 0 3 -3 aim 0 1 2 beam 60
    """))
    == []
}

test "every word on a card fits, however long the names are" (length: u8) {
  name = each("WM@m", "Queen Titania, ", "0123456789", "GOLD", "fir tilt", "舞台")
    .repeat(1 + length / 16)
  card = card_for("""
    "{name}" want gold on "{name}"
    fabric "{name}" 100 100 100 100 100 100 100 100
    actor "{name}" at 0 0 3 wears "{name}"
    actor Cy at 20 0 3 wears white
    lamp "{name}" at 0 3 -3 aim 0 1 2 beam 60
    """)
  expect card.contains("{name} ({name}) look alike") and cut_off(card) == []
}

// Returns each number on the picture, with its middle.
fn numbers_on(card: Str) -> List<(Text, markers.Place)> {
  card.split('<').filter(tag => tag.contains("text-anchor")).map(tag => {
    (copy (tag.cut('>').1 else "").trim(), vec2(number_in(tag, "x"), number_in(tag, "y") - 5.0))
  })
}

test "with several wants, each spot in view has its own number beside its ring" {
  card = card_for("Dusk want gold spot 0 2 4 want red spot 3.9 2 4 want tan spot 2 3 4")
  [("1", first), ("3", third)] = numbers_on(card) else panic("the wrong numbers")
  expect (first - vec2(480.0, 270.0)).length() < 30.0
    and (third - vec2(778.6, 120.7)).length() < 30.0
  expect card.count("<circle") == 4 and card.contains(">Spot 2, on backdrop<")
  expect numbers_on(card_for("Dusk want gold spot 0 2 4")).is_empty()
}

test "eight numbers stay in the picture and clear of each other and the rings" (seed: u32) {
  // These are the middle of the picture and two corners. With no spread, the spots are all the
  // same.
  (x, y) = each((0.0, 2.0), (3.2, 3.8), (-3.2, 0.2))
  var rng = random.new(seed), cue = "Dusk"
  spread = [0.0, 0.1, 0.5][rng.below(3)] * if x > 0.0 { -1.0 } else { 1.0 }
  for _ in 0..8 {
    cue += " want gold spot {x + spread * rng.float()} {y + spread * rng.float()} 4"
  }

  card = card_for(cue)
  var taken = card.split('<')
    .filter(tag => tag.starts_with("circle"))
    .map(tag => { vec2(number_in(tag, "cx"), number_in(tag, "cy")) })

  expect taken.size == 16 and numbers_on(card).size == 8 and cut_off(card) == []
  for (_, place) in numbers_on(card) {
    expect 10.0 < place.x < 950.0 and 10.0 < place.y < 530.0
    expect taken.all(other => (other - place).length() > 24.0)
    taken.push(place)
  }
}
