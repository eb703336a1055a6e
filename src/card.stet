// Draws a picture as an SVG, with its caption below it.
import codec
import colors
import markup
import vectors { vec2 }
import ./color
import ./dimmer { Level }
import ./findings { Finding }
import ./markers { Marker }
import ./planning { Outcome }
import ./png
import ./render { Picture }
import ./seat { Seat }
import ./sheet { Page }
import ./show { Lamp, Show }

// A card has this layout whatever its picture's size, and grows downward as parts are added.
const width = 960
const picture_height = 540
const margin = 24
const line_width = width - 2 * margin
const tile_height = 52
const tile_indent = 52
const text_size = 15.0
const small_size = 13.0

const ink = colors.rgb(0xee, 0xea, 0xe2)
const amber = colors.rgb(0xff, 0xc4, 0x5c)

type Card { parts: List<Html>, bottom: Int }

// A patch of color with two lines of text. The patch is filled from the bottom, as far as `share`.
data Tile { fill: colors.Color, heading: Text, detail: Text, share: F64 = 1.0 }

pub fn of_lamp(entered: Show, index: Size, picture: Picture) -> Text {
  lamp = entered.lamps[index]
  var card = Card.new(picture, "Lamp {index + 1}: {lamp.name}, alone at full")
  card.add_tiles("Beam", [fader(lamp, entered.full, entered.full, "{entered.full}")])
  card.svg()
}

spec fn shows_achieved(tiles: [Tile], outcome: Outcome) -> Bool {
  any tile in tiles {
    tile.heading == "Achieved" and tile.detail == sheet.achieved_text(outcome)
  }
}

pub fn of_cue(entered: Show, page: Page, picture: Picture) -> Text {
  // Each lamp gets a tile, with the level that the sheet gives it.
  claim any Card.add_tiles(_, heading, tiles) returned _ {
    heading == "Levels" and tiles.size == entered.lamps.size and every at, tile in tiles {
      tile.heading == entered.lamps[at].name
        and tile.detail == sheet.level_text(page.plan.settings[at])
    }
  }

  // However far off a wanted color is, the card is given what was achieved, and the miss.
  claim every outcome in page.plan.outcomes() {
    Card.add_line(text: "Miss: {sheet.miss_text(outcome)}") called
      and any Card.add_tiles(_, _, tiles) returned _ { shows_achieved(tiles, outcome) }
  }

  claim if page.from is some(title) { Card.add_line(text: "From {title}") called }
  claim if page.scale is some(percent) { Card.add_line(text: "Scale {percent}%") called }
  claim if page.plan.wants is :several(tradeoff) {
    Card.add_line(text: "Total: {findings.total_text(tradeoff)}") called
  }

  claim every warning in page.warnings { Card.add_line(text: "Warning: {warning}") called }

  var card = Card.new(picture, page.title)
  card.add_tiles("Levels", List.filled_by(entered.lamps.size, at => {
    setting = page.plan.settings[at]
    fader(entered.lamps[at], setting.level, entered.full, sheet.level_text(setting))
  }))

  if page.from is some(title) { card.add_line("From {title}", ink) }
  if page.scale is some(percent) { card.add_line("Scale {percent}%", ink) }

  found = findings.of(page.plan, entered.view)
  card.add_markers(found, entered.view)
  for at, finding in found {
    invariant every done in found[..at] {
      if done is :want(outcome, _) {
        any Card.add_tiles(_, _, tiles) returned _ { shows_achieved(tiles, outcome) }
      }
    }

    invariant every done in found[..at] {
      if done is :want(outcome, _) {
        Card.add_line(text: "Miss: {sheet.miss_text(outcome)}") called
      }
    }

    invariant every done in found[..at] {
      if done is :total(total) { Card.add_line(text: "Total: {total}") called }
    }

    card.add_finding(finding)
  }

  card.add_tiles("Costumes", page.costumes.map(((costume, look)) => {
    Tile { fill: look.on_screen(), heading: costume.wearer, detail: costume.fabric }
  }))

  for warning in page.warnings { card.add_line("Warning: {warning}", amber) }
  card.svg()
}

fn fader(lamp: Lamp, level: Level, full: Level, detail: Str) -> Tile {
  fill = color.of_light(lamp.beam.light).on_screen()
  Tile { fill, heading: lamp.name, detail, share: F64(level) / F64(full) }
}

// Returns the text's width as a multiple of its font's size. The reader's browser picks the font,
// so this guesses on the wide side.
fn ems_of(text: Str) -> F64 {
  text.char_list().sum(char => match char {
    ' ' | ',' | '.' | ':' | '(' | ')' | 'f' | 'i' | 'j' | 'l' | 'r' | 't' => 0.42
    'm' | 'w' | 'M' | 'W' => 1.05
    'a'..='z' | '0'..='9' => 0.68
    'A'..='Z' => 0.8
    else => 1.05
  })
}

// Returns the usual font size, or a smaller one if the text needs that to fit.
fn size_to_fit(text: Str, usual: F64, room: Int) -> Text {
  min(usual, F64(room) / ems_of(text)).to_fixed(2)
}

fn Card.new(picture: Picture, title: Str) -> Card {
  address = Url.picture("data:image/png;base64,{codec.base64(png.encode(picture))}")
    else panic("a PNG is a picture")
  size = size_to_fit(title, 24.0, line_width)
  top: Html = """
    <title>{title}</title>
    <image width="{width}" height="{picture_height}" preserveAspectRatio="none" href="{address}"/>
    <text x="{margin}" y="{picture_height + 40}" font-size="{size}" font-weight="bold">{title}</text>
    """
  Card { parts: [top], bottom: picture_height + 48 }
}

// A spot that's out of view isn't marked, so the numbers on the picture may skip it.
fn Card.add_markers(edit self, found: [Finding], view: Seat) {
  size = vec2(F64(width), F64(picture_height))
  var in_view = List<Marker>()
  for finding in found {
    :want(outcome, number) = finding else continue
    place = view.place_of(outcome.goal.spot.patch.point) else continue
    in_view.push(Marker { spot: place * size, number })
  }

  @parts.append(markers.drawn(in_view, size))
}

fn Card.add_finding(edit self, finding: Finding) {
  match finding {
    :want(outcome, number) => @add_outcome(outcome, number)
    :total(total) => {
      @bottom += margin / 2
      @add_line("Total: {total}", ink)
    }
    :note(note) => @add_line(note, amber)
  }
}

fn Card.add_outcome(edit self, outcome: Outcome, number: Int?) {
  name = if number is some(given) { "Spot {given}" } else { "Spot" }
  @add_tiles("{name}, on {outcome.goal.spot.label}", [
    Tile { fill: outcome.goal.wanted, heading: "Wanted", detail: "{outcome.goal.wanted}" },
    Tile {
      fill: outcome.achieved.on_screen(),
      heading: "Achieved",
      detail: sheet.achieved_text(outcome),
    },
  ])
  @add_line(
    "Miss: {sheet.miss_text(outcome)}",
    if outcome.verdict() is :reached { ink } else { amber },
  )
}

fn Card.add_tiles(edit self, heading: Str, tiles: [Tile]) {
  if tiles.is_empty() { return }

  size = size_to_fit(heading, small_size, line_width)
  @parts.push(
    "<text x='{margin}' y='{@bottom + 24}' font-size='{size}' opacity='0.65'>{heading}</text>"
  )
  @bottom += 34

  across = [4, 3, 2].first_where(count => tiles.all(tile => tile.fits(line_width / count))) else 1
  tile_width = line_width / across
  for row in tiles.chunks(across) {
    for column, tile in row {
      @parts.push(tile.drawn_at(margin + column * tile_width, @bottom, tile_width))
    }

    @bottom += tile_height
  }
}

fn room_in(tile_width: Int) -> Int { tile_width - tile_indent - 4 }

fn Tile.fits(self, tile_width: Int) -> Bool {
  max(text_size * ems_of(@heading), small_size * ems_of(@detail)) <= F64(room_in(tile_width))
}

fn Tile.drawn_at(self, x: Int, y: Int, tile_width: Int) -> Html {
  filled = 42.0 * @share
  heading_size = size_to_fit(@heading, text_size, room_in(tile_width))
  detail_size = size_to_fit(@detail, small_size, room_in(tile_width))
  """
    <svg x="{x}" y="{y}" width="{tile_width - 4}" height="{tile_height}">
    <rect x="1" y="{(43.0 - filled).to_fixed(1)}" width="42" height="{filled.to_fixed(1)}" fill="{@fill}"/>
    <rect x="1" y="1" width="42" height="42" fill="none" stroke="#777"/>
    <text x="{tile_indent}" y="19" font-size="{heading_size}" font-weight="bold">{@heading}</text>
    <text x="{tile_indent}" y="38" font-size="{detail_size}">{@detail}</text>
    </svg>
    """
}

fn Card.add_line(edit self, text: Str, fill: colors.Color) {
  size = size_to_fit(text, text_size, line_width)
  @parts.push(
    "<text x='{margin}' y='{@bottom + 16}' font-size='{size}' fill='{fill}'>{text}</text>"
  )
  @bottom += 24
}

fn Card.svg(self) -> Text {
  height = @bottom + margin / 2
  whole: Html = """
    <svg xmlns="http://www.w3.org/2000/svg" width="{width}" height="{height}" viewBox="0 0 {width} {height}" font-family="sans-serif" fill="{ink}">
    <rect width="{width}" height="{height}" fill="#17161a"/>
    {@parts}
    </svg>
    """
  whole.xml()
}
