// Reads a show from its file. README.md describes the entries.
import colors
import vectors { vec3 }
import ./beam { Beam, Optics }
import ./dimmer { Dimmer, Level, Scale, Span }
import ./seat { Seat }
import ./show { Cue, Goal, Lamp, Lock, Show, Spot, Weight }
import ./solids { Ball, Box, Point, Ray, Solid, Taper }
import ./spectrum { Percent, Spectrum }
import ./spots
import ./stage { Cut, Fabric, Figure, Stage, Thing }
import ./syntax { Entry, Mistake, Phrase, Phrases }

// Entries may come in any order, so each kind is read in a round after those that it refers to.
table Keyword | round: Int | is_single: Bool {
  full        | 0          | true
  alike       | 0          | true
  bulb        | 0          | false
  filter      | 0          | false
  fabric      | 0          | false
  stage       | 1          | true
  seat        | 2          | true
  box         | 2          | false
  ball        | 2          | false
  column      | 2          | false
  cone        | 2          | false
  actor       | 2          | false
  lamp        | 2          | false
  cue         | 3          | false
}

// These keep the geometry's rounding far below anything that shows in a picture.
const min_meters = 0.001
const max_meters = 1000.0

const usual_skin: Spectrum = [18, 22, 27, 31, 38, 50, 55, 57]

// Across a stage, it takes several times the least noticeable difference to tell two colors apart.
const usual_alike_below = 10.0

// A show, as far as it's been read.
type Draft {
  full: Level = 100,
  alike_below: F64 = usual_alike_below,
  spectra: Map<(Keyword, Text), Spectrum> = Map(),
  seat: Seat? = none,
  set: Stage = Stage { things: [] },
  lamps: List<Lamp> = [],
  cues: List<Cue> = [],
}

spec fn is_as_typed(made: Dimmer, phrases: Phrases) -> Bool {
  made.is_locked == phrases.rest.any(phrase => phrase.key == "lock")
    and every phrase in phrases.rest {
      match phrase.key {
        "range" => phrase.has_number(0, made.range.low) and phrase.has_number(1, made.range.high)
        "level" | "lock" => phrase.has_number(0, made.level)
        else => true
      }
    }
}

spec fn has_lamp(lamps: [Lamp], entry: Entry) -> Bool {
  lamp_phrases(entry) returns phrases and any lamp in lamps {
    phrases.head.is_naming(lamp.name) and is_as_typed(lamp.dimmer, phrases)
  }
}

spec fn has_unique_names(lamps: [Lamp]) -> Bool {
  every at, lamp in lamps {
    every earlier in 0..at { lamps[earlier].name != lamp.name }
  }
}

spec fn are_as_typed(locks: [Lock], lamps: [Lamp], phrases: Phrases) -> Bool {
  every phrase in phrases.rest {
    phrase.key != "lock" or any lock in locks {
      lock.lamp < lamps.size
        and phrase.is_naming(lamps[lock.lamp].name)
        and phrase.has_number(1, lock.level)
    }
  }
}

spec fn wants_as_typed(goals: [Goal], phrases: Phrases) -> Bool {
  wants = phrases.rest.filter(phrase => phrase.key == "want")
  goals.size == wants.size and every at, goal in goals { wants[at].has_color(goal.wanted) }
}

spec fn moves_as_typed(within: Level?, phrases: Phrases) -> Bool {
  every phrase in phrases.rest {
    phrase.key != "within" or within is some(most) and phrase.has_number(0, most)
  }
}

spec fn scales_as_typed(scale: Scale?, phrases: Phrases) -> Bool {
  (scale is none or any phrase in phrases.rest { phrase.key == "scale" })
    and every phrase in phrases.rest {
      phrase.key != "scale" or scale is some(percent) and phrase.has_number(0, percent)
    }
}

// `from` means the nearest earlier cue with that name.
spec fn builds_as_typed(from: Size?, earlier: [Cue], phrases: Phrases) -> Bool {
  every phrase in phrases.rest {
    phrase.key != "from"
      or from is some(at)
        and at < earlier.size
        and phrase.is_naming(earlier[at].name)
        and every later in at + 1..earlier.size { not phrase.is_naming(earlier[later].name) }
  }
}

spec fn has_cue(cues: [Cue], lamps: [Lamp], entry: Entry) -> Bool {
  cue_phrases(entry) returns phrases and any at, cue in cues {
    phrases.head.is_naming(cue.name)
      and are_as_typed(cue.locks, lamps, phrases)
      and wants_as_typed(cue.goals, phrases)
      and builds_as_typed(cue.from, cues[..at], phrases)
      and scales_as_typed(cue.scale, phrases)
      and moves_as_typed(cue.within, phrases)
  }
}

spec fn has_entry(lamps: [Lamp], cues: [Cue], entry: Entry) -> Bool {
  match entry.keyword() {
    "lamp" => has_lamp(lamps, entry)
    "cue" => has_cue(cues, lamps, entry)
    else => true
  }
}

pub fn parse(source: Str) -> Show {
  // Every lamp and cue that was typed is in the show, with the range and locks that it was given.
  claim if succeeds {
    every entry in syntax.entries(source) { has_entry(result.lamps, result.cues, entry) }
  }

  claim if succeeds { has_unique_names(result.lamps) }

  entries = syntax.entries(source).map(entry => (keyword_of(entry), entry))
  if not entries.any(((keyword, _)) => keyword is :stage) {
    fail Mistake { line: 1, message: "the show needs a stage" }
  }

  var draft = Draft {}, seen = Set<Keyword>()
  spec typed = entries
  in_rounds = entries.sorted_by(((keyword, _)) => keyword.round)
  for done, (keyword, entry) in in_rounds {
    invariant every pair in in_rounds[..done] { has_entry(draft.lamps, draft.cues, pair.1) }

    if keyword.is_single and seen.has(keyword) {
      fail entry.mistake("'{keyword.name}' is given twice")
    }

    seen.add(keyword)
    draft.add(keyword, entry)
  }

  prove every pair in typed { has_entry(draft.lamps, draft.cues, pair.1) }
  if draft.lamps.is_empty() { fail Mistake { line: 1, message: "the show needs a lamp" } }
  Show {
    set: draft.set,
    view: draft.view(),
    full: draft.full,
    alike_below: draft.alike_below,
    lamps: draft.lamps,
    cues: draft.cues,
  }
}

fn keyword_of(entry: Entry) -> Keyword {
  claim if succeeds { result.name == entry.keyword() }

  Keyword.from_name(entry.keyword()) else {
    known = Keyword.all.map(keyword => keyword.name).join(", ")
    fail entry.mistake("'{entry.keyword()}' doesn't start an entry. Indent it, or use: {known}")
  }
}

fn Draft.add(edit self, keyword: Keyword, entry: Entry) {
  claim if succeeds and keyword.name == entry.keyword() { has_entry(@lamps, @cues, entry) }
  claim if succeeds and has_unique_names(old @lamps) { has_unique_names(@lamps) }

  // No entry undoes an earlier one.
  claim if succeeds {
    every earlier: Entry {
      if has_entry(old @lamps, old @cues, earlier) { has_entry(@lamps, @cues, earlier) }
    }
  }

  match keyword {
    :full => @full = Level(entry.read("full LEVEL").head.whole(0, 1, 65_535))
    :alike => @alike_below = entry.read("alike DIFFERENCE").head.number(0, 0.0, 200.0)
    :bulb | :filter | :fabric => @add_spectrum(keyword, entry)
    :stage => @add_stage(entry)
    :seat => @add_seat(entry)
    :box => @add_scenery(entry, "size WIDTH HEIGHT DEPTH", box_of)
    :ball => @add_scenery(entry, "size WIDTH", ball_of)
    :column => @add_scenery(entry, "size WIDTH HEIGHT", (base, size) => taper_of(base, size, 1.0))
    :cone => @add_scenery(entry, "size WIDTH HEIGHT", (base, size) => taper_of(base, size, 0.0))
    :actor => @add_actor(entry)
    :lamp => @add_lamp(entry)
    :cue => @add_cue(entry)
  }
}

fn Draft.add_spectrum(edit self, kind: Keyword, entry: Entry) {
  head = entry.read("{kind.name} NAME 420nm 460nm 500nm 540nm 580nm 620nm 660nm 700nm").head
  if @spectra.has((kind, copy head.name())) { fail taken(head) }

  var percents = spectrum.flat
  for band in 0..spectrum.bands { percents[band] = Percent(head.whole(1 + band, 0, 100)) }
  @spectra[(kind, copy head.name())] = percents
}

fn taken(head: Phrase) -> Mistake {
  head.mistake_at(0, "the name '{head.name()}' is already taken")
}

fn Draft.spectrum_named(self, kind: Keyword, phrase: Phrase) -> Spectrum {
  @spectra.get((kind, copy phrase.name()))
    else fail phrase.mistake_at(0, "there's no {kind.name} named '{phrase.name()}'")
}

fn point_of(phrase: Phrase) -> Point {
  vec3(coordinate_of(phrase, 0), coordinate_of(phrase, 1), coordinate_of(phrase, 2))
}

fn coordinate_of(phrase: Phrase, at: Size) -> F64 { phrase.number(at, -max_meters, max_meters) }

fn length_of(phrase: Phrase, at: Size) -> F64 { phrase.number(at, min_meters, max_meters) }

fn size_of(phrase: Phrase) -> Point {
  vec3(length_of(phrase, 0), length_of(phrase, 1), length_of(phrase, 2))
}

fn aim_of(phrases: Phrases) -> Ray {
  aim = phrases.required("aim")
  Ray.between(point_of(phrases.required("at")), point_of(aim))
    else fail aim.mistake("'at' and 'aim' are the same point")
}

fn Draft.add_stage(edit self, entry: Entry) {
  phrases = entry.read("stage", ["size WIDTH HEIGHT DEPTH", "floor NAME", "backdrop NAME"])
  size = size_of(phrases.required("size"))
  @set.things.push(stage.floor(size, @spectrum_named(:fabric, phrases.required("floor"))))
  @set.things.push(stage.backdrop(size, @spectrum_named(:fabric, phrases.required("backdrop"))))
  @seat = Seat.usual(size)
}

fn Draft.add_seat(edit self, entry: Entry) {
  phrases = entry.read("seat", ["at X Y Z", "aim X Y Z", "angle DEGREES"])
  @seat = Seat.new(aim_of(phrases), phrases.number_or("angle", seat.usual_angle, 1.0, 179.0))
}

fn Draft.view(self) -> Seat { @seat else panic("the stage is read first") }

fn box_of(base: Point, size: Phrase) -> Solid { :box(Box.standing_on(base, size_of(size))) }

fn ball_of(base: Point, size: Phrase) -> Solid {
  radius = length_of(size, 0) / 2.0
  :ball(Ball { center: base + vec3(0.0, radius, 0.0), radius })
}

fn taper_of(base: Point, size: Phrase, top_share: F64) -> Solid {
  (radius, height) = (length_of(size, 0) / 2.0, length_of(size, 1))
  :taper(Taper { base, height, bottom_radius: radius, top_radius: radius * top_share })
}

fn Draft.add_scenery(
  edit self,
  entry: Entry,
  size_form: Str,
  solid_of: fn(Point, Phrase) -> Solid fails Mistake,
) {
  phrases = entry.read("{entry.keyword()} NAME", ["at X Y Z", size_form, "fabric NAME"])
  solid = solid_of(point_of(phrases.required("at")), phrases.required("size"))
  reflects = @spectrum_named(:fabric, phrases.required("fabric"))
  @add_thing(phrases.head, stage.scenery(phrases.head.name(), solid, reflects))
}

fn Draft.add_actor(edit self, entry: Entry) {
  phrases =
    entry.read("actor NAME", ["at X Y Z", "wears NAME", "cut NAME", "height METERS", "skin NAME"])
  wears = phrases.required("wears")
  var figure = Figure {
    feet: point_of(phrases.required("at")),
    height: phrases.number_or("height", 1.7, min_meters, max_meters),
    cut: :suit,
    costume: Fabric { name: wears.name(), reflects: @spectrum_named(:fabric, wears) },
    skin: usual_skin,
  }

  if phrases.optional("skin") is some(skin) { figure.skin = @spectrum_named(:fabric, skin) }
  if phrases.optional("cut") is some(cut) {
    figure.cut = Cut.from_name(cut.name()) else fail cut.mistake_at(0, "a cut is gown or suit")
  }

  @add_thing(phrases.head, stage.actor(phrases.head.name(), figure))
}

fn Draft.add_thing(edit self, head: Phrase, take thing: Thing) {
  if @set.things.any(other => other.name == thing.name) { fail taken(head) }
  @set.things.push(thing)
}

fn lamp_phrases(entry: Entry) -> Phrases {
  entry.read("lamp NAME", [
    "at X Y Z", "aim X Y Z", "beam DEGREES", "soft PERCENT", "power PERCENT", "bulb NAME",
    "filter NAME", "range LOW HIGH", "level LEVEL", "lock LEVEL",
  ])
}

fn Draft.add_lamp(edit self, entry: Entry) {
  claim identical(@cues, old @cues)
  claim if succeeds {
    @lamps.size == old @lamps.size + 1 and identical(@lamps[..old @lamps.size], old @lamps)
  }

  claim if succeeds { has_lamp(@lamps, entry) }
  claim if has_unique_names(old @lamps) { has_unique_names(@lamps) }

  phrases = lamp_phrases(entry)
  name = phrases.head.name()
  if @lamps.any(other => other.name == name) { fail taken(phrases.head) }

  optics = Optics {
    axis: aim_of(phrases),
    angle: phrases.required("beam").number(0, 0.1, 360.0),
    softness: phrases.number_or("soft", 30.0, 0.0, 100.0) / 100.0,
    power: phrases.number_or("power", 100.0, 0.001, 1e6) / 100.0,
  }

  bulb = if phrases.optional("bulb") is some(named) {
    @spectrum_named(:bulb, named)
  } else {
    spectrum.flat
  }

  filters = phrases.each_of("filter").map(named => @spectrum_named(:filter, named))
  @lamps.push(Lamp {
    name,
    beam: Beam.new(optics, bulb, filters),
    dimmer: dimmer_of(phrases, @full),
  })
}

fn dimmer_of(phrases: Phrases, full: Level) -> Dimmer {
  claim if succeeds { is_as_typed(result, phrases) and result.range.high <= full }

  var range = Span { low: 0, high: full }
  if phrases.optional("range") is some(given) {
    low = given.whole(0, 0, full)
    range = Span { low: Level(low), high: Level(given.whole(1, low, full)) }
  }

  (lock, resting) = (phrases.optional("lock"), phrases.optional("level"))
  if lock is not none and resting is some(extra) {
    fail extra.mistake("'lock' already gives this lamp its level")
  }

  given = (lock else resting) else return Dimmer { range, level: range.low, is_locked: false }
  Dimmer { range, level: Level(given.whole(0, range.low, range.high)), is_locked: lock is not none }
}

fn cue_phrases(entry: Entry) -> Phrases {
  entry.read("cue NAME", [
    "want COLOR", "on NAME", "face NAME", "spot X Y Z", "weight NUMBER", "lock NAME LEVEL",
    "from NAME", "scale PERCENT", "within LEVELS",
  ])
}

fn Draft.add_cue(edit self, entry: Entry) {
  claim identical(@lamps, old @lamps)
  claim if succeeds {
    @cues.size == old @cues.size + 1 and identical(@cues[..old @cues.size], old @cues)
  }

  claim if succeeds { has_cue(@cues, @lamps, entry) }

  phrases = cue_phrases(entry)
  locks = @locks_of(phrases)
  @cues.push(Cue {
    name: phrases.head.name(),
    locks,
    goals: @goals_of(phrases),
    from: @base_of(phrases),
    scale: scale_of(phrases),
    within: @within_of(phrases),
  })
}

fn Draft.base_of(self, phrases: Phrases) -> Size? {
  claim if succeeds { builds_as_typed(result, @cues, phrases) }

  named = try phrases.optional("from")
  at = @cues.find_last_where(cue => cue.name == named.name())
    else fail named.mistake_at(0, "there's no earlier cue named '{named.name()}'")
  at
}

fn scale_of(phrases: Phrases) -> Scale? {
  claim if succeeds { scales_as_typed(result, phrases) }

  given = try phrases.optional("scale")
  Scale(given.whole(0, 0, 200))
}

fn Draft.within_of(self, phrases: Phrases) -> Level? {
  claim if succeeds { moves_as_typed(result, phrases) }

  given = try phrases.optional("within")
  Level(given.whole(0, 0, @full))
}

fn Draft.locks_of(self, phrases: Phrases) -> List<Lock> {
  claim if succeeds { are_as_typed(result, @lamps, phrases) }

  phrases.each_of("lock").map(lock => {
    lamp = @lamps.find_where(lamp => lamp.name == lock.name())
      else fail lock.mistake_at(0, "there's no lamp named '{lock.name()}'")
    Lock { lamp, level: Level(lock.whole(1, 0, @full)), line: lock.line }
  })
}

fn is_place(phrase: Phrase) -> Bool { phrase.key is "on" | "face" | "spot" }

fn Draft.goals_of(self, phrases: Phrases) -> List<Goal> {
  claim if succeeds { wants_as_typed(result, phrases) }

  wants = phrases.sections("want")
  if wants.is_empty() {
    if phrases.each_of("weight") is [weight, ..] { fail weight.mistake("'weight' needs a 'want'") }
    if phrases.rest.any(is_place) { fail phrases.head.mistake("this cue needs 'want'") }
  }

  first = phrases.rest.first_where(phrase => is_place(phrase) or phrase.key is "want" | "weight")
  if wants.size > 1 and first is some(early) and early.key != "want" {
    fail early.mistake("with several wants, '{early.key}' has to come after its own 'want'")
  }

  wants.map(want => @goal_of(want))
}

fn Draft.goal_of(self, section: Phrases) -> Goal {
  claim if succeeds { section.head.has_color(result.wanted) }
  claim if succeeds {
    every phrase in section.rest {
      phrase.key != "weight" or phrase.has_number(0, result.weight)
    }
  }

  (want, places) = (section.head, section.rest.filter(is_place))
  wanted = colors.parse(want.name())
    else fail want.mistake_at(0, "write a color as #ffd700, or by a name such as gold")
  if wanted.alpha() != 255 {
    fail want.mistake_at(0, "a wanted color can't be transparent")
  }

  [place] = places else fail want.mistake("'want' needs just one of 'on', 'face' and 'spot'")
  spot = @spot_of(place)
  weight = if section.optional("weight") is some(given) { given.whole(0, 1, 100) } else { 1 }
  Goal { spot, wanted, weight: Weight(weight) }
}

fn Draft.spot_of(self, place: Phrase) -> Spot {
  finder = spots.Finder { set: @set, view: @view() }
  {
    match place.key {
      "on" => finder.on(@thing_named(place))
      "face" => finder.face(@thing_named(place))
      else => finder.toward(point_of(place))
    }
  } catch spots.Refusal(refusal) {
    fail mistake_for(refusal, place)
  }
}

fn Draft.thing_named(self, place: Phrase) -> Size {
  @set.things.find_where(thing => thing.name == place.name())
    else fail place.mistake_at(0, "there's no actor or scenery named '{place.name()}'")
}

fn mistake_for(refusal: spots.Refusal, place: Phrase) -> Mistake {
  match refusal {
    :nothing_there => place.mistake("the seat sees nothing at that spot")
    :hidden_by(other) => hidden(place, other)
    :turned_away(name) =>
      hidden(place, "{name} itself, since the seat is level with it or on its other side")
    :not_an_actor(name) => place.mistake_at(0, "'{name}' isn't an actor")
  }
}

fn hidden(place: Phrase, cause: Str) -> Mistake {
  place.mistake("that spot is hidden by {cause}. Pick another with: spot X Y Z")
}
