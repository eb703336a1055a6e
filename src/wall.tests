// A plain model of the whole command, for shows in which hard-edged lamps light a bare wall. The
// light there has a formula, so this shares only the color module with the program.
import colors
import random { Rng }
import ./color { Color }
import ./spectrum { Energy, Percent, Spectrum }

// A lamp hangs 3 m from the wall and faces it, or else faces one `side`, 1 or -1, and lights just
// that half. Places are in meters from the middle of the view.
pub data Lamp {
  across: F64,
  power: Int,
  filter: Spectrum,
  low: Int,
  high: Int,
  rest: Int,
  is_locked: Bool = false,
  side: F64 = 0.0,
}

// The spot is the middle of a pixel.
pub data Want { wanted: colors.Color, pixel: Int, weight: Int = 1 }

// There's a lock or none for each lamp.
pub data Cue {
  locks: List<Int?>,
  wants: List<Want>,
  from: Int? = none,
  scale: Int? = none,
  within: Int? = none,
}

pub data Wall { full: Int, paint: Spectrum, lamps: List<Lamp>, cues: List<Cue> }

// A picture has 16 by 9 pixels, each 10 cm wide.
pub const pixels = 144

fn middle_of(pixel: Int) -> (F64, F64) {
  ((F64(pixel % 16) - 7.5) / 10.0, (4.0 - F64(pixel / 16)) / 10.0)
}

// Entries come before the ones that they refer to, since any order has to work.
pub fn Wall.typed(self) -> Text {
  var text = ""
  for index, cue in @cues {
    text += "cue c{index}\n"
    if cue.from is some(base) { text += "  from c{base}\n" }
    for want in cue.wants {
      (x, y) = middle_of(want.pixel)
      text += "  want {want.wanted} spot {x} {2.0 + y} 4\n"
      if want.weight != 1 { text += "  weight {want.weight}\n" }
    }

    if cue.scale is some(percent) { text += "  scale {percent}\n" }
    if cue.within is some(most) { text += "  within {most}\n" }
    for lamp, lock in cue.locks {
      if lock is some(level) { text += "  lock l{lamp} {level}\n" }
    }
  }

  for index, lamp in @lamps {
    aim = if lamp.side == 0.0 {
      "{lamp.across} 3 4 beam 170"
    } else {
      "{lamp.across + lamp.side} 3 1 beam 180"
    }

    text += """
      lamp l{index} at {lamp.across} 3 1 aim {aim} soft 0 power {lamp.power}
        filter f{index} range {lamp.low} {lamp.high}
        {if lamp.is_locked { "lock" } else { "level" }} {lamp.rest}
      filter f{index} {percents(lamp.filter)}

      """
  }

  text + """
    seat at 0 2 3.2 aim 0 2 4 angle 90
    stage size 8 4 4 floor paint backdrop paint
    fabric paint {percents(@paint)}
    full {@full}
    """
}

fn percents(shares: Spectrum) -> Text { shares.map(share => "{share}").join(" ") }

fn Lamp.faces(self, pixel: Int) -> Bool { @side * (middle_of(pixel).0 - @across) >= 0.0 }

pub fn Wall.color_at(self, pixel: Int, levels: [Int]) -> Color {
  (x, y) = middle_of(pixel)
  var total = color.black
  for at, lamp in @lamps {
    if not lamp.faces(pixel) { continue }

    var light = spectrum.white
    for band in 0..8 {
      light[band] = Energy(light[band] / 10_000 * lamp.filter[band] * @paint[band])
    }

    distance = (x - lamp.across).hypot(y - 1.0).hypot(3.0)
    strength = F64(lamp.power) / 100.0 * F64(levels[at]) / F64(@full)
    total += color.of_light(light) * (strength * (6.0 / distance).powi(2) * 3.0 / distance)
  }

  total
}

fn Lamp.levels(self) -> List<Int> { List.filled_by(@high - @low + 1, step => @low + step) }

// Returns the lamp's level that's nearest to this percentage of `whole`, or the higher of two.
fn Lamp.nearest_to(self, percent: Int, whole: Int) -> Int {
  @levels().min_by(level => ((100 * level - percent * whole).abs(), -level))
    else panic("a range is never empty")
}

// Returns every mix that the cue allows. `on_sheet` has the levels that were printed for each cue.
pub fn Wall.mixes(self, cue: Cue, on_sheet: [List<Int>]) -> List<List<Int>> {
  var mixes: List<List<Int>> = [[]]
  for at, lamp in @lamps {
    adds_light = List.filled_by(8, band => lamp.filter[band] * @paint[band]).sum() > 0
      and cue.wants.any(want => lamp.faces(want.pixel))
    is_free = adds_light and not @is_locked(cue, at)
    unscaled = if cue.from is some(base) { on_sheet[base][at] } else { lamp.rest }
    rest = if cue.scale is some(percent) and not lamp.is_locked {
      lamp.nearest_to(percent, unscaled)
    } else {
      unscaled
    }

    allowed = lamp.levels().filter(level => {
      if is_free {
        (level - rest).abs() <= (cue.within else @full)
      } else {
        level == (cue.locks[at] else rest)
      }
    })

    mixes = mixes.flat_map(mix => allowed.map(level => mix + [level]))
  }

  mixes
}

fn Wall.is_locked(self, cue: Cue, lamp: Int) -> Bool {
  @lamps[lamp].is_locked or cue.locks[lamp] is not none
}

fn Wall.miss(self, want: Want, levels: [Int]) -> F64 {
  color.difference(@color_at(want.pixel, levels), color.of_screen(want.wanted))
}

pub fn Wall.total(self, cue: Cue, levels: [Int]) -> F64 {
  cue.wants.sum(want => F64(want.weight) * @miss(want, levels))
}

// Returns the lines that the sheet should have for a cue, if these levels are the closest of the
// mixes.
pub fn Wall.printed(self, index: Int, levels: [Int], mixes: [List<Int>]) -> List<Text> {
  cue = @cues[index]
  settings = List.filled_by(@lamps.size, at => {
    "l{at} {levels[at]}{if @is_locked(cue, at) { " (locked)" } else { "" }}"
  })

  var lines: List<Text> = ["Cue {index + 1}: c{index}", "  Levels    {settings.join(", ")}"]
  if cue.from is some(base) { lines.push("  From      Cue {base + 1}: c{base}") }
  if cue.scale is some(percent) { lines.push("  Scale     {percent}%") }
  for want in cue.wants {
    (achieved, miss) = (@color_at(want.pixel, levels), @miss(want, levels))
    remark = if achieved.is_beyond_screen() { " (beyond a screen)" } else { "" }
    excuse = if mixes.any(mix => @miss(want, mix) <= 2.3) { "traded off" } else { "out of reach" }
    lines += [
      "  Wanted    {want.wanted} on backdrop",
      "  Achieved  {achieved.on_screen()}{remark}",
      "  Miss      ΔE {miss.to_fixed(1)}, {if miss <= 2.3 { "reached" } else { excuse }}",
    ]
  }

  if cue.wants.size > 1 {
    lines.push("  Total     ΔE {@total(cue, levels).to_fixed(1)}")
  }

  lines
}

// Returns a show with few enough mixes to try them all. On a fine desk, a level adds very little.
pub fn small(seed: u32) -> Wall {
  var rng = random.new(seed)
  full = [1, 5, 10, 100, 255, 65_535][rng.below(6)]
  lamps = List.filled_by(1 + rng.below(4), _ => {
    low = rng.below(full + 1)
    high = min(low + rng.below(7), full)
    side = [0.0, 0.0, 0.0, 1.0, -1.0][rng.below(5)]
    Lamp {
      across: if side == 0.0 { F64(rng.below(7) - 3) } else { 0.0 },
      side,
      power: [1, 5, 15, 30, 80][rng.below(5)],
      filter: any_spectrum(edit rng),
      low,
      high,
      rest: low + rng.below(high - low + 1),
      is_locked: rng.below(5) == 0,
    }
  })

  rig = Wall { full, paint: any_spectrum(edit rng), lamps, cues: [] }
  Wall { ..rig, cues: List.filled_by(3, index => any_cue(rig, index, edit rng)) }
}

// Some have only short or only long waves, so that a lamp may add nothing to the wall.
fn any_spectrum(edit rng: Rng) -> Spectrum {
  (first, end) = [(0, 8), (0, 8), (0, 4), (4, 8)][rng.below(4)]
  var shares: Spectrum = [0; 8]
  for band in first..end { shares[band] = Percent(rng.below(101)) }
  shares
}

fn any_cue(rig: Wall, index: Int, edit rng: Rng) -> Cue {
  levels = rig.lamps.map(lamp => {
    if lamp.is_locked { lamp.rest } else { lamp.low + rng.below(lamp.high - lamp.low + 1) }
  })

  Cue {
    locks: levels.map(level => if rng.below(4) == 0 { some(level) } else { none }),
    wants: List.filled_by([0, 1, 1, 2, 2, 4][rng.below(6)], _ => any_want(rig, levels, edit rng)),
    from: if index > 0 and rng.below(2) == 0 { rng.below(index) } else { none },
    scale: if rng.below(2) == 0 { any_scale(edit rng) } else { none },
    within: if rng.below(3) == 0 { rng.below(min(rig.full, 3) + 1) } else { none },
  }
}

// The ranges are narrow, so it takes a scale near 100 to stay inside most of them.
fn any_scale(edit rng: Rng) -> Int {
  [0, 50, 150, 200, rng.below(201), 95 + rng.below(11), 95 + rng.below(11)][rng.below(7)]
}

// It's a color that the lamps nearly make at these levels, or any at all.
fn any_want(rig: Wall, levels: [Int], edit rng: Rng) -> Want {
  pixel = rng.below(pixels)
  wanted = if rng.below(2) == 0 {
    (rig.color_at(pixel, levels) * (1.0 + rng.float() / 5.0)).on_screen()
  } else {
    colors.rgb(u8(rng.below(256)), u8(rng.below(256)), u8(rng.below(256)))
  }

  Want { wanted, pixel, weight: [1, 1, 2, 100][rng.below(4)] }
}

// Returns a show with far too many mixes to search, and the one that its cue's color was taken
// from.
pub fn crowded(seed: u32) -> (Wall, List<Int>) {
  var rng = random.new(seed)
  lamps = List.filled_by(24, _ => {
    Lamp { across: 0.0, power: 2, filter: any_spectrum(edit rng), low: 0, high: 1, rest: 0 }
  })

  rig = Wall { full: 1, paint: spectrum.flat, lamps, cues: [] }
  known = lamps.map(_ => Int(rng.below(2)))
  cue = Cue {
    locks: List.filled(lamps.size, none),
    wants: [Want { wanted: rig.color_at(0, known).on_screen(), pixel: 0 }],
  }

  (Wall { ..rig, cues: [cue] }, known)
}
