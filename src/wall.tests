// A plain model of the whole command, for shows in which hard-edged lamps light a bare wall. The
// light there has a formula, so this shares only the color module with the program.
import colors
import random { Rng }
import ./color { Color }
import ./spectrum { Energy, Percent, Spectrum }

// A lamp hangs 3 m from the wall and faces it. Places are in meters from the middle of the view.
pub data Lamp {
  across: F64,
  power: Int,
  filter: Spectrum,
  low: Int,
  high: Int,
  rest: Int,
  is_locked: Bool = false,
}

// There's a lock or none for each lamp. The spot is the middle of a pixel.
pub data Cue { locks: List<Int?>, wanted: colors.Color?, pixel: Int }

pub data Wall { full: Int, paint: Spectrum, lamps: List<Lamp>, cues: List<Cue> }

// A picture has 16 by 9 pixels, each 10 cm wide.
pub const pixels = 144

fn middle_of(pixel: Int) -> (F64, F64) {
  ((F64(pixel % 16) - 7.5) / 10.0, (4.0 - F64(pixel / 16)) / 10.0)
}

// Entries come before the ones that they refer to, since any order has to work.
pub fn Wall.typed(self) -> Text {
  var text = ""
  for index, cue in @cues {
    text += "cue c{index}\n"
    (x, y) = middle_of(cue.pixel)
    if cue.wanted is some(wanted) { text += "  want {wanted} spot {x} {2.0 + y} 4\n" }
    for lamp, lock in cue.locks {
      if lock is some(level) { text += "  lock l{lamp} {level}\n" }
    }
  }

  for index, lamp in @lamps {
    text += """
      lamp l{index} at {lamp.across} 3 1 aim {lamp.across} 3 4 beam 170 soft 0 power {lamp.power}
        filter f{index} range {lamp.low} {lamp.high}
        {if lamp.is_locked { "lock" } else { "level" }} {lamp.rest}
      filter f{index} {percents(lamp.filter)}

      """
  }

  text + """
    seat at 0 2 3.2 aim 0 2 4 angle 90
    stage size 8 4 4 floor paint backdrop paint
    fabric paint {percents(@paint)}
    full {@full}
    """
}

fn percents(shares: Spectrum) -> Text { shares.map(share => "{share}").join(" ") }

pub fn Wall.color_at(self, pixel: Int, levels: [Int]) -> Color {
  (x, y) = middle_of(pixel)
  var total = color.black
  for at, lamp in @lamps {
    var light = spectrum.white
    for band in 0..8 {
      light[band] = Energy(light[band] / 10_000 * lamp.filter[band] * @paint[band])
    }

    distance = (x - lamp.across).hypot(y - 1.0).hypot(3.0)
    strength = F64(lamp.power) / 100.0 * F64(levels[at]) / F64(@full)
    total += color.of_light(light) * (strength * (6.0 / distance).powi(2) * 3.0 / distance)
  }

  total
}

// Returns every mix that the cue allows.
pub fn Wall.mixes(self, cue: Cue) -> List<List<Int>> {
  var mixes: List<List<Int>> = [[]]
  for at, lamp in @lamps {
    adds_light = List.filled_by(8, band => lamp.filter[band] * @paint[band]).sum() > 0
    is_free = cue.wanted is not none and adds_light and not @is_locked(cue, at)
    held = cue.locks[at] else lamp.rest
    (low, high) = if is_free { (lamp.low, lamp.high) } else { (held, held) }
    mixes = mixes.flat_map(mix => List.filled_by(high - low + 1, step => mix + [low + step]))
  }

  mixes
}

fn Wall.is_locked(self, cue: Cue, lamp: Int) -> Bool {
  @lamps[lamp].is_locked or cue.locks[lamp] is not none
}

pub fn Wall.miss(self, cue: Cue, levels: [Int]) -> F64 {
  wanted = cue.wanted else return 0.0
  color.difference(@color_at(cue.pixel, levels), color.of_screen(wanted))
}

// Returns the lines that the sheet should have for a cue, if these levels are the closest.
pub fn Wall.printed(self, index: Int, levels: [Int]) -> List<Text> {
  cue = @cues[index]
  settings = List.filled_by(@lamps.size, at => {
    "l{at} {levels[at]}{if @is_locked(cue, at) { " (locked)" } else { "" }}"
  })

  heading: List<Text> = ["Cue {index + 1}: c{index}", "  Levels    {settings.join(", ")}"]
  wanted = cue.wanted else return heading
  (achieved, miss) = (@color_at(cue.pixel, levels), @miss(cue, levels))
  remark = if achieved.is_beyond_screen() { " (beyond a screen)" } else { "" }
  heading + [
    "  Wanted    {wanted} on backdrop",
    "  Achieved  {achieved.on_screen()}{remark}",
    "  Miss      ΔE {miss.to_fixed(1)}, {if miss <= 2.3 { "reached" } else { "out of reach" }}",
  ]
}

// Returns a show with few enough mixes to try them all. On a fine desk, a level adds very little.
pub fn small(seed: u32) -> Wall {
  var rng = random.new(seed)
  full = [1, 5, 10, 100, 255, 65_535][rng.below(6)]
  lamps = List.filled_by(1 + rng.below(4), _ => {
    low = rng.below(full + 1)
    high = min(low + rng.below(7), full)
    Lamp {
      across: F64(rng.below(7) - 3),
      power: [1, 5, 15, 30, 80][rng.below(5)],
      filter: any_spectrum(edit rng),
      low,
      high,
      rest: low + rng.below(high - low + 1),
      is_locked: rng.below(5) == 0,
    }
  })

  rig = Wall { full, paint: any_spectrum(edit rng), lamps, cues: [] }
  Wall { ..rig, cues: List.filled_by(3, _ => any_cue(rig, edit rng)) }
}

// Some have only short or only long waves, so that a lamp may add nothing to the wall.
fn any_spectrum(edit rng: Rng) -> Spectrum {
  (first, end) = [(0, 8), (0, 8), (0, 4), (4, 8)][rng.below(4)]
  var shares: Spectrum = [0; 8]
  for band in first..end { shares[band] = Percent(rng.below(101)) }
  shares
}

// It wants no color, one that the lamps can nearly make, or any at all.
fn any_cue(rig: Wall, edit rng: Rng) -> Cue {
  levels = rig.lamps.map(lamp => {
    if lamp.is_locked { lamp.rest } else { lamp.low + rng.below(lamp.high - lamp.low + 1) }
  })

  pixel = rng.below(pixels)
  wanted: colors.Color? = match rng.below(5) {
    0 => none
    1 | 2 => (rig.color_at(pixel, levels) * (1.0 + rng.float() / 5.0)).on_screen()
    else => colors.rgb(u8(rng.below(256)), u8(rng.below(256)), u8(rng.below(256)))
  }

  Cue {
    locks: levels.map(level => if rng.below(4) == 0 { some(level) } else { none }),
    wanted,
    pixel,
  }
}

// Returns a show with far too many mixes to search, and the one that its cue's color was taken
// from.
pub fn crowded(seed: u32) -> (Wall, List<Int>) {
  var rng = random.new(seed)
  lamps = List.filled_by(24, _ => {
    Lamp { across: 0.0, power: 2, filter: any_spectrum(edit rng), low: 0, high: 1, rest: 0 }
  })

  rig = Wall { full: 1, paint: spectrum.flat, lamps, cues: [] }
  known = lamps.map(_ => Int(rng.below(2)))
  cue = Cue {
    locks: List.filled(lamps.size, none),
    wanted: rig.color_at(0, known).on_screen(),
    pixel: 0,
  }

  (Wall { ..rig, cues: [cue] }, known)
}
