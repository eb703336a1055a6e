// A plain model of the whole command, for shows in which hard-edged lamps light a bare wall. The
// light there has a formula, so this shares only the color module with the program.
import colors
import random { Rng }
import ./color { Color }
import ./spectrum { Energy, Percent, Spectrum }

// A lamp hangs 3 m from the wall and faces it. Places are in meters from the middle of the view.
pub data Lamp {
  across: F64,
  power: Int,
  filter: Spectrum,
  low: Int,
  high: Int,
  rest: Int,
  is_locked: Bool = false,
}

// There's a lock or none for each lamp. The spot is the middle of a pixel.
pub data Cue { locks: List<Int?>, wanted: colors.Color?, pixel: Int }

pub data Wall { full: Int, paint: Spectrum, lamps: List<Lamp>, cues: List<Cue> }

// A picture has 16 by 9 pixels, each 10 cm wide.
pub const pixels = 144

fn middle_of(pixel: Int) -> (F64, F64) {
  ((F64(pixel % 16) - 7.5) / 10.0, (4.0 - F64(pixel / 16)) / 10.0)
}

// Entries come before the ones that they refer to, since any order has to work.
pub fn Wall.typed(self) -> Text {
  var text = ""
  for index, cue in @cues {
    text += "cue c{index}\n"
    (x, y) = middle_of(cue.pixel)
    if cue.wanted is some(wanted) { text += "  want {wanted} spot {x} {2.0 + y} 4\n" }
    for lamp, lock in cue.locks {
      if lock is some(level) { text += "  lock l{lamp} {level}\n" }
    }
  }

  for index, lamp in @lamps {
    text += """
      lamp l{index} at {lamp.across} 3 1 aim {lamp.across} 3 4 beam 170 soft 0 power {lamp.power}
        filter f{index} range {lamp.low} {lamp.high}
        {if lamp.is_locked { "lock" } else { "level" }} {lamp.rest}
      filter f{index} {percents(lamp.filter)}

      """
  }

  text + """
    seat at 0 2 3.2 aim 0 2 4 angle 90
    stage size 8 4 4 floor paint backdrop paint
    fabric paint {percents(@paint)}
    full {@full}
    """
}

fn percents(shares: Spectrum) -> Text { shares.map(share => "{share}").join(" ") }

pub fn Wall.color_at(self, pixel: Int, levels: [Int]) -> Color {
  (x, y) = middle_of(pixel)
  var total = color.black
  for at, lamp in @lamps {
    var light = spectrum.white
    for band in 0..8 {
      light[band] = Energy(light[band] / 10_000 * lamp.filter[band] * @paint[band])
    }

    distance = (x - lamp.across).hypot(y - 1.0).hypot(3.0)
    strength = F64(lamp.power) / 100.0 * F64(levels[at]) / F64(@full)
    total += color.of_light(light) * (strength * (6.0 / distance).powi(2) * 3.0 / distance)
  }

  total
}

// Returns a show with few enough mixes to try them all. Some lamps are too faint to see alone.
pub fn small(seed: u32) -> Wall {
  var rng = random.new(seed)
  full = [1, 5, 10, 100, 255, 65_535][rng.below(6)]
  lamps = List.filled_by(1 + rng.below(4), _ => {
    low = rng.below(full + 1)
    high = min(low + rng.below(7), full)
    Lamp {
      across: F64(rng.below(7) - 3),
      power: [1, 5, 15, 30, 80][rng.below(5)],
      filter: any_spectrum(edit rng),
      low,
      high,
      rest: low + rng.below(high - low + 1),
      is_locked: rng.below(5) == 0,
    }
  })

  cues = List.filled_by(3, _ => any_cue(lamps, edit rng))
  Wall { full, paint: any_spectrum(edit rng), lamps, cues }
}

// Some have only short or only long waves, so that a lamp may add nothing to the wall.
fn any_spectrum(edit rng: Rng) -> Spectrum {
  (first, end) = [(0, 8), (0, 8), (0, 4), (4, 8)][rng.below(4)]
  var shares: Spectrum = [0; 8]
  for band in first..end { shares[band] = Percent(rng.below(101)) }
  shares
}

fn any_cue(lamps: [Lamp], edit rng: Rng) -> Cue {
  var cue = Cue { locks: [], wanted: none, pixel: rng.below(pixels) }
  for lamp in lamps {
    level = if lamp.is_locked { lamp.rest } else { lamp.low + rng.below(lamp.high - lamp.low + 1) }
    cue.locks.push(if rng.below(4) == 0 { level } else { none })
  }

  if rng.below(4) > 0 {
    cue.wanted = colors.rgb(u8(rng.below(256)), u8(rng.below(256)), u8(rng.below(256)))
  }

  cue
}
