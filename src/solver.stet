// Finds the whole-number levels that bring a spot closest to a wanted color, by branch and bound.
import ./color { Color }
import ./dimmer { Level, Span }
import ./mixing { Mixer, is_within }

// No allowed levels miss by less than `least_miss`. That's these levels' own miss, unless the
// search ran out of splits.
pub data Solution { levels: List<Level>, least_miss: F64 }

// Exact answers are as hard as subset sum, so with many lamps the search has to stop somewhere.
const usual_splits = 100_000

// A choice of levels for each lamp. None of its mixes misses by less than `floor`.
data Region { spans: List<Span>, floor: F64, middle_miss: F64 }

// When the color is in reach, many floors are 0, and the regions' middles break the tie.
fn is_more_promising(first: Region, second: Region) -> Bool {
  (first.floor, first.middle_miss) < (second.floor, second.middle_miss)
}

spec fn is_inside(part: [Span], whole: [Span]) -> Bool {
  part.size == whole.size and every lamp in 0..whole.size {
    whole[lamp].low <= part[lamp].low and part[lamp].high <= whole[lamp].high
  }
}

pub fn solve(mixer: Mixer, spans: [Span], max_splits: Size = usual_splits) -> Solution {
  claim is_within(result.levels, spans)

  var best = first_guess(mixer, spans)
  var best_miss = mixer.miss_at(best), waiting = Heap<Region>()
  waiting.push(survey(mixer, spans), is_more_promising)
  for _ in 0..max_splits {
    invariant is_within(best, spans)
    invariant every region in waiting.items() { is_inside(region.spans, spans) }

    region = waiting.pop(is_more_promising) else break
    if region.floor >= best_miss { break }

    for half in halves(mixer, region.spans) {
      invariant every other in waiting.items() { is_inside(other.spans, spans) }

      part = survey(mixer, half)
      if part.middle_miss < best_miss {
        best = middles(half)
        best_miss = part.middle_miss
      }

      if part.floor < best_miss { waiting.push(part, is_more_promising) }
    }
  }

  Solution { levels: best, least_miss: min(best_miss, waiting.peek()?.floor else best_miss) }
}

// An estimate can settle in the wrong valley, so this starts from three places.
fn first_guess(mixer: Mixer, spans: [Span]) -> List<Level> {
  claim is_within(result, spans)

  var best = mixer.estimate(spans, middles(spans))
  for start in [spans.map(span => span.low), spans.map(span => span.high)] {
    guess = mixer.estimate(spans, start)
    if mixer.miss_at(guess) < mixer.miss_at(best) { best = guess }
  }

  best
}

fn middles(spans: [Span]) -> List<Level> {
  claim is_within(result, spans)

  spans.map(span => span.middle())
}

// Splits the span that changes the color most. A single mix has no halves.
fn halves(mixer: Mixer, spans: [Span]) -> List<List<Span>> {
  claim every half in result { is_inside(half, spans) }

  middle = mixer.color_at(middles(spans))
  var widest: Size? = none, widest_effect = -1.0
  for lamp, span in spans {
    if span.low == span.high { continue }
    effect = middle.lab_change(mixer.steps[lamp]).length() * F64(span.high - span.low)
    if effect > widest_effect {
      widest = lamp
      widest_effect = effect
    }
  }

  lamp = widest else return []
  var lower = copy spans, upper = copy spans
  lower[lamp].high = spans[lamp].middle()
  upper[lamp].low = spans[lamp].middle() + 1
  [lower, upper]
}

// A miss is at least its own length along any one direction in CIELAB, and this takes the direction
// in which the region's middle misses. That length is a weighted sum of the curves of x, y and z.
// With a straight line under each term, it's linear in the levels, and so least at a corner.
fn survey(mixer: Mixer, spans: [Span]) -> Region {
  claim result.spans == spans

  var darkest = color.black, middle = color.black, brightest = color.black
  for lamp, span in spans {
    darkest += mixer.steps[lamp] * F64(span.low)
    middle += mixer.steps[lamp] * F64(span.middle())
    brightest += mixer.steps[lamp] * F64(span.high)
  }

  error = middle.lab() - mixer.wanted.lab()
  along = error.normalize_or_zero()
  x = line_under(along.dot(color.opponents(1.0, 0.0, 0.0)), darkest.x, middle.x, brightest.x)
  y = line_under(along.dot(color.opponents(0.0, 1.0, 0.0)), darkest.y, middle.y, brightest.y)
  z = line_under(along.dot(color.opponents(0.0, 0.0, 1.0)), darkest.z, middle.z, brightest.z)
  var floor = error.length() - x.gap - y.gap - z.gap
  for lamp, span in spans {
    step = mixer.steps[lamp]
    slope = x.slope * step.x + y.slope * step.y + z.slope * step.z
    corner = if slope > 0.0 { span.low } else { span.high }
    floor += slope * (F64(corner) - F64(span.middle()))
  }

  Region { spans, floor: max(floor, 0.0), middle_miss: error.length() }
}

// `gap` is how far under the weighted curve the line is, at the middle.
data Line { slope: F64, gap: F64 }

// Returns a line that stays under `weight * curve` from `low` to `high`. The curve is concave, so
// that's its chord for a positive weight, and a tangent for a negative one.
fn line_under(weight: F64, low: F64, middle: F64, high: F64) -> Line {
  if weight <= 0.0 or low == high {
    return Line { slope: weight * color.curve_slope(middle), gap: 0.0 }
  }

  slope = (color.curve(high) - color.curve(low)) / (high - low)
  chord = color.curve(low) + slope * (middle - low)
  Line { slope: weight * slope, gap: weight * (color.curve(middle) - chord) }
}
