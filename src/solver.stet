// Finds the whole-number levels that bring a spot closest to a wanted color, by branch and bound.
import ./color { Color }
import ./dimmer { Level, Span }
import ./mixing { Mixer, is_within }

// No allowed levels miss by less than `least_miss`. That's these levels' own miss, unless the
// search ran out of splits.
pub data Solution { levels: List<Level>, least_miss: F64 }

// Exact answers are as hard as subset sum, so with many lamps the search has to stop somewhere.
const usual_splits = 100_000

// A choice of levels for each lamp. None of its mixes misses by less than `floor`.
data Region { spans: List<Span>, floor: F64, middle_miss: F64 }

// When the color is in reach, many floors are 0, and the regions' middles break the tie.
fn is_more_promising(first: Region, second: Region) -> Bool {
  (first.floor, first.middle_miss) < (second.floor, second.middle_miss)
}

spec fn is_inside(part: [Span], whole: [Span]) -> Bool {
  part.size == whole.size and every lamp in 0..whole.size {
    whole[lamp].low <= part[lamp].low and part[lamp].high <= whole[lamp].high
  }
}

// No miss or floor in these spans is NaN, which can't be put in order.
spec fn has_no_nan(mixer: Mixer, spans: [Span]) -> Bool {
  spans.size == mixer.steps.size
    and (every levels: List<Level> {
      if is_within(levels, spans) { not mixer.miss_at(levels).is_nan() }
    })
    and every part: List<Span> {
      if is_inside(part, spans) { not survey(mixer, part).floor.is_nan() }
    }
}

// The mix misses by at least this much, or lies in a region whose floor says that it does.
spec fn is_ruled_out(mixer: Mixer, levels: List<Level>, least: F64) -> Bool {
  levels.size == mixer.steps.size
    and (mixer.miss_at(levels) >= least or any part: List<Span> {
      is_within(levels, part) and survey(mixer, part).floor >= least
    })
}

pub fn solve(mixer: Mixer, spans: [Span], max_splits: Size = usual_splits) -> Solution {
  claim is_within(result.levels, spans)

  // No mix is overlooked, even if the search is cut short. That floors are true is only tested.
  claim if has_no_nan(mixer, spans) {
    every levels: List<Level> {
      if is_within(levels, spans) { is_ruled_out(mixer, levels, result.least_miss) }
    }
  }

  guess = first_guess(mixer, spans)
  var search = Search { best_miss: mixer.miss_at(guess), best: guess, waiting: Heap() }
  search.consider(mixer, spans, spans)
  for _ in 0..max_splits {
    invariant search.keeps_to(spans)
    invariant if has_no_nan(mixer, spans) { search.is_in_order(mixer) }
    invariant if has_no_nan(mixer, spans) {
      every levels: List<Level> {
        if is_within(levels, spans) { search.covers(mixer, levels) }
      }
    }

    region = search.waiting.pop(is_more_promising) else break
    if region.floor >= search.best_miss { break }

    // A single mix has no halves, but it's the region's middle, which has been tried.
    prove if has_no_nan(mixer, spans) {
      is_surveyed(region, mixer) and region.middle_miss >= search.best_miss
    }

    prove if has_no_nan(mixer, spans) { mixer.miss_at(middles(region.spans)) >= search.best_miss }
    prove if has_no_nan(mixer, spans) {
      is_ruled_out(mixer, middles(region.spans), search.best_miss)
    }

    (lower, upper) = halves(mixer, region.spans) else continue
    search.consider(mixer, lower, spans)
    search.consider(mixer, upper, spans)
  }

  least_miss = min(search.best_miss, search.waiting.peek()?.floor else search.best_miss)
  Solution { levels: search.best, least_miss }
}

// The best mix so far, and the regions that may still hold a better one.
type Search { best: List<Level>, best_miss: F64, waiting: Heap<Region> }

spec fn Search.keeps_to(self, spans: [Span]) -> Bool {
  is_within(@best, spans) and every region in @waiting.items() { is_inside(region.spans, spans) }
}

spec fn Search.is_in_order(self, mixer: Mixer) -> Bool {
  is_heap(@waiting.items(), is_more_promising)
    and not @best_miss.is_nan()
    and every region in @waiting.items() {
      is_surveyed(region, mixer) and not region.floor.is_nan() and region.middle_miss >= @best_miss
    }
}

spec fn is_surveyed(region: Region, mixer: Mixer) -> Bool {
  region.spans.size == mixer.steps.size and identical(region, survey(mixer, region.spans))
}

spec fn Search.covers(self, mixer: Mixer, levels: List<Level>) -> Bool {
  is_ruled_out(mixer, levels, @best_miss)
    or any region in @waiting.items() { is_within(levels, region.spans) }
}

// Tries the middle of a part of the whole, and keeps the part if it may hold a closer mix.
fn Search.consider(edit self, mixer: Mixer, part: [Span], whole: [Span]) {
  proved require @keeps_to(whole) and is_inside(part, whole)
  proved require if has_no_nan(mixer, whole) { @is_in_order(mixer) }

  claim @keeps_to(whole)
  claim if has_no_nan(mixer, whole) { @is_in_order(mixer) }
  claim if has_no_nan(mixer, whole) {
    every levels: List<Level> {
      if is_within(levels, part) or (old self).covers(mixer, levels) { @covers(mixer, levels) }
    }
  }

  region = survey(mixer, part)
  prove if has_no_nan(mixer, whole) { not region.floor.is_nan() }
  prove if has_no_nan(mixer, whole) { not region.middle_miss.is_nan() }
  prove if has_no_nan(mixer, whole) { is_surveyed(region, mixer) }
  prove if has_no_nan(mixer, whole) {
    is_strict_weak_order(@waiting.items() + [region], is_more_promising)
  }

  if region.middle_miss < @best_miss {
    @best = middles(part)
    @best_miss = region.middle_miss
  }

  if region.floor < @best_miss { @waiting.push(region, is_more_promising) }
}

// An estimate can settle in the wrong valley, so this starts from three places.
fn first_guess(mixer: Mixer, spans: [Span]) -> List<Level> {
  claim is_within(result, spans)

  var best = mixer.estimate(spans, middles(spans))
  for start in [spans.map(span => span.low), spans.map(span => span.high)] {
    guess = mixer.estimate(spans, start)
    if mixer.miss_at(guess) < mixer.miss_at(best) { best = guess }
  }

  best
}

fn middles(spans: [Span]) -> List<Level> {
  claim is_within(result, spans)

  spans.map(span => span.middle())
}

// Splits the span that changes the color most. A single mix has no halves.
fn halves(mixer: Mixer, spans: [Span]) -> (List<Span>, List<Span>)? {
  claim if result is some((lower, upper)) { is_inside(lower, spans) and is_inside(upper, spans) }

  // No mix falls between the halves.
  claim every levels: List<Level> {
    if is_within(levels, spans) {
      match result {
        some((lower, upper)) => is_within(levels, lower) or is_within(levels, upper)
        none => levels == middles(spans)
      }
    }
  }

  middle = mixer.color_at(middles(spans))
  var widest: Size? = none, widest_effect = 0.0
  for lamp, span in spans {
    invariant if widest is none {
      every done in spans[..lamp] { done.low == done.high }
    }

    if span.low == span.high { continue }
    effect = middle.lab_change(mixer.steps[lamp]).length() * F64(span.high - span.low)
    if widest is none or effect > widest_effect {
      widest = lamp
      widest_effect = effect
    }
  }

  lamp = try widest
  var lower = copy spans, upper = copy spans
  lower[lamp].high = spans[lamp].middle()
  upper[lamp].low = spans[lamp].middle() + 1
  (lower, upper)
}

// A miss is at least its own length along any one direction in CIELAB, and this takes the direction
// in which the region's middle misses. That length is a weighted sum of the curves of x, y and z.
// With a straight line under each term, it's linear in the levels, and so least at a corner.
fn survey(mixer: Mixer, spans: [Span]) -> Region {
  require spans.size == mixer.steps.size

  claim never panics
  claim result.spans == spans
  claim spans.size <= mixer.steps.size
    and identical(result.middle_miss, mixer.miss_at(middles(spans)))

  var darkest = color.black, middle = color.black, brightest = color.black
  for lamp, span in spans {
    invariant identical(middle, mixing.mix_of_first(lamp, mixer.steps, middles(spans)))

    darkest += mixer.steps[lamp] * F64(span.low)
    middle += mixer.steps[lamp] * F64(span.middle())
    brightest += mixer.steps[lamp] * F64(span.high)
  }

  error = middle.lab() - mixer.wanted.lab()
  along = error.normalize_or_zero()
  x = line_under(along.dot(color.opponents(1.0, 0.0, 0.0)), darkest.x, middle.x, brightest.x)
  y = line_under(along.dot(color.opponents(0.0, 1.0, 0.0)), darkest.y, middle.y, brightest.y)
  z = line_under(along.dot(color.opponents(0.0, 0.0, 1.0)), darkest.z, middle.z, brightest.z)
  var floor = error.length() - x.gap - y.gap - z.gap
  for lamp, span in spans {
    step = mixer.steps[lamp]
    slope = x.slope * step.x + y.slope * step.y + z.slope * step.z
    corner = if slope > 0.0 { span.low } else { span.high }
    floor += slope * (F64(corner) - F64(span.middle()))
  }

  Region { spans, floor: max(floor, 0.0), middle_miss: error.length() }
}

// `gap` is how far under the weighted curve the line is, at the middle.
data Line { slope: F64, gap: F64 }

// Returns a line that stays under `weight * curve` from `low` to `high`. The curve is concave, so
// that's its chord for a positive weight, and a tangent for a negative one.
fn line_under(weight: F64, low: F64, middle: F64, high: F64) -> Line {
  if weight <= 0.0 or low == high {
    return Line { slope: weight * color.curve_slope(middle), gap: 0.0 }
  }

  slope = (color.curve(high) - color.curve(low)) / (high - low)
  chord = color.curve(low) + slope * (middle - low)
  Line { slope: weight * slope, gap: weight * (color.curve(middle) - chord) }
}
