// Finds the whole-number levels that bring spots closest to their wanted colors, by branch and
// bound. A total is the sum of the spots' weighted misses.
import ./color { Color }
import ./compromise
import ./dimmer { Level, Span }
import ./mixing { Mixer, are_in_spans, total_miss }

// No allowed levels give less than `least_total`. That's these levels' own total, unless the
// search ran out of splits.
pub data Solution { levels: List<Level>, least_total: F64 }

// Exact answers are as hard as subset sum, so with many lamps the search has to stop somewhere.
const usual_splits = 100_000

// A choice of levels for each lamp. None of its mixes totals less than `floor`, which README.md
// calls its lower bound.
data Region { spans: List<Span>, floor: F64, middle_total: F64 }

// When the color is in reach, many floors are 0, and the regions' middles break the tie.
fn is_more_promising(first: Region, second: Region) -> Bool {
  (first.floor, first.middle_total) < (second.floor, second.middle_total)
}

spec fn is_inside(part: [Span], whole: [Span]) -> Bool {
  part.size == whole.size and every lamp in 0..whole.size {
    whole[lamp].low <= part[lamp].low and part[lamp].high <= whole[lamp].high
  }
}

spec fn have_lamps(mixers: [Mixer], count: Int) -> Bool {
  every mixer in mixers { mixer.steps.size == count }
}

// No total or floor in these spans is NaN, which can't be put in order.
spec fn has_no_nan(mixers: [Mixer], spans: [Span]) -> Bool {
  have_lamps(mixers, spans.size)
    and (every levels: List<Level> {
      if are_in_spans(levels, spans) { not total_miss(mixers, levels).is_nan() }
    })
    and every part: List<Span> {
      if is_inside(part, spans) { not survey(mixers, part).floor.is_nan() }
    }
}

// The mix totals at least this much, or lies in a region whose floor says that it does.
spec fn is_ruled_out(mixers: [Mixer], levels: List<Level>, least: F64) -> Bool {
  have_lamps(mixers, levels.size)
    and (total_miss(mixers, levels) >= least or any part: List<Span> {
      are_in_spans(levels, part) and survey(mixers, part).floor >= least
    })
}

// No mix is overlooked, even if the search is cut short. That floors are true is only tested.
spec fn overlooks_no_mix(least_total: F64, mixers: [Mixer], spans: [Span]) -> Bool {
  if has_no_nan(mixers, spans) {
    every levels: List<Level> {
      if are_in_spans(levels, spans) { is_ruled_out(mixers, levels, least_total) }
    }
  } else {
    true
  }
}

// With a `threshold`, it stops as soon as it knows which side of that the least total is on. The
// levels aren't touched up, since that would change those of shows that are already planned.
pub fn solve_one(
  mixer: Mixer,
  spans: [Span],
  max_splits: Size = usual_splits,
  threshold: F64? = none,
) -> Solution {
  claim are_in_spans(result.levels, spans)
  claim overlooks_no_mix(result.least_total, [mixer], spans)

  guess = best_of(starts(spans).map(start => mixer.estimate(spans, start)), [mixer])
  search_from(guess, [mixer], spans, max_splits, threshold)
}

pub fn solve_several(mixers: [Mixer], spans: [Span], max_splits: Size = usual_splits) -> Solution {
  claim are_in_spans(result.levels, spans)
  claim overlooks_no_mix(result.least_total, mixers, spans)

  // No change to one lamp is overlooked either, up to a small gain.
  claim is_touched_up(mixers, spans, result.levels)

  found = search_from(first_compromise(mixers, spans), mixers, spans, max_splits, none)
  Solution { ..found, levels: touched_up(mixers, spans, found.levels) }
}

fn first_compromise(mixers: [Mixer], spans: [Span]) -> List<Level> {
  claim are_in_spans(result, spans)

  best_of(starts(spans).map(start => compromise.estimate(mixers, spans, start)), mixers)
}

// An estimate can settle in the wrong valley, so one is made from each of three places.
fn starts(spans: [Span]) -> List<List<Level>> {
  [middles(spans), spans.map(span => span.low), spans.map(span => span.high)]
}

fn best_of(guesses: [List<Level>], mixers: [Mixer]) -> List<Level> {
  guesses.min_by(guess => total_miss(mixers, guess)) else panic("each start gives a guess")
}

fn search_from(
  take guess: List<Level>,
  mixers: [Mixer],
  spans: [Span],
  max_splits: Size,
  threshold: F64?,
) -> Solution {
  proved require are_in_spans(guess, spans)

  claim are_in_spans(result.levels, spans)
  claim overlooks_no_mix(result.least_total, mixers, spans)

  var search = Search { best_total: total_miss(mixers, guess), best: guess, waiting: Heap() }
  search.consider(mixers, spans, spans)
  for _ in 0..max_splits {
    invariant search.keeps_to(spans)
    invariant if has_no_nan(mixers, spans) { search.is_in_order(mixers) }
    invariant if has_no_nan(mixers, spans) {
      every levels: List<Level> {
        if are_in_spans(levels, spans) { search.covers(mixers, levels) }
      }
    }

    if threshold is some(bar) and (search.best_total <= bar or search.least_total() > bar) { break }

    region = search.waiting.pop(is_more_promising) else break
    if region.floor >= search.best_total { break }

    // A single mix has no halves, but it's the region's middle, which has been tried.
    prove if has_no_nan(mixers, spans) {
      is_surveyed(region, mixers) and region.middle_total >= search.best_total
    }

    prove if has_no_nan(mixers, spans) {
      total_miss(mixers, middles(region.spans)) >= search.best_total
    }

    prove if has_no_nan(mixers, spans) {
      is_ruled_out(mixers, middles(region.spans), search.best_total)
    }

    (lower, upper) = halves(mixers, region.spans) else continue
    search.consider(mixers, lower, spans)
    search.consider(mixers, upper, spans)
  }

  Solution { least_total: search.least_total(), levels: search.best }
}

// Chasing smaller gains than this could take very long on a fine desk.
const least_gain = 0.01

// No mix in these spans totals less than the bar, if floors are true.
spec fn has_none_under(bar: F64, mixers: [Mixer], spans: [Span]) -> Bool {
  have_lamps(mixers, spans.size) and every levels: List<Level> {
    if are_in_spans(levels, spans) and total_miss(mixers, levels) < bar {
      is_ruled_out(mixers, levels, bar)
    }
  }
}

spec fn is_touched_up(mixers: [Mixer], spans: [Span], levels: [Level]) -> Bool {
  levels.size == spans.size and have_lamps(mixers, spans.size) and every lamp in 0..spans.size {
    has_none_under(total_miss(mixers, levels) - 0.01, mixers, freeing(lamp, spans, levels))
  }
}

// Moves one lamp at a time, for as long as any level of any lamp gains enough.
fn touched_up(mixers: [Mixer], spans: [Span], take levels: List<Level>) -> List<Level> {
  proved require are_in_spans(levels, spans)

  claim are_in_spans(result, spans) and is_touched_up(mixers, spans, result)

  while with_one_moved(mixers, spans, levels) is some(closer) { levels = closer }

  levels
}

fn with_one_moved(mixers: [Mixer], spans: [Span], levels: [Level]) -> List<Level>? {
  proved require are_in_spans(levels, spans)

  claim if result is some(closer) { are_in_spans(closer, spans) }
  claim if result is none { is_touched_up(mixers, spans, levels) }

  bar = total_miss(mixers, levels) - least_gain
  for lamp in 0..spans.size {
    if any_mix_under(bar, mixers, freeing(lamp, spans, levels)) is some(closer) { return closer }
  }

  none
}

// Returns spans that hold every other lamp at its level.
fn freeing(lamp: Int, spans: [Span], levels: [Level]) -> List<Span> {
  require levels.size == spans.size

  claim never panics

  List.filled_by(spans.size, at => if at == lamp { spans[at] } else { Span.only(levels[at]) })
}

fn any_mix_under(bar: F64, mixers: [Mixer], spans: [Span]) -> List<Level>? {
  claim if result is some(levels) { are_in_spans(levels, spans) }
  claim if result is none { has_none_under(bar, mixers, spans) }

  region = survey(mixers, spans)
  if region.floor >= bar { return none }
  if region.middle_total < bar { return middles(spans) }

  (lower, upper) = try halves(mixers, spans)
  any_mix_under(bar, mixers, lower) else any_mix_under(bar, mixers, upper)
}

// The best mix so far, and the regions that may still hold a better one.
type Search { best: List<Level>, best_total: F64, waiting: Heap<Region> }

fn Search.least_total(self) -> F64 { min(@best_total, @waiting.peek()?.floor else @best_total) }

spec fn Search.keeps_to(self, spans: [Span]) -> Bool {
  are_in_spans(@best, spans) and every region in @waiting.items() { is_inside(region.spans, spans) }
}

spec fn Search.is_in_order(self, mixers: [Mixer]) -> Bool {
  is_heap(@waiting.items(), is_more_promising)
    and not @best_total.is_nan()
    and every region in @waiting.items() {
      is_surveyed(region, mixers)
        and not region.floor.is_nan()
        and region.middle_total >= @best_total
    }
}

spec fn is_surveyed(region: Region, mixers: [Mixer]) -> Bool {
  have_lamps(mixers, region.spans.size) and identical(region, survey(mixers, region.spans))
}

spec fn Search.covers(self, mixers: [Mixer], levels: List<Level>) -> Bool {
  is_ruled_out(mixers, levels, @best_total)
    or any region in @waiting.items() { are_in_spans(levels, region.spans) }
}

// Tries the middle of a part of the whole, and keeps the part if it may hold a closer mix.
fn Search.consider(edit self, mixers: [Mixer], part: [Span], whole: [Span]) {
  proved require @keeps_to(whole) and is_inside(part, whole)
  proved require if has_no_nan(mixers, whole) { @is_in_order(mixers) }

  claim @keeps_to(whole)
  claim if has_no_nan(mixers, whole) { @is_in_order(mixers) }
  claim if has_no_nan(mixers, whole) {
    every levels: List<Level> {
      if are_in_spans(levels, part) or (old self).covers(mixers, levels) { @covers(mixers, levels) }
    }
  }

  region = survey(mixers, part)
  prove if has_no_nan(mixers, whole) { not region.floor.is_nan() }
  prove if has_no_nan(mixers, whole) { not region.middle_total.is_nan() }
  prove if has_no_nan(mixers, whole) { is_surveyed(region, mixers) }
  prove if has_no_nan(mixers, whole) {
    is_strict_weak_order(@waiting.items() + [region], is_more_promising)
  }

  if region.middle_total < @best_total {
    @best = middles(part)
    @best_total = region.middle_total
  }

  if region.floor < @best_total { @waiting.push(region, is_more_promising) }
}

fn middles(spans: [Span]) -> List<Level> {
  claim are_in_spans(result, spans)

  spans.map(span => span.middle())
}

// Splits the span that changes the colors most. A single mix has no halves.
fn halves(mixers: [Mixer], spans: [Span]) -> (List<Span>, List<Span>)? {
  claim if result is some((lower, upper)) { is_inside(lower, spans) and is_inside(upper, spans) }

  // No mix falls between the halves.
  claim every levels: List<Level> {
    if are_in_spans(levels, spans) {
      match result {
        some((lower, upper)) => are_in_spans(levels, lower) or are_in_spans(levels, upper)
        none => levels == middles(spans)
      }
    }
  }

  effects = level_effects(mixers, middles(spans))
  var widest: Size? = none, widest_effect = 0.0
  for lamp, span in spans {
    invariant if widest is none {
      every done in spans[..lamp] { done.low == done.high }
    }

    if span.low == span.high { continue }
    effect = effects[lamp] * F64(span.high - span.low)
    if widest is none or effect > widest_effect {
      widest = lamp
      widest_effect = effect
    }
  }

  lamp = try widest
  var lower = copy spans, upper = copy spans
  lower[lamp].high = spans[lamp].middle()
  upper[lamp].low = spans[lamp].middle() + 1
  (lower, upper)
}

// Returns how much one more level of each lamp would change the colors.
fn level_effects(mixers: [Mixer], levels: [Level]) -> List<F64> {
  var effects = List.filled(levels.size, 0.0)
  for mixer in mixers {
    for lamp, change in mixer.color_at(levels).lab_changes(mixer.steps) {
      effects[lamp] += mixer.weight * change.length()
    }
  }

  effects
}

// The spots' planes add up to one that's under the total. So do just those that stay above 0, since
// no miss is negative. Either sum may give the higher floor.
fn survey(mixers: [Mixer], spans: [Span]) -> Region {
  require every mixer in mixers { mixer.steps.size == spans.size }

  claim never panics
  claim result.spans == spans
  claim identical(result.middle_total, total_miss(mixers, middles(spans)))

  planes = mixers.map(mixer => plane_under(mixer, spans))
  var middle_total = 0.0, all = 0.0, positive = 0.0
  for at, plane in planes {
    invariant identical(middle_total, mixing.total_of_first(at, mixers, middles(spans)))

    middle_total += mixers[at].weight * plane.middle_miss
    all += mixers[at].weight * plane.height
    if plane.is_positive { positive += mixers[at].weight * plane.height }
  }

  for lamp, span in spans {
    var slope_of_all = 0.0, slope_of_positive = 0.0
    for at, plane in planes {
      slope = mixers[at].weight * slope_along(mixers[at].steps[lamp], plane.slopes)
      slope_of_all += slope
      if plane.is_positive { slope_of_positive += slope }
    }

    all += drop_over(span, slope_of_all)
    positive += drop_over(span, slope_of_positive)
  }

  Region { spans, floor: max(all, positive), middle_total }
}

fn slope_along(step: Color, slopes: Color) -> F64 {
  slopes.x * step.x + slopes.y * step.y + slopes.z * step.z
}

// Returns the change from the span's middle to whichever end is downhill.
fn drop_over(span: Span, slope: F64) -> F64 {
  corner = if slope > 0.0 { span.low } else { span.high }
  slope * (F64(corner) - F64(span.middle()))
}

// A linear function that's under one spot's miss all through a region. `height` is its value at the
// middle.
data Plane { middle_miss: F64, height: F64, slopes: Color, is_positive: Bool }

// A miss is at least its own length along any one direction in CIELAB, and this takes the direction
// in which the region's middle misses. That length is a weighted sum of the curves of x, y and z.
// With a straight line under each term, it's linear in the levels.
fn plane_under(mixer: Mixer, spans: [Span]) -> Plane {
  require spans.size == mixer.steps.size

  claim never panics
  claim spans.size <= mixer.steps.size
    and identical(result.middle_miss, mixer.miss_at(middles(spans)))

  var darkest = color.black, middle = color.black, brightest = color.black
  for lamp, span in spans {
    invariant identical(middle, mixing.mix_of_first(lamp, mixer.steps, middles(spans)))

    darkest += mixer.steps[lamp] * F64(span.low)
    middle += mixer.steps[lamp] * F64(span.middle())
    brightest += mixer.steps[lamp] * F64(span.high)
  }

  error = middle.lab() - mixer.wanted.lab()
  along = error.normalize_or_zero()
  x = line_under(along.dot(color.opponents(1.0, 0.0, 0.0)), darkest.x, middle.x, brightest.x)
  y = line_under(along.dot(color.opponents(0.0, 1.0, 0.0)), darkest.y, middle.y, brightest.y)
  z = line_under(along.dot(color.opponents(0.0, 0.0, 1.0)), darkest.z, middle.z, brightest.z)
  height = error.length() - x.gap - y.gap - z.gap
  slopes = Color { x: x.slope, y: y.slope, z: z.slope }
  var lowest = height
  for lamp, span in spans {
    lowest += drop_over(span, slope_along(mixer.steps[lamp], slopes))
  }

  Plane { middle_miss: error.length(), height, slopes, is_positive: lowest > 0.0 }
}

// `gap` is how far under the weighted curve the line is, at the middle.
data Line { slope: F64, gap: F64 }

// Returns a line that stays under `weight * curve` from `low` to `high`. The curve is concave, so
// that's its chord for a positive weight, and a tangent for a negative one.
fn line_under(weight: F64, low: F64, middle: F64, high: F64) -> Line {
  if weight <= 0.0 or low == high {
    return Line { slope: weight * color.curve_slope(middle), gap: 0.0 }
  }

  slope = (color.curve(high) - color.curve(low)) / (high - low)
  chord = color.curve(low) + slope * (middle - low)
  Line { slope: weight * slope, gap: weight * (color.curve(middle) - chord) }
}
