// The lamps' light at one spot, and a quick way to mix it into nearly the color that's wanted.
import vectors { Vec3 }
import ./color { Color }
import ./dimmer { Level, Span }

// `steps` has the color that one level of each lamp adds to the spot. In a total, the miss counts
// `weight` times.
pub data Mixer { steps: List<Color>, wanted: Color, weight: F64 = 1.0 }

pub spec fn mix_of_first(count: Int, steps: [Color], levels: [Level]) -> Color {
  if count <= 0 or count > min(steps.size, levels.size) { return color.black }
  mix_of_first(count - 1, steps, levels) + steps[count - 1] * F64(levels[count - 1])
}

pub fn mix(steps: [Color], levels: [Level]) -> Color {
  require levels.size == steps.size

  claim never panics
  claim identical(result, mix_of_first(levels.size, steps, levels))

  var total = color.black
  for lamp, level in levels { total += steps[lamp] * F64(level) }
  total
}

pub fn Mixer.color_at(self, levels: [Level]) -> Color { mix(@steps, levels) }

pub fn Mixer.miss_at(self, levels: [Level]) -> F64 { color.difference(@color_at(levels), @wanted) }

pub spec fn total_of_first(count: Int, mixers: [Mixer], levels: [Level]) -> F64 {
  if count <= 0 or count > mixers.size { return 0.0 }
  last = mixers[count - 1]
  total_of_first(count - 1, mixers, levels)
    + last.weight * color.difference(mix_of_first(levels.size, last.steps, levels), last.wanted)
}

pub fn total_miss(mixers: [Mixer], levels: [Level]) -> F64 {
  require every mixer in mixers { mixer.steps.size == levels.size }

  claim never panics
  claim identical(result, total_of_first(mixers.size, mixers, levels))

  var total = 0.0
  for mixer in mixers { total += mixer.weight * mixer.miss_at(levels) }
  total
}

pub spec fn are_in_spans(levels: [Level], spans: [Span]) -> Bool {
  levels.size == spans.size and every lamp in 0..spans.size { spans[lamp].has(levels[lamp]) }
}

// Returns levels that come close, though others may come closer. It lets the levels be fractions,
// and then rounds the coarsest lamp first, so that the finer ones can make up for its rounding.
pub fn Mixer.estimate(self, spans: [Span], start: [Level]) -> List<Level> {
  claim are_in_spans(result, spans)

  var free = copy spans, levels = start.map(level => F64(level))
  for lamp in List.filled_by(spans.size, lamp => lamp).sorted_by(lamp => -@coarseness(lamp)) {
    if free[lamp].low == free[lamp].high { continue }
    @settle(edit levels, free)
    free[lamp] = Span.only(nearest_level(levels[lamp], spans[lamp]))
    levels[lamp] = F64(free[lamp].low)
  }

  List.filled_by(spans.size, lamp => nearest_level(levels[lamp], spans[lamp]))
}

pub fn Mixer.coarseness(self, lamp: Int) -> F64 { @wanted.lab_change(@steps[lamp]).length() }

pub fn nearest_level(level: F64, span: Span) -> Level {
  claim span.has(result)

  Level(level.round().to_int_clamped(span.low, span.high))
}

const max_sweeps = 400

// Moves one fader at a time toward its best place, until a sweep of them all stops helping.
fn Mixer.settle(self, edit levels: [F64], spans: [Span]) {
  goal = @wanted.lab()
  var mixed = color.black
  for lamp, level in levels { mixed += @steps[lamp] * level }
  for _ in 0..max_sweeps {
    before = (mixed.lab() - goal).length()
    for lamp, span in spans {
      room = (F64(span.low) - levels[lamp], F64(span.high) - levels[lamp])
      change = helpful_change(mixed, @steps[lamp], room, goal)
      levels[lamp] += change
      mixed += @steps[lamp] * change
    }

    if before - (mixed.lab() - goal).length() < 1e-6 { return }
  }
}

// Takes a Gauss-Newton step for one fader, within its room to move, and halves it until it helps.
fn helpful_change(mixed: Color, step: Color, room: (F64, F64), goal: Vec3<F64>) -> F64 {
  (error, effect) = (mixed.lab() - goal, mixed.lab_change(step))
  if effect.length_squared() == 0.0 { return 0.0 }

  var change = (-error.dot(effect) / effect.length_squared()).clamp(room.0, room.1)
  while change.abs() > 1e-6 {
    if ((mixed + step * change).lab() - goal).length() < error.length() { return change }
    change /= 2.0
  }

  0.0
}
