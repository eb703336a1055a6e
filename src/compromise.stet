// A quick way to find levels that come close to several wanted colors at once.
//
// Moving one fader at a time won't do here. Once a color is matched, any one move spoils it by more
// than it helps the others. So this moves them all together, by Newton's method.
import ./color
import ./dimmer { Level, Span }
import ./mixing { Mixer, are_in_spans, nearest_level }

// Returns levels with a small total miss, though others may have less. Like `Mixer.estimate`, it
// lets the levels be fractions, and then rounds the coarsest lamp first.
pub fn estimate(mixers: [Mixer], spans: [Span], start: [Level]) -> List<Level> {
  claim are_in_spans(result, spans)

  var free = List
    .filled_by(spans.size, lamp => lamp)
    .filter(lamp => spans[lamp].low < spans[lamp].high)
    .sorted_by(lamp => mixers.sum(mixer => mixer.weight * mixer.coarseness(lamp)))
  var levels = List.filled_by(spans.size, lamp => off_the_ends(start[lamp], spans[lamp]))
  while free.last() is some(coarsest) {
    for softness in [0.1, 0.01, 0.001] {
      Valley { mixers, spans, free, softness }.descend(edit levels)
    }

    levels[coarsest] = levels[coarsest].round()
    _ = free.pop()
  }

  List.filled_by(spans.size, lamp => nearest_level(levels[lamp], spans[lamp]))
}

fn off_the_ends(level: Level, span: Span) -> F64 {
  F64(level) + ((F64(span.low) + F64(span.high)) / 2.0 - F64(level)) / 10.0
}

// The total as a smooth function of the `free` lamps' levels. Each miss has its corner at 0 rounded
// off, and the ground rises without limit toward the ends of each span. The less the softness, the
// nearer it is to the real total.
data Valley { mixers: [Mixer], spans: [Span], free: [Int], softness: F64 }

const max_strides = 50

fn Valley.descend(self, edit levels: List<F64>) {
  var height = @height_at(levels)
  for _ in 0..max_strides {
    levels = @lower_than(height, levels) else return
    before = replace(edit height, @height_at(levels))
    if before - height < @softness / 100.0 { return }
  }
}

// Takes Newton's stride, and halves it until it helps.
fn Valley.lower_than(self, height: F64, levels: [F64]) -> List<F64>? {
  stride = @stride_from(levels)
  var moved = copy levels, share = 1.0
  while share > 1e-9 {
    for at, lamp in @free { moved[lamp] = levels[lamp] + share * stride[at] }
    if @height_at(moved) < height { return moved }
    share /= 2.0
  }

  none
}

fn Valley.height_at(self, levels: [F64]) -> F64 {
  var height = 0.0
  for lamp in @free {
    (below, above) = room_around(levels[lamp], @spans[lamp])
    if below <= 0.0 or above <= 0.0 { return F64.infinity() }
    height -= @softness * (below * above).ln()
  }

  for mixer in @mixers {
    height += mixer.weight * color.difference(mixed(mixer, levels), mixer.wanted).hypot(@softness)
  }

  height
}

// Returns the move to the bottom of a bowl that has the valley's slope and curvature. It leaves out
// CIELAB's own curvature, so that there always is a bottom.
fn Valley.stride_from(self, levels: [F64]) -> List<F64> {
  var downhill = List.filled(@free.size, 0.0)
  var curvature = List.filled(@free.size, downhill)
  for at, lamp in @free {
    (below, above) = room_around(levels[lamp], @spans[lamp])
    downhill[at] = @softness * (1.0 / below - 1.0 / above)
    curvature[at][at] = @softness * (1.0 / (below * below) + 1.0 / (above * above))
  }

  for mixer in @mixers {
    light = mixed(mixer, levels)
    error = light.lab() - mixer.wanted.lab()
    miss = error.length().hypot(@softness)
    effects = @free.map(lamp => light.lab_change(mixer.steps[lamp]))
    slopes = effects.map(effect => effect.dot(error) / miss)
    for row, effect in effects {
      downhill[row] -= mixer.weight * slopes[row]
      for column, other in effects {
        curvature[row][column] += mixer.weight / miss
          * (effect.dot(other) - slopes[row] * slopes[column])
      }
    }
  }

  solve_linear(curvature, downhill)
}

// Gaussian elimination. The matrix is positive definite, so no rows need to be swapped.
fn solve_linear(take matrix: List<List<F64>>, take values: List<F64>) -> List<F64> {
  for pivot in 0..values.size {
    for row in pivot + 1..values.size {
      ratio = matrix[row][pivot] / matrix[pivot][pivot]
      for column in pivot..values.size { matrix[row][column] -= ratio * matrix[pivot][column] }
      values[row] -= ratio * values[pivot]
    }
  }

  for row in reverse 0..values.size {
    for column in row + 1..values.size { values[row] -= matrix[row][column] * values[column] }
    values[row] /= matrix[row][row]
  }

  values
}

fn room_around(level: F64, span: Span) -> (F64, F64) {
  (level - F64(span.low), F64(span.high) - level)
}

fn mixed(mixer: Mixer, levels: [F64]) -> color.Color {
  var total = color.black
  for lamp, level in levels { total += mixer.steps[lamp] * level }
  total
}
