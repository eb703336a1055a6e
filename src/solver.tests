import random
import ./helpers { shown }
import ./spectrum { Spectrum }

fn step(filter: Spectrum, full: F64) -> Color {
  color.of_light(spectrum.pass(spectrum.white, filter)) / full
}

// The plain model, which tries every mix.
fn least_miss_of_all(mixers: [Mixer], spans: [Span], chosen: [Level] = []) -> F64 {
  span = spans.get(chosen.size) else return total_miss(mixers, chosen)
  var least = F64.infinity()
  for level in Int(span.low)..=Int(span.high) {
    least = min(least, least_miss_of_all(mixers, spans, chosen + [Level(level)]))
  }

  least
}

type Few = Int where 0 <= it <= 7
data SmallLamp { filter: Spectrum, low: Few, room: Few, dimness: Few }

fn small_rig(lamps: [SmallLamp], wanted: [u8; 3]) -> (Mixer, List<Span>) {
  steps = lamps.map(lamp => step(lamp.filter, F64(4 << lamp.dimness)))
  spans =
    lamps.map(lamp => Span { low: Level(lamp.low / 3), high: Level(lamp.low / 3 + lamp.room) })
  (Mixer { steps, wanted: shown(wanted) }, spans)
}

test "no mix comes closer than the solution" (lamps: [SmallLamp; 4], wanted: [u8; 3]) {
  (mixer, spans) = small_rig(lamps, wanted)
  solution = solve_one(mixer, spans)
  least = least_miss_of_all([mixer], spans)
  expect mixer.miss_at(solution.levels).is_near(least, 1e-9)
  expect solution.least_total.is_near(least, 1e-9)
}

test "a search that's cut short never overstates the least miss" (
  lamps: [SmallLamp; 4],
  wanted: [u8; 3],
  splits: Few,
) {
  (mixer, spans) = small_rig(lamps, wanted)
  expect solve_one(mixer, spans, splits).least_total <= least_miss_of_all([mixer], spans) + 1e-9
}

test "a search with a threshold finds which side of it the least miss is on" (
  lamps: [SmallLamp; 4],
  wanted: [u8; 3],
) {
  (mixer, spans) = small_rig(lamps, wanted)
  least = least_miss_of_all([mixer], spans)
  for margin in [1e-6, 3.0] {
    expect mixer.miss_at(solve_one(mixer, spans, threshold: least + margin).levels)
      <= least + margin
    bound = solve_one(mixer, spans, threshold: least - margin).least_total
    expect least - margin < bound <= least + 1e-9
  }
}

// The first guess is often the best already, which would hide a floor that's too high.
test "no mix in a region is under its floor" (lamps: [SmallLamp; 3], wanted: [u8; 3]) {
  (mixer, spans) = small_rig(lamps, wanted)
  region = survey([mixer], spans)
  expect region.floor <= least_miss_of_all([mixer], spans) + 1e-9
  expect region.middle_total == mixer.miss_at(middles(spans))
}

const gels: [Spectrum; 5] = [
  [2, 1, 1, 1, 8, 78, 88, 90],
  [2, 6, 55, 78, 22, 2, 1, 4],
  [70, 80, 25, 3, 1, 1, 2, 10],
  [5, 8, 22, 55, 82, 88, 90, 90],
  [72, 70, 42, 28, 35, 62, 80, 85],
]

fn large_rig(count: Size, edit rng: random.Rng) -> Mixer {
  steps =
    List.filled_by(count, lamp => step(gels[lamp % 5], F64(count) * (20.0 + 60.0 * rng.float())))
  Mixer { steps, wanted: shown([u8(rng.below(256)), u8(rng.below(256)), u8(rng.below(256))]) }
}

test "three lamps at full size match the plain model" {
  var rng = random.new(each(1, 2, 3))
  (mixer, spans) = (large_rig(3, edit rng), [Span { low: 0, high: 100 }; 3])
  solution = solve_one(mixer, spans)
  expect mixer.miss_at(solution.levels).is_near(least_miss_of_all([mixer], spans), 1e-9)
  expect solution.least_total == mixer.miss_at(solution.levels)
}

test "a large rig finds a color that it can make" {
  var rng = random.new(each(1, 2, 3))
  rig = large_rig(24, edit rng)
  made = List.filled_by(24, _ => Level(rng.below(101)))
  mixer = Mixer { ..rig, wanted: rig.color_at(made) }
  expect mixer.miss_at(solve_one(mixer, [Span { low: 0, high: 100 }; 24], 1000).levels) < 0.1
}

test "with no lamps, the spot stays black" {
  solution = solve_one(Mixer { steps: [], wanted: shown([255, 255, 255]) }, [])
  expect solution.levels.is_empty() and solution.least_total.is_near(100.0, 1e-3)
}

test "a line stays under its curve, and touches it" (amounts: [u8; 3]) {
  weight = each(-300.0, -0.05, 0.0, 0.05, 300.0)
  [low, middle, high] = amounts.sorted().map(amount => (F64(amount) / 100.0).powi(3)) else return
  line = line_under(weight, low, middle, high)
  places = List.filled_by(21, at => low + (high - low) * F64(at) / 20.0) + [middle]
  clearances = places.map(place => {
    weight * (color.curve(place) - color.curve(middle)) + line.gap - line.slope * (place - middle)
  })

  expect clearances.all(clearance => clearance > -1e-9)
  expect clearances.any(clearance => clearance < 1e-9)
}

// A floor comes closest to the truth when the region is wide in just one way.
test "no level of one free lamp is under the floor, whatever the others add" (seed: u32) {
  var rng = random.new(seed)
  mixer = large_rig(5, edit rng)
  held = List.filled_by(5, _ => Span.only(Level(rng.below(2) * rng.below(101))))
  for lamp in 0..5 {
    var spans = copy held
    spans[lamp] = Span { low: Level(rng.below(20)), high: Level(20 + rng.below(236)) }
    expect survey([mixer], spans).floor <= least_miss_of_all([mixer], spans) + 1e-9
  }
}

test "a search of six lamps leaves no doubt that's worth a note" {
  var rng = random.new(u32(each(0..20)))
  mixer = large_rig(6, edit rng)
  solution = solve_one(mixer, [Span { low: 0, high: 255 }; 6])
  expect mixer.miss_at(solution.levels) - solution.least_total < 0.05
}

// Each lamp misses some of the spots. Half of the colors can be made, if the others are ignored.
fn several_spots(count: Size, spans: [Span], edit rng: random.Rng) -> List<Mixer> {
  List.filled_by(count, _ => {
    rig = large_rig(spans.size, edit rng)
    steps = List.filled_by(spans.size, lamp => {
      rig.steps[lamp] * (F64(rng.below(4)) * 50.0 / F64(Int(spans[lamp].high) + 1))
    })

    made = mixing.mix(
      steps,
      spans.map(span => span.low + Level(rng.below(Int(span.high) - span.low + 1))),
    )
    wanted = if rng.below(2) == 0 { made } else { rig.wanted }
    Mixer { steps, wanted, weight: [1.0, 1.0, 3.0, 100.0][rng.below(4)] }
  })
}

fn any_spans(count: Size, max_room: Size, edit rng: random.Rng) -> List<Span> {
  List.filled_by(count, _ => {
    low = Level(rng.below(2) * rng.below(30))
    Span { low, high: low + Level(rng.below(max_room + 1)) }
  })
}

test "with several spots, no mix has a smaller total than the solution or the floor" (seed: u32) {
  var rng = random.new(seed)
  for (lamps, room) in [(1, 200), (2, 20), (4, 5)] {
    spans = any_spans(Size(lamps), Size(room), edit rng)
    mixers = several_spots(2 + rng.below(4), spans, edit rng)
    (solution, least) = (solve_several(mixers, spans), least_miss_of_all(mixers, spans))
    expect total_miss(mixers, solution.levels).is_near(least, 1e-9)
    expect solution.least_total == total_miss(mixers, solution.levels)
    expect survey(mixers, spans).floor <= least + 1e-9
    expect solve_several(mixers, spans, rng.below(30)).least_total <= least + 1e-9
  }
}

test "a large rig finds four colors that it can make at once, before any search" {
  var rng = random.new(u32(each(0..10)))
  spans = [Span { low: 0, high: each(255, 65_535) }; 12]
  made = spans.map(span => Level(rng.below(span.high)))
  mixers = several_spots(4, spans, edit rng).map(rig => Mixer { ..rig, wanted: rig.color_at(made) })
  levels = first_compromise(mixers, spans)
  expect mixers.all(mixer => mixer.miss_at(levels) < 1.0)
}

fn most_that_one_lamp_gains(mixers: [Mixer], spans: [Span], levels: [Level]) -> F64 {
  var most = 0.0
  for lamp, span in spans {
    var line = levels.map(level => Span.only(level))
    line[lamp] = span
    most = max(most, total_miss(mixers, levels) - least_miss_of_all(mixers, line))
  }

  most
}

test "however short the search, no change to one lamp lowers the total by 0.05" (seed: u32) {
  var rng = random.new(seed)
  spans = any_spans(12, [3, 100, 255][rng.below(3)], edit rng)
  mixers = several_spots(2 + rng.below(4), spans, edit rng)
  from_darkness = touched_up(mixers, spans, spans.map(span => span.low))
  expect most_that_one_lamp_gains(mixers, spans, from_darkness) < 0.05
  expect most_that_one_lamp_gains(mixers, spans, solve_several(mixers, spans, 0).levels) < 0.05
}
