import ./helpers { shown }

const primaries = [
  shown([255, 0, 0]) / 100.0,
  shown([0, 255, 0]) / 100.0,
  shown([0, 0, 255]) / 100.0,
]

const whole = Span { low: 0, high: 100 }

test "red, green and blue lamps mix to white" {
  mixer = Mixer { steps: copy primaries[..], wanted: shown([255, 255, 255]) }
  expect mixer.miss_at([100, 100, 100]) < 1e-3
  expect mixer.miss_at([0, 0, 0]).is_near(100.0, 1e-3)
}

test "an estimate finds the levels that made a color" {
  made: [Level; 3] = each([70, 20, 5], [0, 100, 33], [1, 1, 1])
  lamps = Mixer { steps: copy primaries[..], wanted: color.black }
  mixer = Mixer { ..lamps, wanted: lamps.color_at(made) }
  expect mixer.estimate([whole; 3], [50; 3]) == made
}

test "an estimate stops at the ends of the ranges" {
  mixer = Mixer { steps: copy primaries[..], wanted: shown([255, 0, 0]) }
  spans = [Span { low: 0, high: 60 }, Span { low: 10, high: 100 }, Span.only(7)]
  expect mixer.estimate(spans, [0, 50, 7]) == [60, 10, 7]
}
