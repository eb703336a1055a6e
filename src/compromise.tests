fn gray(amount: F64) -> color.Color { color.Color { x: amount, y: amount, z: amount } }

const whole = Span { low: 0, high: 100 }

test "two lamps trade places, without spoiling a color that counts far more" {
  both = Mixer { steps: [gray(0.005), gray(0.005)], wanted: gray(0.5), weight: 100.0 }
  one = Mixer { steps: [gray(0.005), color.black], wanted: gray(0.45) }
  expect estimate([both, one], [whole; 2], [each(0, 50, 100); 2]) == [90, 10]
}

test "where two colors clash, the heavier wins, as far as the span allows" {
  dim = Mixer { steps: [gray(0.01)], wanted: gray(0.2) }
  bright = Mixer { ..dim, wanted: gray(0.7), weight: 2.0 }
  expect estimate([dim, bright], [whole], [0]) == [70]
  expect estimate([dim, bright], [Span { low: 0, high: 60 }], [0]) == [60]
  expect estimate([dim, bright], [Span.only(5)], [5]) == [5]
}

expect solve_linear([[4.0, 2.0], [2.0, 3.0]], [2.0, -1.0]) == [1.0, -1.0]
