const red: Spectrum = [0, 0, 0, 0, 10, 80, 90, 90]
const green: Spectrum = [0, 0, 40, 80, 50, 0, 0, 0]

fn percents(light: Light) -> List<Int> { light.map(energy => energy * 100 / full_energy) }

test "a filter passes its share of each band" {
  expect percents(pass(white, red)) == [0, 0, 0, 0, 10, 80, 90, 90]
}

test "stacked filters pass only what they have in common" {
  expect percents(pass_all(white, [red, green])) == [0, 0, 0, 0, 5, 0, 0, 0]
}

test "a clear filter changes nothing" (light: Light) { expect pass(light, flat) == light }

test "the order of two filters doesn't matter" (first: Spectrum, second: Spectrum) {
  expect pass_all(white, [first, second]) == pass_all(white, [second, first])
}
