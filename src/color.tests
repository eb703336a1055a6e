fn named(name: Str) -> Color { of_screen(colors.parse(name) else panic("not a color")) }

fn through(filter: spectrum.Spectrum) -> Color { of_light(spectrum.pass(spectrum.white, filter)) }

test "an even spectrum is white or gray" {
  expect "{of_light(spectrum.white).on_screen()}" == "#ffffff"
  expect "{through([18; 8]).on_screen()}" == "#767676"
  expect "{black.on_screen()}" == "#000000"
}

test "the observer follows the CIE's table" {
  (nm, x, y, z) = each(
    (450.0, 0.336, 0.038, 1.772),
    (500.0, 0.005, 0.323, 0.272),
    (550.0, 0.433, 0.995, 0.009),
    (600.0, 1.062, 0.631, 0.001),
    (650.0, 0.284, 0.107, 0.0),
  )
  seen = observer(nm)
  expect seen.x.is_near(x, 0.02) and seen.y.is_near(y, 0.02) and seen.z.is_near(z, 0.02)
}

test "the screen's primaries have their published CIELAB values" {
  (name, published) = each(
    ("#ff0000", vec3(53.24, 80.09, 67.20)),
    ("#00ff00", vec3(87.73, -86.18, 83.18)),
    ("#0000ff", vec3(32.30, 79.19, -107.86)),
    ("#0a0a0a", vec3(2.74, 0.0, 0.0)),
  )
  expect (named(name).lab() - published).length() < 0.02
}

test "short waves are blue, middle ones green and long ones red" {
  expect "{through([100, 100, 0, 0, 0, 0, 0, 0]).on_screen()}".ends_with("00ff")
  expect "{through([0, 0, 0, 100, 0, 0, 0, 0]).on_screen()}".starts_with("#00")
  expect "{through([0, 0, 0, 0, 0, 100, 100, 0]).on_screen()}".ends_with("0000")
}

test "no band takes away from x, y or z" {
  expect band_colors.all(band => band.x >= 0.0 and band.y >= 0.0 and band.z >= 0.0)
}

test "a screen's color comes back unchanged" (r: u8, g: u8, b: u8) {
  shown = colors.rgb(r, g, b)
  expect of_screen(shown).on_screen() == shown
  expect not of_screen(shown).is_beyond_screen()
}

test "glare and very pure colors are beyond a screen" {
  expect (named("white") * 2.0).is_beyond_screen()
  expect through([0, 0, 100, 0, 0, 0, 0, 0]).is_beyond_screen()
}

expect difference(black, named("white")).is_near(100.0, 1e-6)

test "ΔE94 forgives vivid colors, but not grays" {
  (dark, light) = (named("gray"), named("silver"))
  expect difference_94(dark, light).is_near(difference(dark, light), 1e-3)
  (red, scarlet) = (named("#ff0000"), named("#e84020"))
  expect difference(red, scarlet) > 15.0 and difference_94(red, scarlet) < 6.0
  expect difference_94(red, scarlet) == difference_94(scarlet, red)
  expect difference_94(red, named("#00a000")) > 40.0
}

fn of_lab(lightness: F64, a: F64, b: F64) -> Color {
  root = (lightness + 16.0) / 116.0
  Color { x: (root + a / 500.0).powi(3), y: root.powi(3), z: (root - b / 200.0).powi(3) }
}

// At a chroma of C, the CIE divides a gap in chroma by 1 + 0.045 C, and one in hue by 1 + 0.015 C.
test "ΔE94 weighs lightness, chroma and hue as the CIE does" {
  rose = of_lab(70.0, 32.0, 24.0)
  expect difference_94(rose, of_lab(77.0, 32.0, 24.0)).is_near(7.0, 1e-6)
  expect difference_94(rose, of_lab(70.0, 72.0, 54.0)).is_near(50.0 / 3.7, 1e-6)
  expect difference_94(rose, of_lab(70.0, 32.0, -24.0)).is_near(48.0 / 1.6, 1e-6)
}

// The search's floors rely on both.
test "CIELAB's curve has no step at its knee, and its slope never rises" {
  expect curve(knee * 1.000001).is_near(curve(knee), 1e-6)
  for at in 0..200 {
    expect curve_slope(F64(at + 1) / 1e4) <= curve_slope(F64(at) / 1e4)
  }
}
