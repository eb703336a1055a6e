const free = Dimmer { range: Span { low: 10, high: 80 }, level: 10, is_locked: false }

test "a lamp can be locked anywhere in its range, and nowhere else" {
  level: Level = each(10, 45, 80)
  expect free.locked_at(level)?.choices() == Span.only(level)
  expect free.locked_at(each(9, 81)) is none
}

test "a locked lamp can't be locked at another level" {
  locked = free.locked_at(40) else panic("40 is in range")
  expect locked.locked_at(40) == locked
  expect locked.locked_at(41) is none
}

test "a lamp's moves stop at the ends of its range" {
  resting = Dimmer { ..free, level: 30 }
  expect resting.choices_within(0) == Span.only(30)
  expect resting.choices_within(25) == Span { low: 10, high: 55 }
  expect resting.choices_within(65_535) == free.range and resting.choices_within(none) == free.range
}

test "a scale rounds to the nearest level, and a half up" {
  (level, scale, due) = each((45, 50, 23), (45, 70, 32), (45, 49, 22), (1, 50, 1), (1, 49, 0))
  dimmer = Dimmer { ..free, range: Span { low: 0, high: 100 }, level: Level(level) }
  expect dimmer.scaled(scale).level == due
}

test "a scale stops at the ends of a lamp's range, and leaves a locked lamp alone" {
  resting = Dimmer { ..free, level: 45 }
  expect resting.scaled(each(0, 21)).level == 10 and resting.scaled(each(179, 200)).level == 80

  locked = Dimmer { ..resting, is_locked: true }
  expect locked.scaled(each(0, 50, 200)) == locked
}

test "the finest desk's levels can be scaled" {
  brightest = Dimmer { ..free, range: Span { low: 0, high: 65_535 }, level: 65_535 }
  expect brightest.scaled(200) == brightest and brightest.scaled(50).level == 32_768
}
