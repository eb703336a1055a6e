const free = Dimmer { range: Span { low: 10, high: 80 }, level: 10, is_locked: false }

test "a lamp can be locked anywhere in its range, and nowhere else" {
  level: Level = each(10, 45, 80)
  expect free.locked_at(level)?.choices() == Span.only(level)
  expect free.locked_at(each(9, 81)) is none
}

test "a locked lamp can't be locked at another level" {
  locked = free.locked_at(40) else panic("40 is in range")
  expect locked.locked_at(40) == locked
  expect locked.locked_at(41) is none
}

test "a lamp's moves stop at the ends of its range" {
  resting = Dimmer { ..free, level: 30 }
  expect resting.choices_within(0) == Span.only(30)
  expect resting.choices_within(25) == Span { low: 10, high: 55 }
  expect resting.choices_within(65_535) == free.range and resting.choices_within(none) == free.range
}
