fn labels(start: Int, length: Int) -> List<Text> {
  ticks(Span { start, length }, Calendar { offset: 6 * hour }).map(tick => tick.label)
}

test "ticks fall on round times of the clock, at every zoom" {
  expect labels(0, 14 * day) == ["Day 3", "Day 5", "Day 7", "Day 9", "Day 11", "Day 13", "Day 15"]
  expect labels(11 * hour, 17 * hour) == ["18:00", "21:00", "Day 2", "03:00", "06:00", "09:00"]
  expect labels(second, 44 * second) == ["06:00:10", "06:00:20", "06:00:30", "06:00:40"]
  expect labels(9_999_000, 10 * millisecond)
    == ["10.000 s", "10.002 s", "10.004 s", "10.006 s", "10.008 s"]
}
