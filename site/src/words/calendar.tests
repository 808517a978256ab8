const dated = Calendar { first_day: Date.of(2026, 12, 31), offset: 22 * hour, zone: 0 }

test "times run on over midnight and the new year" {
  later = 3 * hour + 4 * minute + 5 * second + 67 * millisecond
  expect dated.text(0, :minutes) == "Thu 31 Dec, 22:00"
  expect dated.text(later, :milliseconds) == "Fri 1 Jan, 01:04:05.067"
  expect dated.stamp(later) == "2027-01-01 01:04:05.067 UTC"
  expect dated.period(later) == "Thu 31 Dec to Fri 1 Jan 2027, UTC"
  expect dated.period(hour) == "Thu 31 Dec 2026, UTC"
}

test "a log with no dates counts its days" {
  expect Calendar {}.text(day + 90 * second, :seconds) == "Day 2, 00:01:30"
}

test "a time may come before the first day" {
  expect dated.text(-22 * hour - second, :seconds) == "Wed 30 Dec, 23:59:59"
  expect Calendar {}.text(-hour, :minutes) == "Day 0, 23:00"
}

test "a duration is given in the units that suit it" {
  lengths = [433_400, 1_240_000, 42 * second, 90 * second, 3 * hour, 62 * hour + 16 * minute]
  expect lengths.map(duration_text) == ["433 ms", "1.2 s", "42 s", "1 min 30 s", "3 h", "2 d 14 h"]
}
