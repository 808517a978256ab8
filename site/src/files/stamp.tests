// When the log starts, and how long after that its second sample is.
fn read_two(first: Str, later: Str, ticks: F64? = none) -> (Text, Int)? {
  timing = try timing_of(first, ticks)
  (timing.calendar.stamp(0), try timing.read(later))
}

test "a plain count is in seconds, unless its column says otherwise" {
  expect read_two("12.5", "12.5005") == some(("Day 1, 00:00:00.000", 500))
  expect read_two("2000000000", "2000000250", ticks: 1e6) == some(("Day 1, 00:00:00.000", 250))
}

test "a Unix time is known by its size" {
  start = "2026-11-02 06:00:00.000 UTC"
  expect read_two("1793599200", "1793599200.0005") == some((start, 500))
  expect read_two("1793599200000", "1793599200002") == some((start, 2000))
  expect read_two("1793599200000000000", "1793599200002000000") == some((start, 2000))
}

test "a date keeps the logger's own zone, and is followed across a change of the clocks" {
  expect read_two("2026-10-25T02:59:59.9995+02:00", "2026-10-25T02:00:00+01:00")
    == some(("2026-10-25 02:59:59.999 UTC+02:00", 500))
  expect read_two("2026-11-02 23:00:00", "2026-11-03 00:00:00.25")
    == some(("2026-11-02 23:00:00.000", 3_600_250_000))
}

test "anything else isn't a time" {
  expect read_two("noon", "1") is none
    and read_two("1", "NaN") is none
    and read_two("1", "1e300") is none
}
