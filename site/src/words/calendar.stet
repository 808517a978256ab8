// Putting times into words.
import time { Date }
import ../rules/log { day, hour, millisecond, minute, second }

const weekdays = ["Mon", "Tue", "Wed", "Thu", "Fri", "Sat", "Sun"]

// Times are shown by the logger's own clock, so the vendor and the customer read the same ones.
// `offset` is the time of day at which the log starts. A log with no dates starts on "Day 1".
// `zone` is how many minutes that clock is ahead of UTC, if the log says.
pub data Calendar { first_day: Date? = none, offset: Int = 0, zone: Int? = none }

pub type Precision = minutes | seconds | milliseconds

// A handover may come before the first day.
fn Calendar.days_on(self, at: Int) -> Int { (@offset + at).floor_div(day) }

fn Calendar.date(self, at: Int) -> Date? { (try @first_day).plus_days(@days_on(at)) }

pub fn Calendar.day_text(self, at: Int) -> Text {
  date = @date(at) else return "Day {@days_on(at) + 1}"
  "{weekdays[date.weekday() - 1]} {date.day} {time.month_names[date.month - 1].first_bytes(3)}"
}

pub fn Calendar.clock_text(self, at: Int, precision: Precision) -> Text {
  clock = (@offset + at).floor_mod(day)
  to_minute = "{(clock / hour).zero_pad(2)}:{(clock % hour / minute).zero_pad(2)}"
  to_second = "{to_minute}:{(clock % minute / second).zero_pad(2)}"
  match precision {
    :minutes => to_minute
    :seconds => to_second
    :milliseconds => "{to_second}.{(clock % second / millisecond).zero_pad(3)}"
  }
}

pub fn Calendar.text(self, at: Int, precision: Precision) -> Text {
  "{@day_text(at)}, {@clock_text(at, precision)}"
}

// The time in full, for a report that may be read a year later.
pub fn Calendar.stamp(self, at: Int) -> Text {
  date = @date(at) else return @text(at, :milliseconds)
  "{date} {@clock_text(at, :milliseconds)} {@zone.map(zone_name) else ""}".trim()
}

// A time as it's typed for a handover, with no more digits than it needs.
pub fn Calendar.entry(self, at: Int) -> Text {
  clock = @clock_text(at, :milliseconds)
  short = clock.strip_suffix(":00.000") else clock.strip_suffix(".000") else clock
  date = @date(at) else return "{@day_text(at)}, {short}"
  "{date} {short}"
}

// Nine in the morning on the first day, to show how a time is typed.
pub fn Calendar.sample_entry(self) -> Text { @entry(9 * hour - @offset) }

// The days that a log of this length covers.
pub fn Calendar.period(self, end: Int) -> Text {
  last = @date(end) else return "Timed from the start of the log"
  days = if last == @first_day { @day_text(0) } else { "{@day_text(0)} to {@day_text(end)}" }
  "{days} {last.year}, {@zone.map(zone_name) else "by the logger's clock"}"
}

fn zone_name(minutes: Int) -> Text {
  if minutes == 0 { return "UTC" }
  "UTC{if minutes < 0 { "-" } else { "+" }}{(minutes.abs() / 60).zero_pad(2)}:{(minutes.abs() % 60).zero_pad(2)}"
}

pub fn duration_text(length: Int) -> Text {
  if length < second { return "{(length + millisecond / 2) / millisecond} ms" }
  if length < 10 * second { return "{(F64(length) / F64(second)).to_fixed(1)} s" }
  if length < minute { return "{length / second} s" }
  if length < hour {
    return two_units(length / minute, "min", length % minute / second, "s")
  }

  if length < day {
    return two_units(length / hour, "h", length % hour / minute, "min")
  }

  two_units(length / day, "d", length % day / hour, "h")
}

pub fn total_text(length: Int) -> Text {
  if length == 0 { "Never" } else { duration_text(length) }
}

fn two_units(large: Int, large_unit: Str, small: Int, small_unit: Str) -> Text {
  if small == 0 { "{large} {large_unit}" } else { "{large} {large_unit} {small} {small_unit}" }
}
