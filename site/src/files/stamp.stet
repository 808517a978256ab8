// Reading the time of a sample, however the logger wrote it.
import time { Date, Timestamp }
import ../rules/log { day, second }
import ../words/calendar { Calendar }
import ./heading { number }

// Seconds and a fraction are kept apart, since together they'd need more digits than an F64 has.
pub data Stamp { seconds: F64, fraction: F64 = 0.0 }

// A count of seconds that's this large is a Unix time, from 2001 or later.
const unix_times_from = 1e9

// How the first sample's time was written, which all the others are read by. `ticks_per_second` is
// none if they're dates.
pub data Timing { ticks_per_second: F64?, first: Stamp, calendar: Calendar }

pub fn timing_of(cell: Str, named_ticks: F64?) -> Timing? {
  if number(cell) is some(count) {
    ticks = named_ticks
      else ([1e9, 1e6, 1e3].first_where(ticks => count / ticks >= unix_times_from) else 1.0)
    first = Stamp { seconds: count / ticks }
    calendar = if first.seconds >= unix_times_from {
      calendar_at(first, 0) else Calendar {}
    } else {
      Calendar {}
    }

    return Timing { ticks_per_second: ticks, first, calendar }
  }

  (first, zone) = try read_date(cell)
  Timing { ticks_per_second: none, first, calendar: try calendar_at(first, zone) }
}

// Microseconds since the first sample.
pub fn Timing.read(self, cell: Str) -> Int? {
  stamp = if @ticks_per_second is some(ticks) {
    Stamp { seconds: (try number(cell)) / ticks }
  } else {
    (try read_date(cell)).0
  }

  elapsed = (stamp.seconds - @first.seconds) + (stamp.fraction - @first.fraction)
  (elapsed * F64(second)).round().to_int(-5000 * day, 5000 * day)
}

// Also returns the minutes ahead of UTC, if the text gives them.
fn read_date(cell: Str) -> (Stamp, Int?)? {
  text = cell.trim().replace(" ", "T")
  has_zone = text.ends_with("Z") or (text.size > 19 and text.bytes[19..].any(c => c is '+' | '-'))
  (stamp, offset) = Timestamp.parse_zoned(if has_zone { text } else { "{text}Z" }) catch _ {
    return none
  }

  (seconds, nanoseconds) = stamp.to_parts()
  (
    Stamp { seconds: F64(seconds), fraction: F64(nanoseconds) / 1e9 },
    if has_zone { offset } else { none },
  )
}

pub fn calendar_at(stamp: Stamp, zone: Int?) -> Calendar? {
  local = stamp.seconds + 60.0 * F64(zone else 0)
  days = (local / 86_400.0).floor()
  first_day = Date.from_day_number(try time.DayNumber.of(try days.to_int(0, 1_000_000)))
  offset = try ((local - days * 86_400.0 + stamp.fraction) * F64(second)).round().to_int(0, day)
  Calendar { first_day, offset, zone }
}
