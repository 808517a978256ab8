// Reading the handovers that someone has copied from the shipping papers.
import time { Date, TimeOfDay }
import unicode
import ../rules/custody { Custody, Handover, Instant, Margin, farthest, usual_margin }
import ../rules/log { day, millisecond, minute }
import ../words/calendar { Calendar }

pub const most_handovers = 50
const longest_name = 40

// The lines and the margin, just as they were typed.
pub data Papers { lines: Text = "", margin: Text = "{usual_margin}" }

pub type Flaw =
  | bad_time
  | no_such_date
  | needs_date
  | needs_day
  | no_zone
  | too_far
  | no_name
  | long_name
  | same_time(as_line: Int)
  | too_many

pub type Refusal = bad_margin | bad_line(Int, Flaw)

pub fn Refusal.text(self, calendar: Calendar) -> Text {
  :bad_line(number, flaw) =
    self else return "The margin has to be a whole number of minutes, from 0 to 720."
  sample = calendar.sample_entry()
  "Line {number} " + match flaw {
    :bad_time => "doesn't start with a time such as {sample}, and then a comma or a tab."
    :no_such_date => "has a date that doesn't exist."
    :needs_date => "gives a day's number, but this log has dates. Write it like {sample}."
    :needs_day => "gives a date, but this log has none. Write it like {sample}."
    :no_zone => "gives a time zone, but this log has none. Write the time by the logger's clock."
    :too_far => "has a time that's over 100 years from the start of the log."
    :no_name => "has no name. It goes after the time, and a comma or a tab."
    :long_name => "has a name of over {longest_name} characters."
    :same_time(other) => "has the same time as line {other}."
    :too_many => "is one too many. There can be up to {most_handovers} handovers."
  }
}

pub fn Papers.read(self, calendar: Calendar) -> Custody {
  var handovers = List<Handover>(), numbers = List<Int>()
  for i, line in @lines.lines() {
    if unicode.trim(line).is_empty() { continue }
    if handovers.size == most_handovers { fail Refusal.bad_line(i + 1, :too_many) }
    handover = read_line(line, calendar) catch flaw { fail Refusal.bad_line(i + 1, flaw) }
    if handovers.find_where(other => other.time == handover.time) is some(earlier) {
      fail Refusal.bad_line(i + 1, :same_time(numbers[earlier]))
    }

    handovers.push(handover)
    numbers.push(i + 1)
  }

  minutes = unicode.trim(@margin).parse_digits(10) else fail Refusal.bad_margin
  Custody(handovers, Margin.of(minutes) else fail Refusal.bad_margin)
}

// Both "Day 5, 09:00" and a name may have a comma, so the time ends at the first after its colon.
fn read_line(line: Str, calendar: Calendar) -> Handover {
  colon = line.find(':') else fail Flaw.bad_time
  end = colon + (line.bytes[colon..].find_where(c => c is ',' | '\t') else line.size - colon)
  time = read_time(unicode.trim(line[..end]), calendar)
  holder = unicode.trim(line[min(end + 1, line.size)..])
  if holder.is_empty() { fail Flaw.no_name }
  if unicode.grapheme_count(holder) > longest_name { fail Flaw.long_name }
  Handover { time, holder }
}

fn read_time(text: Str, calendar: Calendar) -> Instant {
  split =
    text.cut(':').0.bytes.find_last_where(c => c is ' ' | '\t' | ',' | 'T') else fail Flaw.bad_time
  days = read_day(unicode.trim_where(text[..split], c => c.is_space() or c == ','), calendar)
  (clock, zone) = unicode.split_prefix_where(text[split + 1..], c => c is '0'..='9' | ':' | '.')
  ms = read_clock(clock)?.ms_since_midnight() else fail Flaw.bad_time
  var ahead = 0
  if not zone.is_empty() {
    given = read_zone(zone.trim()) else fail Flaw.bad_time
    ahead = given - (calendar.zone else fail Flaw.no_zone)
  }

  // This comes first, since a far-off day would overflow.
  if days.abs() > 2 * farthest / day { fail Flaw.too_far }
  Instant.of(days * day + ms * millisecond - ahead * minute - calendar.offset)
    else fail Flaw.too_far
}

// How many days it is after the log's first.
fn read_day(text: Str, calendar: Calendar) -> Int {
  if text.lower_ascii().strip_prefix("day") is some(rest) {
    number = rest.trim().parse_digits(10) else fail Flaw.bad_time
    if calendar.first_day is not none { fail Flaw.needs_date }
    return number - 1
  }

  is_date = text.size == 10 and text[4] == '-' and text[7] == '-'
  if not is_date { fail Flaw.bad_time }
  first_day = calendar.first_day else fail Flaw.needs_day
  time.days_between(first_day, Date.parse(text) else fail Flaw.no_such_date)
}

fn read_clock(text: Str) -> TimeOfDay? {
  TimeOfDay.parse(if text.find(':') == 1 { "0{text}" } else { text })
}

// The minutes ahead of UTC, from Z, +01:00, +0100 or +01.
fn read_zone(text: Str) -> Int? {
  if text is "Z" | "z" { return 0 }
  (sign, digits) = match text.bytes {
    [sign, a, b] => (sign, [a, b, ':', '0', '0'])
    [sign, a, b, c, d] | [sign, a, b, ':', c, d] => (sign, [a, b, ':', c, d])
    else => return none
  }

  size = try TimeOfDay.parse(digits)
  match sign {
    '+' => 60 * size.hour + size.minute
    '-' => -60 * size.hour - size.minute
    else => none
  }
}
