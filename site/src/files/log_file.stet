// Reading and writing a log as CSV.
import csv
import ../rules/log { Acceleration, Limit, Log, Sample, Time, is_in_order, one_g, second }
import ../rules/vector { Vector }
import ../words/calendar { Calendar }
import ./heading { Columns, Heading, Rivals, Unit, number, read_heading }
import ./ranges { known_limit }
import ./stamp { Timing, timing_of }

// The samples are in order of time, and along the logger's own axes.
pub type LogFile {
  pub readonly samples: List<Sample>,
  pub readonly calendar: Calendar,
  pub readonly limit: Limit?,
} where samples.size >= 2
  claim is_in_order(@samples)

pub type Problem =
  | no_columns
  | several_sets(List<Rivals>)
  | too_short
  | no_gravity
  | out_of_range
  | bad_row(line: Int)
  | bad_time(line: Int)
  | backward(line: Int)

pub table advice(problem: Problem) -> Text {
  :no_columns          => "It needs columns named time, x, y and z."
  :several_sets(found) => "More than one column could be the acceleration: {found.map(rivals_text).join("; ")}. Keep one set of x, y and z, and remove the rest."
  :too_short           => "It has fewer than two samples."
  :no_gravity          => "The readings seldom add up to a steady 1 g, so a fall can't be told from a rest. Export the raw acceleration, with gravity left in."
  :out_of_range        => "It has a reading of over 10,000 g, which is more than this page can handle."
  :bad_row(line)       => "Line {line} doesn't have a number for each of x, y and z."
  :bad_time(line)      => "The time on line {line} can't be read, or is over 1,000 days from the first."
  :backward(line)      => "The time on line {line} is earlier than the one before it."
}

fn rivals_text(rivals: Rivals) -> Text {
  "{rivals.names.map(name => "“{name}”").join(" and ")} for {rivals.axis}"
}

const most_heading_bytes = 20_000

type Row { time: Time, felt: Vector }

pub fn read_log(text: Str) -> LogFile {
  body = text.strip_prefix("\u{FEFF}") else text
  heading = read_heading(body.first_bytes(most_heading_bytes).lines()) else fail Problem.no_columns
  if not heading.rivals.is_empty() { fail Problem.several_sets(heading.rivals) }
  (rows, calendar) = read_rows(after_lines(body, heading.lines), heading)
  unit = unit_of(rows, heading.columns.unit) else fail Problem.no_gravity
  limit = known_limit(heading.text, body)
  LogFile { samples: rows.map(row => sample_of(row, unit)), calendar, limit }
}

fn after_lines(text: Str, count: Int) -> Str {
  var rest = text
  for _ in 0..count { rest = rest.cut('\n').1 else "" }
  rest
}

// A row that can't be read is refused and not skipped, since it might be the one that matters. The
// exception is a last line that was cut short, as when a battery dies.
fn read_rows(text: Str, heading: Heading) -> (List<Row>, Calendar) {
  claim if succeeds {
    every later in 0..result.0.size {
      every earlier in 0..later { result.0[earlier].time <= result.0[later].time }
    }
  }

  var reader = csv.reader(text, heading.separator), rows = List<Row>(), timing: Timing? = none
  last_line = heading.lines + 1 + text.bytes.count(c => c == '\n')
  while (reader.next() catch error { fail Problem.bad_row(heading.lines + error.line) }) {
    line = heading.lines + reader.line
    if has_no_sample(reader.row, heading.columns) { continue }
    felt = felt_in(reader.row, heading.columns) else {
      is_dated = timing is some(known) and known.ticks_per_second is none
      if line == last_line and is_cut_short(reader.row, heading.columns, is_dated) { break }
      fail Problem.bad_row(line)
    }

    cell = reader.row.get(heading.columns.time) else fail Problem.bad_time(line)
    if timing is none { timing = timing_of(cell, heading.columns.ticks_per_second) }
    time = timing?.read(cell) else fail Problem.bad_time(line)
    if time < (rows.last()?.time else 0) { fail Problem.backward(line) }
    rows.push(Row { time: Time.of(time) else fail Problem.bad_time(line), felt })
  }

  if rows.size < 2 { fail Problem.too_short }
  (rows, timing?.calendar else Calendar {})
}

// Some loggers put notes, or rows for their other sensors, among the samples. But a time with
// nothing beside it is a sample that was lost, and a note of several lines has swallowed some by a
// stray quote.
fn has_no_sample(cells: [Text], columns: Columns) -> Bool {
  if cells[0].starts_with("#") { return not cells.any(cell => cell.has('\n')) }
  if not columns.axes().all(i => cells.get(i)?.is_blank() else true) { return false }
  [only] = cells.filter(cell => not cell.is_blank()) else return true
  not only.trim()[0].is_digit()
}

// The row is sound as far as it goes. A card may fill what was never written with zero bytes.
fn is_cut_short(cells: [Text], columns: Columns, is_dated: Bool) -> Bool {
  last = cells.size - 1
  is_numeric = columns.axes().has(last) or (last == columns.time and not is_dated)
  columns.axes().all(i => i >= last or number(cells[i]) is not none)
    and (not is_numeric or number(cells[last].replace("\0", "") + "0") is not none)
}

fn felt_in(cells: [Text], columns: Columns) -> Vector? {
  Vector {
    x: try number(try cells.get(columns.x)),
    y: try number(try cells.get(columns.y)),
    z: try number(try cells.get(columns.z)),
  }
}

// A crate spends most of its life feeling 1 g, which shows the unit. If it never seems to, gravity
// has been filtered out, and every rest would pass for a fall.
fn unit_of(rows: [Row], named: Unit?) -> Unit? {
  likeliest = named else (try Unit.all.max_by(unit => near_gravity(rows, unit)))
  if 10 * near_gravity(rows, likeliest) >= rows.size { likeliest } else { none }
}

// Shaking can be 1 g in size too, but it cancels out in a while, where gravity keeps pulling one
// way.
const shortest_pull = 2 * second
const fewest_pulled = 20
const least_agreement = 0.6

// How many rows show gravity. A remainder that's too small to judge is given the benefit.
fn near_gravity(rows: [Row], unit: Unit) -> Int {
  var total = 0, count = 0, start: Time = 0, pull = Vector {}
  for row in rows {
    if not (row.felt.length() / unit.per_g).is_near(1.0, 0.15) { continue }
    if count == 0 { start = row.time }
    (count, pull) = (count + 1, pull + row.felt.unit())
    if count >= fewest_pulled and row.time - start >= shortest_pull {
      if pull.length() >= least_agreement * F64(count) { total += count }
      (count, pull) = (0, Vector {})
    }
  }

  total + count
}

fn sample_of(row: Row, unit: Unit) -> Sample {
  felt = row.felt * (F64(one_g) / unit.per_g)
  Sample {
    time: row.time,
    x: acceleration(felt.x),
    y: acceleration(felt.y),
    z: acceleration(felt.z),
  }
}

fn acceleration(milli_g: F64) -> Acceleration {
  whole = milli_g.round().to_int(-1 << 40, 1 << 40) else fail Problem.out_of_range
  Acceleration.of(whole) else fail Problem.out_of_range
}

// `start` is the Unix time of the first sample, in seconds.
pub fn write_log(log: Log, start: Int) -> Text {
  var out = "# Range: {in_g(log.limit)} g\ntime (s),x (g),y (g),z (g)\n"
  for sample in log.samples {
    seconds = "{start + sample.time / second}.{(sample.time % second).zero_pad(6)}"
    out.add("{seconds},{in_g(sample.x)},{in_g(sample.y)},{in_g(sample.z)}\n")
  }

  out
}

fn in_g(milli_g: Int) -> Text { (F64(milli_g) / F64(one_g)).to_fixed(3) }
