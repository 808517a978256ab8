// Making sense of the lines at the top of a logger's file. Every maker words them differently.
import csv
import ../rules/log { Limit, one_g }

pub table Unit      | per_g: F64 {
  g                 | 1.0
  meters_per_second | 9.80665
  milli_g           | 1000.0
}

// The units are none if the column's name doesn't give them.
pub data Columns {
  time: Int,
  x: Int,
  y: Int,
  z: Int,
  unit: Unit? = none,
  ticks_per_second: F64? = none,
}

// `lines` is how many lines come before the first sample.
pub data Heading { lines: Int, separator: csv.Separator, columns: Columns, limit: Limit? }

const separators: List<csv.Separator> = [';', '\t', ',']

pub fn read_heading(lines: [Str]) -> Heading? {
  for i, line in lines {
    if line.starts_with("#") { continue }
    for separator in separators {
      cells = line.split(separator).list()
      if named_columns(cells) is some(columns) {
        limit = stated_limit(lines[..i + 1].join("\n"))
        return Heading { lines: i + 1, separator, columns, limit }
      }

      // A file with no names is taken to have just the time, x, y and z.
      if cells.size == 4 and cells[1..].all(cell => number(cell) is not none) {
        return Heading {
          lines: i,
          separator,
          columns: Columns { time: 0, x: 1, y: 2, z: 3 },
          limit: stated_limit(lines[..i].join("\n")),
        }
      }
    }
  }

  none
}

// Much of Europe writes a decimal comma.
pub fn number(cell: Str) -> F64? {
  found = cell.to_float() else (try cell.trim().replace(",", ".").to_float())
  if found.is_finite() { found } else { none }
}

// The runs of letters and digits, in lower case.
fn words_of(name: Str) -> List<Text> {
  spaced = name.replace("µ", "u")
    .lower_ascii().bytes
    .map(c => if c is 'a'..='z' | '0'..='9' { c } else { ' ' })
  spaced.words().list().map(word => word.utf8_lossy())
}

// A note such as "# Range: ±16 g". Too high a limit would pass a clipped reading off as exact, so
// there's none if the notes disagree.
fn stated_limit(notes: Str) -> Limit? {
  ranges = notes.lower_ascii().lines().flat_map(sensor_ranges)
  limit = try ranges.filter_map(opening_figure).first()
  if ranges.flat_map(figures_in).all(figure => figure == limit) { limit } else { none }
}

const sensor_words = ["g", "sensor", "logger", "measurement", "measuring", "scale"]

// What follows each "range" on this line, unless it's the range of something else, such as a
// weight.
fn sensor_ranges(line: Str) -> List<Text> {
  parts = line.split_text("range").list()
  var ranges = List<Text>()
  for i in 1..parts.size {
    clause = parts[i - 1].replace(";", ",").split(',').list().last() else ""
    label = words_of(clause).last() else ""
    is_sensor = label.is_empty() or label.starts_with("acc") or sensor_words.has(label)
    if is_sensor and not starts_with_letter(parts[i]) { ranges.push(parts[i]) }
  }

  ranges
}

// It has to be in g, since a gyroscope has a range too.
fn opening_figure(range: Str) -> Limit? {
  digits_at = try range.bytes.find_where(c => c.is_digit())
  (amount, some(unit_rest)) = range[digits_at..].cut('g') else return none
  if starts_with_letter(unit_rest) { return none }
  Limit.of(try ((try number(amount.trim())) * F64(one_g)).round().to_int())
}

fn figures_in(range: Str) -> List<Limit> {
  var figures = List<Limit>(), is_in_number = false
  for at, c in range.bytes {
    if c.is_digit() and not is_in_number and opening_figure(range[at..]) is some(figure) {
      figures.push(figure)
    }

    is_in_number = c.is_digit() or (is_in_number and c is '.' | ',')
  }

  figures
}

fn starts_with_letter(text: Str) -> Bool { text.bytes.first() is some('a'..='z') }

fn named_columns(cells: [Str]) -> Columns? {
  names = cells.map(words_of)
  x = try names.find_where(words => names_axis(words, "x"))
  y = try names.find_where(words => names_axis(words, "y"))
  z = try names.find_where(words => names_axis(words, "z"))
  time = names.find_where(words => words.any(word => word.contains("time") or word == "t")) else 0
  if x == y or y == z or x == z or time == x or time == y or time == z { return none }
  Columns { time, x, y, z, unit: unit_of(names[x]), ticks_per_second: ticks_of(names[time]) }
}

const axis_prefixes = ["", "a", "acc", "accel", "acceleration", "gf"]
const other_sensors = ["gyr", "mag", "rot", "rad", "deg", "dps"]

fn names_axis(words: [Text], axis: Str) -> Bool {
  words.any(word => axis_prefixes.any(prefix => word == "{prefix}{axis}"))
    and not words.any(word => other_sensors.any(sensor => word.starts_with(sensor)))
}

fn unit_of(words: [Text]) -> Unit? {
  match try words.last() {
    "g" => :g
    "mg" => :milli_g
    else => if words.has("m") or words.has("ms2") { :meters_per_second } else { none }
  }
}

fn ticks_of(words: [Text]) -> F64? {
  match try words.last() {
    "s" | "sec" | "seconds" => 1.0
    "ms" | "millis" | "milliseconds" => 1e3
    "us" | "micros" | "microseconds" => 1e6
    "ns" | "nanoseconds" => 1e9
    else => none
  }
}
