// Making sense of the lines at the top of a logger's file. Every maker words them differently.
import csv

pub table Unit      | per_g: F64 {
  g                 | 1.0
  meters_per_second | 9.80665
  milli_g           | 1000.0
}

// The units are none if the column's name doesn't give them.
pub data Columns {
  time: Int,
  x: Int,
  y: Int,
  z: Int,
  unit: Unit? = none,
  ticks_per_second: F64? = none,
}

pub fn Columns.axes(self) -> [Int; 3] { [@x, @y, @z] }

// The names of several columns, any of which could be the acceleration along this axis.
pub data Rivals { axis: Text, names: List<Text> }

// `lines` is how many lines come before the first sample, and `text` is all of them.
pub data Heading {
  lines: Int,
  text: Text,
  separator: csv.Separator,
  columns: Columns,
  rivals: List<Rivals>,
}

const separators: List<csv.Separator> = [';', '\t', ',']

pub fn read_heading(lines: [Str]) -> Heading? {
  var notes = List<Str>()
  for i, line in lines {
    if not separators.any(separator => is_sample(cells_of(line, separator))) { notes.push(line) }
    if line.starts_with("#") { continue }
    for separator in separators {
      cells = cells_of(line, separator)
      (count, found, rivals) = if is_sample(cells) {
        names = names_above(notes, separator, cells)
        (i, columns_under(names, cells), rivals_among(names))
      } else {
        (i + 1, named_columns(cells), rivals_among(cells))
      }

      if found is some(columns) {
        return Heading { lines: count, text: lines[..count].join("\n"), separator, columns, rivals }
      }
    }
  }

  none
}

// A note needn't be proper CSV.
fn cells_of(line: Str, separator: csv.Separator) -> List<Text> {
  rows = csv.rows(line, separator) catch _ {
    return line.split(separator).list().map(cell => "{cell}")
  }

  rows.first() else []
}

fn is_sample(cells: [Text]) -> Bool { cells.count(cell => number(cell) is not none) >= 3 }

// The samples have begun, so any names are behind a "#", or aren't ones that we know.
fn names_above(notes: [Str], separator: csv.Separator, sample: [Text]) -> List<Text> {
  rows = notes.map(note => cells_of((note.strip_prefix("#") else note).trim(), separator))
  rows.last_where(row => row.size == sample.size) else [""]
}

fn columns_under(cells: [Text], sample: [Text]) -> Columns? {
  names = cells.map(words_of)
  if axis_names.all(axis => names.any(words => has_axis(words, axis))) {
    return named_columns(cells)
  }

  // With nothing to say otherwise, four columns are the time, x, y and z.
  is_plain = sample.size == 4 and sample[1..].all(cell => number(cell) is not none)
  if not is_plain or is_counter(names[0]) { return none }
  ticks_per_second = if names_time(names[0]) { ticks_of(names[0]) } else { none }
  Columns { time: 0, x: 1, y: 2, z: 3, ticks_per_second }
}

// Much of Europe writes a decimal comma.
pub fn number(cell: Str) -> F64? {
  found = cell.to_float() else (try cell.trim().replace(",", ".").to_float())
  if found.is_finite() { found } else { none }
}

// The runs of letters and digits, in lower case. There are two characters for micro.
pub fn words_of(name: Str) -> List<Text> {
  spaced = name
    .replace("µ", "u")
    .replace("μ", "u")
    .lower_ascii().bytes
    .map(c => if c is 'a'..='z' | '0'..='9' { c } else { ' ' })
  spaced.words().list().map(word => word.utf8_lossy())
}

fn named_columns(cells: [Text]) -> Columns? {
  names = cells.map(words_of)
  x = try names.find_where(words => names_axis(words, "x"))
  y = try names.find_where(words => names_axis(words, "y"))
  z = try names.find_where(words => names_axis(words, "z"))
  time = try time_column(names, min(x, min(y, z)))
  if x == y or y == z or x == z or time == x or time == y or time == z { return none }
  Columns { time, x, y, z, unit: unit_of(names[x]), ticks_per_second: ticks_of(names[time]) }
}

// The wrong column would hide every fall, so there's none if it's in doubt.
fn time_column(names: [List<Text>], first_axis: Int) -> Int? {
  named = names.find_where(says_time)
    else names.find_where(names_time)
    else names.find_where(words => words.has("date"))
  if named is not none { return named }

  // A plain T may be the temperature, if another column could be the time.
  if names.find_where(words => words.has("t")) is some(t) {
    is_alone = t == 0 or first_axis == 0 or (t < first_axis and is_counter(names[0]))
    return if is_alone { t } else { none }
  }

  if first_axis == 1 and not is_counter(names[0]) { 0 } else { none }
}

fn says_time(words: [Text]) -> Bool {
  words.any(word => word.contains("time")) and not words.any(word => word.contains("zone"))
}

const time_words = ["ts", "elapsed", "epoch", "unix", "utc"]
const counter_words = ["sample", "index", "idx", "id", "n", "no", "nr", "number", "row", "count"]

// A name that starts with "min" or "h" is seldom a time, as one that starts with "ms" is.
fn names_time(words: [Text]) -> Bool {
  first = words.first() else return false
  says_time(words)
    or time_words.has(first)
    or ((ticks_in(first) else 0.0) >= 1.0 and not is_counter(words))
    or (first == "t" and ticks_of(words) is not none)
}

fn is_counter(words: [Text]) -> Bool {
  words.any(word => counter_words.has(word)) and not says_time(words)
}

const axis_names = ["x", "y", "z"]
const axis_prefixes = ["", "a", "acc", "accel", "acceleration", "gf"]
const other_sensors = ["gyr", "mag", "rot", "rad", "deg", "dps", "compass"]
const compass_units = ["ut", "gauss"]

fn has_axis(words: [Text], axis: Str) -> Bool {
  words.any(word => axis_prefixes.any(prefix => word == "{prefix}{axis}"))
}

// A phone also records gravity by itself, which never shows a blow.
fn names_axis(words: [Text], axis: Str) -> Bool {
  has_axis(words, axis)
    and not words.any(word => other_sensors.any(sensor => word.starts_with(sensor)))
    and not words.any(word => compass_units.has(word))
    and not words[0].starts_with("grav")
}

// The wrong sensor's columns could clip a blow or miss it, and only the file's owner knows which is
// right.
fn rivals_among(cells: [Text]) -> List<Rivals> {
  axis_names
    .map(axis => {
      names = cells.filter(cell => could_be_axis(words_of(cell), axis))
      Rivals { axis, names: names.map(name => name.trim()) }
    })
    .filter(rivals => rivals.names.size > 1)
}

// A second sensor's may be numbered, as in "ax2". A column that names all three is their total.
fn could_be_axis(words: [Text], axis: Str) -> Bool {
  plain: List<Text> =
    words.map(word => if word[word.size - 1].is_digit() { word[..word.size - 1] } else { word })
  names_axis(plain, axis) and not axis_names.all(other => has_axis(plain, other))
}

fn unit_of(words: [Text]) -> Unit? {
  match try words.last() {
    "g" => :g
    "mg" => :milli_g
    else => if words.has("m") or words.has("ms2") { :meters_per_second } else { none }
  }
}

fn ticks_of(words: [Text]) -> F64? {
  words.filter_map(word => ticks_in(word.replace("timestamp", "").replace("time", ""))).last()
}

fn ticks_in(unit: Str) -> F64? {
  match unit {
    "days" => 1.0 / 86_400.0
    "h" | "hr" | "hours" => 1.0 / 3600.0
    "min" | "mins" | "minutes" => 1.0 / 60.0
    "s" | "sec" | "secs" | "seconds" => 1.0
    "ms" | "msec" | "millis" | "milliseconds" => 1e3
    "us" | "usec" | "micros" | "microseconds" => 1e6
    "ns" | "nsec" | "nanos" | "nanoseconds" => 1e9
    else => none
  }
}
