// Where the sensor clips. Too high a limit would pass a clipped blow off as exact, while one that
// isn't known only makes the largest reading a minimum. So the notes are read twice, on purpose:
// strictly for a range to trust, and loosely for any sign that it's too high.
import ../rules/log { Limit, Sample, one_g }
import ./heading { number, words_of }

// The range is known if the lines above the samples state it plainly, and no line of the whole file
// undercuts it. Otherwise `cautious_limit` stands in, until the user gives one.
pub fn known_limit(heading: Str, file: Str) -> Limit? {
  stated = try stated_limit(heading)
  if is_undercut(stated, file) { none } else { stated }
}

// A sensor with one range that clipped at all did so at the file's largest value. This is one limit
// for the whole file, so if the range changed, or one direction's is lower, a blow that clipped at
// the lower one passes for exact.
pub fn cautious_limit(samples: [Sample]) -> Limit {
  claim every sample in samples { largest_part(sample) <= result }
  claim result == 2 * one_g or samples.any(sample => largest_part(sample) == result)

  max(2 * one_g, samples.map(largest_part).max() else 0)
}

pub fn largest_part(sample: Sample) -> Int {
  claim every limit: Limit { sample.is_clipped(limit) == (100 * result >= 98 * limit) }

  max(sample.x.abs(), max(sample.y.abs(), sample.z.abs()))
}

// The strict reading. It takes a note such as "# Range: ±16 g", and there's no limit if the notes
// about the sensor disagree.
fn stated_limit(notes: Str) -> Limit? {
  ranges = notes.lower_ascii().lines().flat_map(sensor_ranges)
  limit = try ranges.filter_map(opening_figure).first()
  if ranges.flat_map(figures_in).all(figure => figure == limit) { limit } else { none }
}

const sensor_words = ["g", "sensor", "logger", "measurement", "measuring", "scale"]

// What follows each "range" on this line, unless it's the range of something else, such as a
// weight.
fn sensor_ranges(line: Str) -> List<Text> {
  parts = line.split_text("range").list()
  var ranges = List<Text>()
  for i in 1..parts.size {
    clause = parts[i - 1].replace(";", ",").split(',').list().last() else ""
    label = words_of(clause).last() else ""
    is_sensor = label.is_empty() or label.starts_with("acc") or sensor_words.has(label)
    if is_sensor and not starts_with_letter(parts[i]) { ranges.push(parts[i]) }
  }

  ranges
}

// It has to be in g, since a gyroscope has a range too.
fn opening_figure(range: Str) -> Limit? {
  digits_at = try range.bytes.find_where(c => c.is_digit())
  (amount, some(unit_rest)) = range[digits_at..].cut('g') else return none
  if starts_with_letter(unit_rest) { return none }
  Limit.of(try ((try number(amount.trim())) * F64(one_g)).round().to_int())
}

fn figures_in(range: Str) -> List<Limit> {
  var figures = List<Limit>(), is_in_number = false
  for at, c in range.bytes {
    if c.is_digit() and not is_in_number and opening_figure(range[at..]) is some(figure) {
      figures.push(figure)
    }

    is_in_number = c.is_digit() or (is_in_number and c is '.' | ',')
  }

  figures
}

fn starts_with_letter(text: Str) -> Bool { text.bytes.first() is some('a'..='z') }

const letter_g = ascii_set("gG")
const letters = ascii_set_where(c => c is 'a'..='z')
const full_scale = ["full scale", "full-scale", "full_scale", "fullscale"]

// The loose reading. It asks whether any line is about a range, whatever its label, and gives a
// lower one than this.
fn is_undercut(limit: Limit, text: Str) -> Bool {
  for line in text.split('\n') {
    // Nearly every line is a sample, with no unit in it.
    if line.bytes.find_in(letter_g) is none { continue }
    var note = line.lower_ascii()
    if note.contains("full") {
      for name in full_scale { note = note.replace(name, "range") }
    }

    if is_about_range(note) and limits_in(note).any(other => other < limit) { return true }
  }

  false
}

const lookalikes = ["orange", "arrange", "rearrange", "strange"]

fn is_about_range(note: Str) -> Bool {
  note.contains("range") and words_of(note).any(word => {
    word.contains("range") and not lookalikes.any(other => word.starts_with(other))
  })
}

// A unit goes with all the numbers that lead up to it, as in "16/64/200 g". One that's in the
// label, as in "range (g): 16", goes with those that follow.
fn limits_in(note: Str) -> List<Limit> {
  plain = note.replace("µ", "u").replace("μ", "u").replace(" to ", "/").replace(" or ", "/")
  var limits = List<Limit>(), rest: Str = plain, previous: Str = "", labeled: Str = ""
  while not rest.is_empty() {
    start = rest.bytes.find_in_or_end(letters)
    end = rest.bytes.skip(start, letters)
    (amounts, word) = (amounts_in(rest[..start]), rest[start..end])
    unit = if word is "g" | "mg" { word } else { labeled }
    limits.extend(amounts.filter_map(amount => limit_of(amount, unit)))
    is_label = amounts.is_empty() and (previous.contains("range") or previous == "in")
    (labeled, previous, rest) = (if is_label { word } else { "" }, word, rest[end..])
  }

  limits
}

// A number before the colon is a part of the label.
fn amounts_in(text: Str) -> List<Text> {
  listed = text.split_in(ascii_set(":=")).last() else ""
  spaced = listed.bytes.map(c => if c is '0'..='9' | '.' | ',' { c } else { ' ' }).utf8_lossy()
  spaced.words().list().flat_map(word => {
    amount = word.trim_end_chars(ascii_set(".,")).trim_prefix(",")
    parts = if number(amount) is none { amount.split(',').list() } else { [amount] }
    parts.filter(part => not part.is_empty()).map(part => "{part}")
  })
}

// In mg, a comma before the last three digits is between thousands.
fn limit_of(amount: Str, unit: Str) -> Limit? {
  milli_g = match unit {
    "g" => (try number(amount)) * F64(one_g)
    "mg" if amount.cut(',').1?.size == 3 => try number(amount.replace(",", ""))
    "mg" => try number(amount)
    else => return none
  }

  Limit.of(try milli_g.round().to_int())
}
