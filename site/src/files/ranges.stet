// Looking for any sign that the sensor clips sooner than the file's stated range. A false alarm
// only makes the largest reading a minimum, so this takes in far more than it takes to state a
// range.
import ../rules/log { Limit, one_g }
import ./heading { number, words_of }

const letter_g = ascii_set("gG")
const letters = ascii_set_where(c => c is 'a'..='z')
const full_scale = ["full scale", "full-scale", "full_scale", "fullscale"]

// Whether any line of the file is about a range, and gives a lower one than this.
pub fn is_undercut(limit: Limit, text: Str) -> Bool {
  for line in text.split('\n') {
    // Nearly every line is a sample, with no unit in it.
    if line.bytes.find_in(letter_g) is none { continue }
    var note = line.lower_ascii()
    if note.contains("full") {
      for name in full_scale { note = note.replace(name, "range") }
    }

    if is_about_range(note) and limits_in(note).any(other => other < limit) { return true }
  }

  false
}

const lookalikes = ["orange", "arrange", "rearrange", "strange"]

fn is_about_range(note: Str) -> Bool {
  note.contains("range") and words_of(note).any(word => {
    word.contains("range") and not lookalikes.any(other => word.starts_with(other))
  })
}

// A unit goes with all the numbers that lead up to it, as in "16/64/200 g". One that's in the
// label, as in "range (g): 16", goes with those that follow.
fn limits_in(note: Str) -> List<Limit> {
  plain = note.replace("µ", "u").replace("μ", "u").replace(" to ", "/").replace(" or ", "/")
  var limits = List<Limit>(), rest: Str = plain, previous: Str = "", labeled: Str = ""
  while not rest.is_empty() {
    start = rest.bytes.find_in_or_end(letters)
    end = rest.bytes.skip(start, letters)
    (amounts, word) = (amounts_in(rest[..start]), rest[start..end])
    unit = if word is "g" | "mg" { word } else { labeled }
    limits.extend(amounts.filter_map(amount => limit_of(amount, unit)))
    is_label = amounts.is_empty() and (previous.contains("range") or previous == "in")
    (labeled, previous, rest) = (if is_label { word } else { "" }, word, rest[end..])
  }

  limits
}

// A number before the colon is a part of the label.
fn amounts_in(text: Str) -> List<Text> {
  listed = text.split_in(ascii_set(":=")).last() else ""
  spaced = listed.bytes.map(c => if c is '0'..='9' | '.' | ',' { c } else { ' ' }).utf8_lossy()
  spaced.words().list().flat_map(word => {
    amount = word.trim_end_chars(ascii_set(".,")).trim_prefix(",")
    parts = if number(amount) is none { amount.split(',').list() } else { [amount] }
    parts.filter(part => not part.is_empty()).map(part => "{part}")
  })
}

// In mg, a comma before the last three digits is between thousands.
fn limit_of(amount: Str, unit: Str) -> Limit? {
  milli_g = match unit {
    "g" => (try number(amount)) * F64(one_g)
    "mg" if amount.cut(',').1?.size == 3 => try number(amount.replace(",", ""))
    "mg" => try number(amount)
    else => return none
  }

  Limit.of(try milli_g.round().to_int())
}
