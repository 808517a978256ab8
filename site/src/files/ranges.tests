// Which range a file is taken to have, and where it clips if that isn't known.
import ../rules/study { Study }
import ../testing/logs { Stretch, air, feeling, noting, usual_file }
import ./log_file { read_log }
import ./setup { likely_setup }

fn limit_under(notes: Str) -> Limit? { read_log("{notes}\ntime,x,y,z\n0,0,0,1\n1,0,0,1\n").limit }

test "only a range in g is taken as the sensor's limit" {
  expect stated_limit("# Range: ±16 g") == 16_000 and stated_limit("Accel range,2.5G") == 2500
  expect stated_limit("Gyro range: 2000 deg/s") is none and stated_limit("Range: 4 gauss") is none
  expect stated_limit("Weight: 400 g") is none and stated_limit("range: 1 g") is none
  expect stated_limit("Range;2,5 g") == 2500
}

test "a weight isn't the sensor's range, and nor is one of two ranges" {
  expect limit_under("# Cargo: orange juice, 500 g\n# Range: 16 g") == 16_000
  expect stated_limit("# Weight range: 900 g") is none
  expect stated_limit("# Range: 32 g (±16 g)") is none
  expect stated_limit("High-g range: 200 g\nLow-g range: 16 g") is none
}

// The range that's known, and the peak of a drop that lands at 12 g.
fn range_and_peak(notes: Str, among_samples: [Stretch] = []) -> (Limit?, Text?) {
  file = read_log(usual_file(among_samples + [air(400), feeling(20, z: 12)], notes: notes))
  (file.limit, Study(likely_setup(file).apply(file)).worst()?.peak()?.text(:g))
}

test "a range is known only if a note above the names states it plainly" {
  for notes in ["# Full scale range: 16 g", "# Range: 16 g\n# Z range: 200 g"] {
    expect range_and_peak(notes) == (16_000, "12.0 g")
  }

  for notes in [
    "# Full scale: 16 g",
    "# Range: 16000 mg",
    "# Range (g): 16",
    "# Trigger 3 g, range 16 g",
  ] {
    expect range_and_peak(notes) == (none, "at least 12.0 g")
  }

  expect range_and_peak("", among_samples: [noting("# Range: 16 g")]) == (none, "at least 12.0 g")
}

test "with no range given, the largest reading is taken for the limit" {
  limits = ["0,0,0,1\n1,0,-15.9,1", "0,0,0,1\n1,0,0,1", "# range 200 g\n0,0,0,1\n1,0,16,1"].map(
    text => {
      file = read_log(text)
      Int(likely_setup(file).apply(file).limit)
    }
  )
  expect limits == [15_900, 2000, 200_000]
}

// A logger whose sensor clips at 16 g could have any of these above its samples.
const own_ranges = [
  "# Range: ±16 g",
  "Accel range,16G",
  "AccRange=16g",
  "# Sensor range 16 g, in steps of 0.004 g",
]

const other_notes = [
  "# Cargo: orange juice, 500 g",
  "Arranged by dock 4, label 20 g",
  "# Weight range: 900 g",
  "# Largest range: 200 g",
  "Gyro range: 2000 deg/s",
  "# Ranges: 16/64/200 g",
]

const unclear_ranges = [
  "# Range: 32 g (±16 g)",
  "# High-g range: 200 g\n# Low-g range: 16 g",
  "# Range: x 64 g, y 64 g, z 16 g",
  "# Range: -16 to 200 g",
]

type Remark = own(u8) | other(u8) | unclear(u8)
type Remarks = List<Remark> where it.size <= 4

test "whatever the notes say, a clipped reading is a minimum, and a plain range is kept" (
  notes: Remarks,
) {
  lines = notes.map(note => match note {
    :own(i) => own_ranges[i % own_ranges.size]
    :other(i) => other_notes[i % other_notes.size]
    :unclear(i) => unclear_ranges[i % unclear_ranges.size]
  })

  file = read_log("{lines.join("\n")}\ntime,x,y,z\n0,0,0,1\n1,0,0,16\n")
  log = likely_setup(file).apply(file)
  expect log.samples[1].strength(log.limit).is_minimum
  if not notes.any(note => note is :unclear(_)) {
    expect (file.limit == 16_000) == notes.any(note => note is :own(_))
  }
}

// These notes go beside a range that's stated plainly, and have any label, figure, wording and
// place. The first few labels are what the sensor's own range is called.
const labels = [
  "Range", "Sensor range", "ACC RANGE", "Selected range", "Z range", "RangeZ", "autorange",
  "Weight range", "Ranges", "Full scale",
]

const own_labels = 3
const other_subjects = ["Orange juice", "Arranged by dock", "Weight", "Trigger"]

// These are in thousandths of a g, and on each side of 2 g and of the stated 100 g.
const stated = 100_000
const figures = [4, 1999, 2000, 2500, 16_000, 99_000, 100_000, 200_000]

type Wording = in_g | in_mg | grouped | terse | decimal_comma | label_last | unit_first | listed
type Place = above | among | bare | in_a_row | last
data Note { label: u8, is_range: Bool, figure: u8, wording: Wording, place: Place }

fn Note.milli_g(self) -> Int { figures[@figure % figures.size] }

fn Note.text(self) -> Text {
  label = if @is_range { labels[@label % labels.size] } else { other_subjects[@label % 4] }
  g = (F64(@milli_g()) / 1000.0).to_fixed(3).without_trailing_zeros()
  match @wording {
    :in_g => "{label}: ±{g} g"
    :in_mg => "{label}: {@milli_g()} mg"
    :grouped => "{label}: {@milli_g().with_commas()} mg"
    :terse => "{label}={g}G"
    :decimal_comma => "{label} {g.replace(".", ",")} g."
    :label_last => "Now at {g} g {label}"
    :unit_first => "{label} (g): {g}"
    :listed => "{label}: {g}/100 g"
  }
}

fn file_with(notes: [Note]) -> Text {
  var above = "", among = "", last = ""
  for note in notes {
    match note.place {
      :above => above.add("# {note.text()}\n")
      :among => among.add("# {note.text()}\n")
      :bare => among.add("{note.text()}\n")
      :in_a_row => among.add("1;0;0;1;{note.text()}\n")
      :last => last.add("\n# {note.text()}")
    }
  }

  "# Range: 100 g\n{above}time;x;y;z\n0;0;0;1\n{among}2;0;0;16{last}"
}

type Notes = List<Note> where it.size <= 3

test "the range isn't known if any note about one gives a lower figure of 2 g or more" (
  notes: Notes,
) {
  limit = read_log(file_with(notes)).limit
  ranges = notes.filter(note => note.is_range)
  if ranges.any(note => 2000 <= note.milli_g() < stated) {
    expect limit is none
  } else if ranges.all(note => not may_disagree(note)) {
    expect limit == stated
  }
}

// A second range of the sensor's own, above the names, can leave it unknown even if it's higher.
fn may_disagree(note: Note) -> Bool {
  note.place == :above and note.label % labels.size < own_labels and note.milli_g() != stated
}

fn limit_beside(note: Str) -> Limit? {
  read_log("# Range: 200 g\ntime,x,y,z\n0,0,0,1\n# {note}\n1,0,0,1\n").limit
}

test "a lower figure is found in a list, a span or a row of cells" {
  note = each(
    "Ranges: 2,4,8 g",
    "Range: -16 to 200 g",
    "Range: ±16 or ±200 g",
    "Range,16,g",
    "Range in mg = 16000, rate: 800 Hz",
    "range_g=16",
    "Range: 16\u{a0}g",
  )
  expect limit_beside(note) is none
}

test "a number that isn't in g or mg, or is under 2 g, leaves the range known" {
  note = each(
    "Range 2: 200 g",
    "Range: 200 g, 20 LSB/g, 12 bit",
    "Range: 200 g, steps of 97,65 mg",
    "Range: 200 g, steps of 3.906 mg",
    "Range: 200 g, noise 150 µg",
    "Compass range: 4 gauss",
    "Gyro range: 125 deg/s",
    "Range: 1{"0".repeat(400)} g",
  )
  expect limit_beside(note) == 200_000
}

test "no note makes the search panic" (before: Text, after: Text) {
  _ = is_undercut(200_000, "{before} range {after} g")
}
