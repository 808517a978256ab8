// A file that states its range plainly, and has other notes of any label, figure, wording and
// place.
import ./log_file { read_log }

// The first few are what the sensor's own range is called.
const labels = [
  "Range", "Sensor range", "ACC RANGE", "Selected range", "Z range", "RangeZ", "autorange",
  "Weight range", "Ranges", "Full scale",
]

const own_labels = 3
const other_subjects = ["Orange juice", "Arranged by dock", "Weight", "Trigger"]

// These are in thousandths of a g, and on each side of 2 g and of the stated 100 g.
const stated = 100_000
const figures = [4, 1999, 2000, 2500, 16_000, 99_000, 100_000, 200_000]

type Wording = in_g | in_mg | grouped | terse | decimal_comma | label_last | unit_first | listed
type Place = above | among | bare | in_a_row | last
data Note { label: u8, is_range: Bool, figure: u8, wording: Wording, place: Place }

fn Note.milli_g(self) -> Int { figures[@figure % figures.size] }

fn Note.text(self) -> Text {
  label = if @is_range { labels[@label % labels.size] } else { other_subjects[@label % 4] }
  g = (F64(@milli_g()) / 1000.0).to_fixed(3).without_trailing_zeros()
  match @wording {
    :in_g => "{label}: ±{g} g"
    :in_mg => "{label}: {@milli_g()} mg"
    :grouped => "{label}: {@milli_g().with_commas()} mg"
    :terse => "{label}={g}G"
    :decimal_comma => "{label} {g.replace(".", ",")} g."
    :label_last => "Now at {g} g {label}"
    :unit_first => "{label} (g): {g}"
    :listed => "{label}: {g}/100 g"
  }
}

fn file_with(notes: [Note]) -> Text {
  var above = "", among = "", last = ""
  for note in notes {
    match note.place {
      :above => above.add("# {note.text()}\n")
      :among => among.add("# {note.text()}\n")
      :bare => among.add("{note.text()}\n")
      :in_a_row => among.add("1;0;0;1;{note.text()}\n")
      :last => last.add("\n# {note.text()}")
    }
  }

  "# Range: 100 g\n{above}time;x;y;z\n0;0;0;1\n{among}2;0;0;16{last}"
}

type Notes = List<Note> where it.size <= 3

test "the range isn't known if any note about one gives a lower figure of 2 g or more" (
  notes: Notes,
) {
  limit = read_log(file_with(notes)).limit
  ranges = notes.filter(note => note.is_range)
  if ranges.any(note => 2000 <= note.milli_g() < stated) {
    expect limit is none
  } else if ranges.all(note => not may_disagree(note)) {
    expect limit == stated
  }
}

// A second range of the sensor's own, above the names, can leave it unknown even if it's higher.
fn may_disagree(note: Note) -> Bool {
  note.place == :above and note.label % labels.size < own_labels and note.milli_g() != stated
}

fn limit_beside(note: Str) -> Limit? {
  read_log("# Range: 200 g\ntime,x,y,z\n0,0,0,1\n# {note}\n1,0,0,1\n").limit
}

test "a lower figure is found in a list, a span or a row of cells" {
  note = each(
    "Ranges: 2,4,8 g",
    "Range: -16 to 200 g",
    "Range: ±16 or ±200 g",
    "Range,16,g",
    "Range in mg = 16000, rate: 800 Hz",
    "range_g=16",
    "Range: 16\u{a0}g",
  )
  expect limit_beside(note) is none
}

test "a number that isn't in g or mg, or is under 2 g, leaves the range known" {
  note = each(
    "Range 2: 200 g",
    "Range: 200 g, 20 LSB/g, 12 bit",
    "Range: 200 g, steps of 97,65 mg",
    "Range: 200 g, steps of 3.906 mg",
    "Range: 200 g, noise 150 µg",
    "Compass range: 4 gauss",
    "Gyro range: 125 deg/s",
    "Range: 1{"0".repeat(400)} g",
  )
  expect limit_beside(note) == 200_000
}

test "no note makes the search panic" (before: Text, after: Text) {
  _ = is_undercut(200_000, "{before} range {after} g")
}
