// The same three samples, written out as different loggers would.
import csv
import ../rules/log { Sample }
import ./log_file { advice, read_log }

const samples = [
  Sample { time: 0, x: 0, y: 0, z: 1000 },
  Sample { time: 90_000_000, x: -2000, y: 3000, z: 4000 },
  Sample { time: 180_000_000, x: 1000, y: 0, z: 0 },
]

// A column's name, and its cell in each row.
data Column { name: Text, cells: List<Text> }

fn column(name: Str, cells: Str) -> Column {
  Column { name, cells: cells.words().list().map(cell => "{cell}") }
}

const times = [
  column("time", "0 90 180"),
  column("Time, s", "0 90 180"),
  column("Seconds", "0 90 180"),
  column("ts", "1793599200 1793599290 1793599380"),
  column("Date", "2026-11-02T06:00:00 2026-11-02T06:01:30 2026-11-02T06:03:00"),
  column("millis", "0 90000 180000"),
  column("timeMs", "0 90000 180000"),
  column("Time (msec)", "0 90000 180000"),
  column("time_ms_since_boot", "0 90000 180000"),
  column("t [μs]", "0 90000000 180000000"),
  column("Time (min)", "0 1.5 3"),
  column("Elapsed (h)", "0 0.025 0.05"),
]

fn axes(before: Str, after: Str, cells: [Str]) -> List<Column> {
  List.filled_by(3, i => column("{before}{["x", "y", "z"][i]}{after}", cells[i]))
}

const readings = [
  axes("", "", ["0 -2 1", "0 3 0", "1 4 0"]),
  axes("a", "_mg", ["0 -2000 1000", "0 3000 0", "1000 4000 0"]),
  axes("Acceleration ", ", m/s^2", ["0 -19.613 9.807", "0 29.42 0", "9.807 39.227 0"]),
]

const bystanders: List<List<Column>> = [
  [column("Sample", "1 2 3")],
  [column("S.No", "1 2 3")],
  [column("T", "21 21 22")],
  [column("Speed (m/s)", "0 5 9")],
  [column("Time zone", "1 1 1")],
  axes("Gravity ", "", ["0 0 1", "0 0 0", "1 1 0"]),
  axes("Gyro ", "", ["1 1 1", "0 0 0", "0 0 0"]),
  axes("Compass ", "", ["0.1 0.1 0.1", "0.2 0.2 0.2", "0.95 0.95 0.95"]),
  axes("", " (µT)", ["20 20 20", "0 0 0", "44 44 44"]),
]

type Picks = List<u8> where it.size <= 4
type Places = List<u8> where it.size == 19

// Which time and readings a file has, what else it has, in what order, and how it's written.
data Layout {
  time: u8,
  reading: u8,
  others: Picks,
  places: Places,
  separator: u8,
  is_commented: Bool,
}

fn Layout.readings(self) -> List<Column> { readings[@reading % readings.size] }

fn Layout.text(self, more: List<Column> = []) -> Text {
  wanted = [times[@time % times.size]] + @readings() + more
  var columns = List<Column>()
  for i, next in wanted + @others.flat_map(other => bystanders[other % bystanders.size]) {
    columns.insert(Int(@places[i]) % (columns.size + 1), next)
  }

  separators: List<csv.Separator> = [',', ';', '\t']
  var out = csv.Writer.for_programs(separators[@separator % 3])
  out.write_row(columns.map(next => next.name))
  for row in 0..3 { out.write_row(columns.map(next => next.cells[row])) }
  "{if @is_commented { "# " } else { "" }}{out.take_text()}"
}

test "a log reads the same whatever its columns are called, and whatever is among them" (
  layout: Layout,
) {
  expect read_log(layout.text()).samples == samples
}

// What comes before and after the direction, in a second accelerometer's names.
const rivals = [
  ("", ""), ("high ", ""), ("Acc", " (g)"), ("linear_accel.", ""), ("gF", ""), ("a", "2"),
]

fn refusal(text: Str) -> Text {
  _ = read_log(text) catch problem { return advice(problem) }
  "none"
}

test "a file is refused just if a direction has a second column, and the reason names both" (
  layout: Layout,
  rival: u8,
  doubled: (Bool, Bool, Bool),
) {
  (before, after) = rivals[rival % rivals.size]
  second = axes(before, after, ["0 0 0", "0 0 0", "1 60 1"])
  is_doubled = [doubled.0, doubled.1, doubled.2]
  directions = [0, 1, 2].filter(i => is_doubled[i])
  reason = refusal(layout.text(more: directions.map(i => second[i])))
  expect reason.contains("Keep one set") == not directions.is_empty()
  expect reason.count("“") == 2 * directions.size
  for i in directions {
    expect reason.contains("“{layout.readings()[i].name}”")
      and reason.contains("“{second[i].name}”")
  }
}
