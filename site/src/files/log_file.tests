test "a log that's written reads back the same" (steps: List<(u32, i16, i16, i16)>, limit: Limit) {
  var samples = List.filled_by(2 + steps.size, i => Sample { time: i, x: 0, y: 0, z: 1000 })
  for (step, x, y, z) in steps {
    samples.push(Sample { time: samples[samples.size - 1].time + step, x, y, z })
  }

  file = read_log(write_log(Log(samples, limit), 1_793_599_200))
  expect file.samples == samples and file.limit == limit
  expect file.calendar.stamp(0) == "2026-11-02 06:00:00.000 UTC"
}

const two_samples = [
  Sample { time: 0, x: 0, y: 0, z: 1000 },
  Sample { time: 500_000, x: -2000, y: 0, z: 1000 },
]

test "the same two samples are read in each dialect" {
  text = each(
    "time,x,y,z\n0,0,0,1\n0.5,-2,0,1",
    "\u{FEFF}Zeit;X;Y;Z\r\n0;0;0;9,807\r\n0,5;-19,613;0;9,807\r\n",
    "7, 0, 0, 1000\n7.5, -2000, 0, 1000\n\n",
    "A 5\" logger\nt (ms),z,y,x,temp\n0,1,0,0,\n250,,,,21.5\n# Alarm\n500,1,0,-2,\n",
    "time,x,y,z\n0,0,0,1\n0.5,-2,0,1\n0.6,0.0",
    "time,x,y,z\n2026-11-02 06:00:00,0,0,1\n2026-11-02 06:00:00.5,-2,0,1\n2026-11-02 06:",
  )
  expect read_log(text).samples == two_samples
}

test "a file that can't be trusted is refused, with its line" {
  expect read_log("") fails Problem.no_columns
  expect read_log("time,x,y,z\n0,0,0,1\n") fails Problem.too_short
  expect read_log("# a\ntime,x,y,z\n0,0,0,1\n1,0,OVER,1\n2,0,0,1\n") fails Problem.bad_row(4)
  expect read_log("time,x,y,z\n0,0,0,1\n1,0,NaN,1\n") fails Problem.bad_row(3)
  expect read_log("time,x,y,z\n5,0,0,1\n4,0,0,1\n") fails Problem.backward(3)
  expect read_log("time,x,y,z\n0,0,0,1\n99999999,0,0,1\n") fails Problem.bad_time(3)
  expect read_log("time,x,y,z\n0,0,0,1\n1,0,0,1e30\n") fails Problem.out_of_range
}

test "a log with gravity taken out is refused, since it would all look like falling" {
  expect read_log("time,x,y,z\n0,0.01,0,0\n0.01,0,0.02,0\n0.02,0,0,30\n") fails Problem.no_gravity
}

test "no text makes the reader panic" (text: Text) {
  _ = read_log("time,x,y,z\n0,0,0,1\n{text}") catch _ { return }
}

test "the time and the readings come from the right columns, in the right unit" {
  text = each(
    "Sample,Seconds,X,Y,Z\n1,0,0,0,1\n2,0.5,-2,0,1",
    "No,Date,X,Y,Z\n1,2026-11-02 06:00:00,0,0,1\n2,2026-11-02 06:00:00.5,-2,0,1",
    "Zeit,Seconds,X,Y,Z,T\n06:00,0,0,0,1,21\n06:00,0.5,-2,0,1,21",
    "# time (ms),z,y,x\n0,1,0,0\n500,1,0,-2",
    "Time (ms),Ch1,Ch2,Ch3\n0,0,0,1\n500,-2,0,1",
    "Time (msec),x,y,z\n0,0,0,1\n500,-2,0,1",
    "\"Time, s\",x,y,z,tilt\n0,0,0,1,0\n0.5,-2,0,1,0",
    "time,gravity.x,gravity.y,gravity.z,acc.x,acc.y,acc.z\n0,0,0,1,0,0,1\n0.5,0,0,1,-2,0,1",
  )
  expect read_log(text).samples == two_samples
}

test "a file is refused if it doesn't say which column is the time" {
  expect read_log("Sample,X,Y,Z\n1,0,0,1\n2,-2,0,1") fails Problem.no_columns
  expect read_log("Nr,Zeit,X,Y,Z\n1,0,0,0,1\n2,0.5,-2,0,1") fails Problem.no_columns
  expect read_log("Zeit,X,Y,Z,T\n0,0,0,1,21\n0.5,-2,0,1,21") fails Problem.no_columns
}

test "four columns aren't taken for the time, x, y and z if two of them are along one direction" {
  expect read_log("time,low z,high z,temp\n0,1,1,0\n1,16,60,0") fails Problem.several_sets(_)
}

test "a total, a scaled figure or a note about the axes isn't a second set" {
  text = each(
    "time,x,y,z,sqrt(x2 + y2 + z2)\n0,0,0,1,1\n0.5,-2,0,1,2.2",
    "time,x,y,z,temp x10\n0,0,0,1,210\n0.5,-2,0,1,210",
    "gain x,offset x,gain y,gain z\ntime,x,y,z\n0,0,0,1\n0.5,-2,0,1",
  )
  expect read_log(text).samples == two_samples
}

test "a sample whose readings are lost is refused, since it may be the blow" {
  row = each("1 OVERLOAD", "1,,,", "1;0;0;16", "# lid,\"\n1,0,0,16\n# 5\"")
  expect read_log("time,x,y,z\n0,0,0,1\n{row}\n2,0,0,1\n") fails Problem.bad_row(3)
  expect read_log("time,x,y,z\n0,0,0,1\n1,0,0,1\n2,0,0,OVER") fails Problem.bad_row(4)
}

const damage = ["", " ", "OVER", "NaN", ">16", "--"]
type Row3 = Int where 1 <= it <= 3

test "a row that's damaged in any way is refused, unless it's the last and was cut short" (
  row: Row3,
  spoiled: (Bool, Bool, Bool),
  mark: u8,
  joint: u8,
  ends_line: Bool,
) {
  (hurt, between) = (damage[mark % damage.size], [",", ";", " "][joint % 3])
  cells = [spoiled.0, spoiled.1, spoiled.2].map(is_spoiled => if is_spoiled { hurt } else { "3" })
  if cells.all(cell => cell == "3") and between == "," { return }
  var lines = List.filled_by(4, i => "{i},0,0,1")
  lines[row] = "{row}{between}{cells.join(between)}"
  text = "time,x,y,z\n{lines.join("\n")}{if ends_line { "\n" } else { "" }}"
  is_cut_short = lines[row] == "3,3,3," or lines[row] == "3,3,3, "
  if row == 3 and not ends_line and is_cut_short { return }
  expect read_log(text) fails Problem.bad_row(row + 2)
}

test "a last line may be cut short anywhere, and notes among the samples are passed over" {
  line = "0.6,-0.25,1e-3,-"
  ending = line[..each(0..=line.size)] + each("", "\0\0")
  note = each("Alarm", ",,,", "# 0.2,0,0,9")
  expect read_log("time,x,y,z\n0,0,0,1\n{note}\n0.5,-2,0,1\n{ending}").samples == two_samples
}

// A phone's linear acceleration, in m/s², is often near 1 on a rough road.
test "shaking that's about 1 in size isn't taken for gravity" {
  var text = "time (ms),x,y,z\n"
  for i in 0..3000 {
    text.add("{10 * i},0,0,{if i % 300 < 100 { 0.0 } else { 1.2 * (F64(i) / 3.0).sin() }}\n")
  }

  expect read_log(text) fails Problem.no_gravity
}
