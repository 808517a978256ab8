import ./log_file { read_log }

fn turned(file: LogFile, setup: Setup) -> List<(Int, Int, Int)> {
  setup.apply(file).samples.map(sample => (Int(sample.x), Int(sample.y), Int(sample.z)))
}

test "a logger that's lying flat needs no turning" {
  file = read_log("time,x,y,z\n0,0,0,1\n1,2,3,4\n")
  expect turned(file, likely_setup(file)) == [(0, 0, 1000), (2000, 3000, 4000)]
}

test "a logger on the wall is turned so that the crate starts upright, and isn't mirrored" {
  file = read_log("time,x,y,z\n0,0,1,0\n1,2,3,4\n")
  expect likely_setup(file) == Setup { top: :plus_y, front: :plus_z, limit: none }
  expect turned(file, likely_setup(file)) == [(0, 0, 1000), (2000, -4000, 3000)]
  expect turned(file, Setup { top: :plus_y, front: :minus_z, limit: none })[1]
    == (-2000, 4000, 3000)
}

test "with no range given, the largest reading is taken for the limit" {
  limits = ["0,0,0,1\n1,0,-15.9,1", "0,0,0,1\n1,0,0,1", "# range 200 g\n0,0,0,1\n1,0,16,1"].map(
    text => {
      file = read_log(text)
      Int(likely_setup(file).apply(file).limit)
    }
  )
  expect limits == [15_900, 2000, 200_000]
}

// A logger whose sensor clips at 16 g could have any of these above its samples.
const own_ranges = [
  "# Range: ±16 g",
  "Accel range,16G",
  "AccRange=16g",
  "# Sensor range 16 g, in steps of 0.004 g",
]

const other_notes = [
  "# Cargo: orange juice, 500 g",
  "Arranged by dock 4, label 20 g",
  "# Weight range: 900 g",
  "# Largest range: 200 g",
  "Gyro range: 2000 deg/s",
  "# Ranges: 16/64/200 g",
]

const unclear_ranges = [
  "# Range: 32 g (±16 g)",
  "# High-g range: 200 g\n# Low-g range: 16 g",
  "# Range: x 64 g, y 64 g, z 16 g",
  "# Range: -16 to 200 g",
]

type Note = own(u8) | other(u8) | unclear(u8)
type Notes = List<Note> where it.size <= 4

test "whatever the notes say, a clipped reading is a minimum, and a plain range is kept" (
  notes: Notes,
) {
  lines = notes.map(note => match note {
    :own(i) => own_ranges[i % own_ranges.size]
    :other(i) => other_notes[i % other_notes.size]
    :unclear(i) => unclear_ranges[i % unclear_ranges.size]
  })

  file = read_log("{lines.join("\n")}\ntime,x,y,z\n0,0,0,1\n1,0,0,16\n")
  log = likely_setup(file).apply(file)
  expect log.samples[1].strength(log.limit).is_minimum
  if not notes.any(note => note is :unclear(_)) {
    expect (file.limit == 16_000) == notes.any(note => note is :own(_))
  }
}
