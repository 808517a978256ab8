import ./log_file { read_log }

fn turned(file: LogFile, setup: Setup) -> List<(Int, Int, Int)> {
  setup.apply(file).samples.map(sample => (Int(sample.x), Int(sample.y), Int(sample.z)))
}

test "a logger that's lying flat needs no turning" {
  file = read_log("time,x,y,z\n0,0,0,1\n1,2,3,4\n")
  expect turned(file, likely_setup(file)) == [(0, 0, 1000), (2000, 3000, 4000)]
}

test "a logger on the wall is turned so that the crate starts upright, and isn't mirrored" {
  file = read_log("time,x,y,z\n0,0,1,0\n1,2,3,4\n")
  expect likely_setup(file) == Setup { top: :plus_y, front: :plus_z, limit: none }
  expect turned(file, likely_setup(file)) == [(0, 0, 1000), (2000, -4000, 3000)]
  expect turned(file, Setup { top: :plus_y, front: :minus_z, limit: none })[1]
    == (-2000, 4000, 3000)
}
