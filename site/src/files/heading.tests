fn columns(line: Str) -> Columns? { read_heading([line])?.columns }

test "columns are found by name, in any order and among other sensors'" {
  expect columns("time,x,y,z") == Columns { time: 0, x: 1, y: 2, z: 3 }
  expect columns("time,seconds_elapsed,z,y,x") == Columns { time: 0, x: 4, y: 3, z: 2 }
  expect columns("Gyro X;Gyro Y;Gyro Z;Timestamp;AccX;AccY;AccZ")
    == Columns { time: 3, x: 4, y: 5, z: 6 }
  expect columns("name,price,quantity") is none and columns("x,y,z") is none
}

test "units are read from the names" {
  phone =
    columns(`"Time (s)","Acceleration x (m/s^2)","Acceleration y (m/s^2)","Acceleration z (m/s^2)"`)
  expect phone?.unit == Unit.meters_per_second and phone?.ticks_per_second == 1.0
  logger = columns("t [µs]\tax_mg\tay_mg\taz_mg")
  expect logger?.unit == Unit.milli_g and logger?.ticks_per_second == 1e6
}

test "a file may have notes above its names, or no names" {
  expect read_heading(["Logger 7, serial 1234", "", "time,x,y,z"])?.lines == 3
  expect read_heading(["# notes", "0.0,0.01,0.02,1.0"])?.lines == 1
}
