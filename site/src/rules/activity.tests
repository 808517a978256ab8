import ../examples/recorder { Recorder }
import ./face { Face }
import ./log { hour, millisecond }

// Each phase, with its length to the nearest five minutes.
fn outline(log: Log) -> List<Text> {
  find_phases(log).phases.map(phase => {
    "{phase.activity.name} {(phase.length() + 150 * second) / (5 * minute) * 5}"
  })
}

test "loading, driving and standing are told apart" (seed: u8) {
  var recorder = Recorder(40_000, seed)
  recorder.rest(hour)
  recorder.carry(5 * minute)
  recorder.ride(hour, 0.12)
  recorder.rest(20 * minute)
  expect outline(recorder.finish()) == ["rest 60", "handling 5", "ride 60", "rest 20"]
}

test "a red light and a pothole don't end a ride" {
  var recorder = Recorder(40_000, 1)
  recorder.ride(30 * minute, 0.08)
  recorder.rest(minute)
  recorder.pothole(0.8)
  recorder.ride(30 * minute, 0.08)
  expect outline(recorder.finish()) == ["ride 60"]
}

test "a crate can ride on its side" {
  var recorder = Recorder(40_000, 1)
  recorder.turn(Face.left.outward())
  recorder.ride(hour, 0.1)
  expect outline(recorder.finish()) == ["handling 0", "ride 60"]
}

test "a minute of rattling across a yard is handling" {
  var recorder = Recorder(40_000, 1)
  recorder.rest(hour)
  recorder.ride(minute, 0.2)
  recorder.rest(hour)
  expect outline(recorder.finish()) == ["rest 60", "handling 0", "rest 60"]
}

test "a road that's sampled quickly is a ride, through a hard stop" {
  samples = List.filled_by(30_000, i => {
    shake = (100.0 * (F64(i) * 0.4).sin()).to_int_clamped()
    braking = if 15_100 <= i < 15_600 { 400 } else { 0 }
    Sample { time: i * 20 * millisecond, x: 0, y: braking, z: 1000 + shake }
  })

  expect outline(Log { samples, limit: 16_000 }) == ["ride 10"]
}

test "hours without a sample aren't called a rest" {
  samples = [0, 5, 10, 130, 135, 140].map(at => Sample { time: at * minute, x: 0, y: 0, z: 1000 })
  log = Log { samples, limit: 16_000 }
  expect outline(log) == ["rest 10", "gap 120", "rest 10"]
  expect find_phases(log).total(:rest) == 20 * minute
}

test "the phases cover any log from end to end" (steps: List<(u32, i8, i8)>) {
  var samples: List<Sample> = [Sample { time: 0, x: 0, y: 0, z: 1000 }], time = 0
  for (step, x, z) in steps {
    time += step
    samples.push(Sample { time, x, y: 0, z: 1000 + Int(z) })
  }

  expect find_phases(Log { samples, limit: 16_000 }).end == time
}
