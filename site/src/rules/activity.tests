import random
import ../examples/recorder { Recorder }
import ./face { Face }
import ./log { hour, millisecond }

// Each phase, with its length to the nearest five minutes.
fn outline(log: Log) -> List<Text> {
  find_phases(log).phases.map(phase => {
    "{phase.activity.name} {(phase.length() + 150 * second) / (5 * minute) * 5}"
  })
}

test "loading, driving and standing are told apart" (seed: u8) {
  var recorder = Recorder(40_000, seed)
  recorder.rest(hour)
  recorder.carry(5 * minute)
  recorder.ride(hour, 0.12)
  recorder.rest(20 * minute)
  expect outline(recorder.finish()) == ["rest 60", "handling 5", "ride 60", "rest 20"]
}

test "a red light and a pothole don't end a ride" {
  var recorder = Recorder(40_000, 1)
  recorder.ride(30 * minute, 0.08)
  recorder.rest(minute)
  recorder.pothole(0.8)
  recorder.ride(30 * minute, 0.08)
  expect outline(recorder.finish()) == ["ride 60"]
}

test "a crate can ride on its side" {
  var recorder = Recorder(40_000, 1)
  recorder.turn(Face.left.outward())
  recorder.ride(hour, 0.1)
  expect outline(recorder.finish()) == ["handling 0", "ride 60"]
}

test "a minute of rattling across a yard is handling" {
  var recorder = Recorder(40_000, 1)
  recorder.rest(hour)
  recorder.ride(minute, 0.2)
  recorder.rest(hour)
  expect outline(recorder.finish()) == ["rest 60", "handling 0", "rest 60"]
}

test "a road that's sampled quickly is a ride, through a hard stop" {
  samples = List.filled_by(30_000, i => {
    shake = (100.0 * (F64(i) * 0.4).sin()).to_int_clamped()
    braking = if 15_100 <= i < 15_600 { 400 } else { 0 }
    Sample { time: i * 20 * millisecond, x: 0, y: braking, z: 1000 + shake }
  })

  expect outline(Log(samples, 16_000)) == ["ride 10"]
}

test "hours without a sample aren't called a rest" {
  samples = [0, 5, 10, 130, 135, 140].map(at => Sample { time: at * minute, x: 0, y: 0, z: 1000 })
  log = Log(samples, 16_000)
  expect outline(log) == ["rest 10", "gap 120", "rest 10"]
  expect find_phases(log).total(:rest) == 20 * minute
}

test "the phases cover any log from end to end" (steps: List<(u32, i8, i8)>) {
  var samples: List<Sample> = [Sample { time: 0, x: 0, y: 0, z: 1000 }], time = 0
  for (step, x, z) in steps {
    time += step
    samples.push(Sample { time, x, y: 0, z: 1000 + Int(z) })
  }

  expect find_phases(Log(samples, 16_000)).end == time
}

// For some time the crate feels `steady`, and normal shaking of this size in each direction.
data Act { length: Int, steady: Vector = Vector { z: 1.0 }, shaking: Vector = Vector {} }

fn untouched(length: Int) -> Act { Act { length } }
fn riding(length: Int) -> Act { Act { length, shaking: Vector { x: 0.04, y: 0.04, z: 0.1 } } }
fn leaning(length: Int) -> Act { Act { length, steady: Vector { x: 0.5, z: 0.87 } } }
fn evenly(noise: F64) -> Vector { Vector { x: noise, y: noise, z: noise } }

fn draw(edit rng: random.Rng, size: Vector) -> Vector {
  Vector { x: size.x * rng.normal(), y: size.y * rng.normal(), z: size.z * rng.normal() }
}

// There's a sample every `step`, and each reading has its own noise.
fn sensed(acts: [Act], step: Int, noise: Vector, seed: Int = 1) -> Log {
  var rng = random.new(seed), samples = List<Sample>()
  for act in acts {
    for _ in 0..act.length by step {
      felt = (act.steady + draw(edit rng, act.shaking) + draw(edit rng, noise)) * 1000.0
      [x, y, z] = [felt.x, felt.y, felt.z].map(part => part.round().to_int_clamped())
        else panic("there are three")
      samples.push(Sample { time: samples.size * step, x, y, z })
    }
  }

  Log(samples, 50_000)
}

const fifty_a_second = 20 * millisecond

test "a crate that stands untouched is at rest, though its sensor flickers" {
  (length, step) = each((30 * minute, fifty_a_second), (2 * hour, second))
  log = sensed([untouched(length)], step, evenly(each(0.01, 0.03)))
  expect names(log) == ["rest"]
}

test "a ride is found through the noise" {
  acts = [untouched(10 * minute), riding(30 * minute), untouched(10 * minute)]
  timeline = find_phases(sensed(acts, fifty_a_second, evenly(each(0.01, 0.03))))
  expect (timeline.total(:ride) - 30 * minute).abs() <= minute
  expect timeline.total(:handling) <= minute
}

test "handling is found through the noise" {
  acts = [untouched(10 * minute), leaning(minute), untouched(10 * minute)]
  timeline = find_phases(sensed(acts, fifty_a_second, evenly(each(0.01, 0.03))))
  expect 30 * second <= timeline.total(:handling) <= 2 * minute
  expect timeline.total(:ride) == 0
}

type MilliG = Int where 0 <= it <= 30
type Noise = even(MilliG) | uneven(MilliG, MilliG, MilliG)

fn Noise.size(self) -> Vector {
  match self {
    :even(size) => evenly(F64(size) / 1000.0)
    :uneven(x, y, z) => Vector { x: F64(x), y: F64(y), z: F64(z) } / 1000.0
  }
}

type Count = Int where 1 <= it <= 5000

test "a crate that nothing moves is at rest, whatever the noise, the rate and the side that's up" (
  noise: Noise,
  count: Count,
  up: Face,
  seed: u32,
) {
  for step in [millisecond, fifty_a_second, second, minute, longest_silence] {
    log = sensed([Act { length: count * step, steady: up.outward() }], step, noise.size(), seed)
    expect find_phases(log).total(:rest) == log.end()
  }
}

// For eight minutes it's leaned one way and another, and held still in between.
fn shuffled() -> List<Act> {
  List.filled_by(8, i => Act {
    ..leaning(minute),
    steady: Vector { x: 0.2 * F64(1 + i % 2), z: 0.95 },
  })
}

test "rides and handling are found where they happened, whatever the noise and the rate" (
  noise: Noise,
  seed: u32,
) {
  pause = untouched(10 * minute)
  acts = [pause] + shuffled() + [pause, riding(20 * minute), pause]
  for step in [100 * millisecond, second] {
    phases = find_phases(sensed(acts, step, noise.size(), seed)).phases
    expect phases.map(phase => "{phase.activity.name} {(phase.end + 30 * second) / minute}")
      == ["rest 10", "handling 18", "rest 28", "ride 48", "rest 58"]
  }
}

fn names(log: Log) -> List<Text> { find_phases(log).phases.map(phase => phase.activity.name) }

test "a red light is part of the ride, through the noise" {
  acts = [riding(5 * minute), untouched(110 * second), riding(minute)]
  expect outline(sensed(acts, fifty_a_second, evenly(each(0.0, 0.01, 0.03)))) == ["ride 10"]
}

test "jolts with long pauses between them aren't a ride" {
  acts = List.filled(3, 0).flat_map(_ => [riding(second), untouched(100 * second)])
  expect find_phases(sensed(acts, fifty_a_second, evenly(0.03))).total(:ride) == 0
}

test "a touch of two seconds is found in an hour of noise, and nothing else is" {
  touch = Act { length: 2 * second, steady: Vector { x: 0.1, z: 1.0 } }
  log = sensed(
    [untouched(30 * minute), touch, untouched(30 * minute)],
    fifty_a_second,
    evenly(0.03),
  )
  expect names(log) == ["rest", "handling", "rest"]
  expect second <= find_phases(log).total(:handling) <= 3 * second
}

test "a very smooth road is found by a quiet sensor, and is taken for a noisy one's flicker" {
  (noise, shaking, expected) =
    each((0.005, 0.03, "rest ride rest"), (0.03, 0.02, "rest"), (0.03, 0.045, "rest ride rest"))
  road = Act { length: 10 * minute, shaking: Vector { z: shaking } }
  log = sensed(
    [untouched(10 * minute), road, untouched(10 * minute)],
    fifty_a_second,
    evenly(noise),
  )
  expect names(log).join(" ") == expected
}

test "a fast sensor's noise isn't movement when it's shared between neighboring samples" {
  slow = sensed([untouched(minute)], 5 * millisecond, evenly(each(0.01, 0.03))).samples
  samples = List.filled_by(5 * slow.size, i => Sample { ..slow[i / 5], time: i * millisecond })
  expect names(Log(samples, 50_000)) == ["rest"]
}
