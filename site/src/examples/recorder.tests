// The rules are tried on simulated physics, where the truth is known.
import ../rules/face { Face, contact_of }
import ../rules/incident { find_incidents }
import ../rules/sides { find_sides }

type Centimeters = Int where 10 <= it <= 200
type Percent = Int where 0 <= it <= 70
type PulseMs = Int where 6 <= it <= 30
type Sign = Int where -1 <= it <= 1
type Range = Int where 2 <= it <= 200

test "any drop is found once, with its height, however it bounces and whatever the sensor's range" (
  height: Centimeters,
  springiness: Percent,
  pulse: PulseMs,
  range: Range,
  seed: u8,
) {
  var recorder = Recorder(range * 1000, seed)
  recorder.drop(
    F64(height) / 100.0,
    Face.bottom.outward(),
    pulse,
    springiness: F64(springiness) / 100.0,
  )
  log = recorder.finish()
  [drop] = find_incidents(log) else panic("there should be one incident")
  found = drop.height() else panic("it should have a height")
  expect not found.is_minimum and (found.amount - height * 10).abs() <= 10
  if log.samples.any(sample => sample.z == log.limit) { expect drop.peak().is_minimum }
}

test "the part that a crate is dropped on is the part that's found" (
  x: Sign,
  y: Sign,
  z: Sign,
  height: Centimeters,
  pulse: PulseMs,
) {
  onto = Vector { x: F64(x), y: F64(y), z: F64(z) }
  if onto.length() == 0.0 { return }
  var recorder = Recorder(40_000, 1)
  recorder.drop(F64(height) / 100.0, onto, pulse)
  log = recorder.finish()
  expect contact_of(log, find_incidents(log)[0].landing).outward().degrees_from(onto) < 0.01
}

test "a crate that topples has no drop height, though it's weightless on the way" (pulse: PulseMs) {
  var recorder = Recorder(40_000, 1)
  recorder.topple(Face.right.outward(), pulse)
  log = recorder.finish()
  expect log.samples.count(sample => sample.in_g().length() < 0.4) > 50
  [tip] = find_incidents(log) else panic("there should be one incident")
  expect tip.height() is none and contact_of(log, tip.landing).text() == "left face"
  expect find_sides(log).turns.map(turn => turn.to) == [Face.right]
}

test "a pothole that throws the crate in the air isn't a drop" {
  var recorder = Recorder(40_000, 1)
  recorder.pothole(each(0.6, 1.0, 2.0))
  [bump] = find_incidents(recorder.finish()) else panic("there should be one incident")
  expect bump.height() is none and bump.bounces[0].fall is not none
}
