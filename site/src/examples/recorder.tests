// The rules are tried on simulated physics, where the truth is known.
import ../rules/face { Face, contact_of }
import ../rules/incident { find_incidents }
import ../rules/sides { find_sides }
import ../rules/study { Study }

type Centimeters = Int where 10 <= it <= 200
type Percent = Int where 0 <= it <= 70
type PulseMs = Int where 6 <= it <= 30
type Sign = Int where -1 <= it <= 1
type Range = Int where 2 <= it <= 200

test "any drop is found once, with its height, however it bounces and whatever the sensor's range" (
  height: Centimeters,
  springiness: Percent,
  pulse: PulseMs,
  range: Range,
  seed: u8,
) {
  var recorder = Recorder(range * 1000, seed)
  recorder.drop(
    F64(height) / 100.0,
    Face.bottom.outward(),
    pulse,
    springiness: F64(springiness) / 100.0,
  )
  log = recorder.finish()
  [drop] = find_incidents(log) else panic("there should be one incident")
  found = drop.height() else panic("it should have a height")
  expect not found.is_minimum and (found.amount - height * 10).abs() <= 10
  if log.samples.any(sample => sample.z == log.limit) { expect drop.peak().is_minimum }
}

test "the part that a crate is dropped on is the part that's found" (
  x: Sign,
  y: Sign,
  z: Sign,
  height: Centimeters,
  pulse: PulseMs,
) {
  onto = Vector { x: F64(x), y: F64(y), z: F64(z) }
  if onto.length() == 0.0 { return }
  var recorder = Recorder(40_000, 1)
  recorder.drop(F64(height) / 100.0, onto, pulse)
  log = recorder.finish()
  expect contact_of(log, find_incidents(log)[0].landing).outward().degrees_from(onto) < 0.01
}

test "a crate that topples has no drop height, though it's weightless on the way" (pulse: PulseMs) {
  var recorder = Recorder(40_000, 1)
  recorder.topple(Face.right.outward(), pulse)
  log = recorder.finish()
  expect log.samples.count(sample => sample.in_g().length() < 0.4) > 50
  [tip] = find_incidents(log) else panic("there should be one incident")
  expect tip.height() is none and contact_of(log, tip.landing).text() == "left face"
  expect find_sides(log).turns.map(turn => turn.to) == [Face.right]
}

test "a pothole that throws the crate in the air isn't a drop" {
  var recorder = Recorder(40_000, 1)
  recorder.pothole(each(0.6, 1.0, 2.0))
  [bump] = find_incidents(recorder.finish()) else panic("there should be one incident")
  expect bump.height() is none and bump.bounces[0].fall is not none
}

type Tallness = Int where 40 <= it <= 300
type Width = Int where 20 <= it <= 200
type MilliG = Int where 0 <= it <= 30
type StepMs = Int where 1 <= it <= 10
type Side = left | right | front | back

// It's leaned slowly past its balance, or pushed past it, or lowered part of the way and let go.
type Onset = leaned | pushed | let_go

// A solid crate that goes over onto one side. Its sizes are in centimeters.
data Topple { tallness: Tallness, width: Width, side: Side, onset: Onset, step: StepMs }

fn Topple.face(self) -> Face { Face.from_name(@side.name) else panic("each side is a face") }
fn Topple.balance(self) -> F64 { (F64(@width) / F64(@tallness)).atan() }

// The logger is some part of the width back from the edge, and some part of the way up.
data Place { back: F64, high: F64 }

const places: List<Place> =
  [0.0, 0.5, 1.0].flat_map(back => [0.0, 0.3, 0.5, 0.7, 1.0].map(high => Place { back, high }))

// The way from the edge to a place, in meters.
fn Topple.reach(self, place: Place) -> Vector {
  up = Vector { z: place.high * F64(@tallness) }
  (up - @face().outward() * (place.back * F64(@width))) / 100.0
}

// A place's velocity, for each radian a second that the crate turns.
fn Topple.sweep(self, place: Place) -> Vector {
  Face.top.outward().cross(@face().outward()).cross(@reach(place))
}

// Swings the crate about its bottom edge as far as this angle, and returns how fast it's turning.
fn Recorder.swing(edit self, topple: Topple, place: Place, until: F64) -> F64 {
  (top, side, step) = (@up, topple.face().outward(), topple.step * millisecond)
  (reach, sweep) = (topple.reach(place), topple.sweep(place))
  diagonal = topple.reach(Place { back: 1.0, high: 1.0 }).length()
  (start, push) = match topple.onset {
    :leaned => (topple.balance(), 0.03)
    :pushed => (topple.balance(), 0.8)
    :let_go => (max(topple.balance() + 0.02, 1.1), 0.0)
  }

  @stand(second, step)
  @play(2 * second, step, part => top * (start * part).cos() - side * (start * part).sin())
  var angle = start, spin = push
  while angle < until {
    speeding = 1.5 * gravity * (angle - topple.balance()).sin() / diagonal
    weight = top * angle.cos() - side * angle.sin()
    @record(weight + (sweep * speeding - reach * (spin * spin)) / gravity, step)
    spin += speeding * seconds(step)
    angle += spin * seconds(step)
  }

  @up = -side
  spin
}

// However gently the logger itself is stopped, the floor jars it enough for a blow.
fn Recorder.go_over(edit self, topple: Topple, place: Place) {
  velocity = topple.sweep(place) * @swing(topple, place, pi / 2.0) - @up * 0.01
  @land(-velocity, max(velocity.length(), 0.6), 15 * millisecond, 0.15)
}

fn noisy(noise: MilliG, seed: Int) -> Recorder {
  Recorder(100_000, seed, sensor_noise: F64(noise) / 1000.0)
}

test "no crate that goes over on its edge gets a height, whatever its shape or the logger's place" (
  topple: Topple,
  noise: MilliG,
  seed: u8,
) {
  for place in places {
    var crate = noisy(noise, seed)
    crate.go_over(topple, place)
    events = Study(crate.finish()).events
    expect events.map(event => (event.kind.name, event.height())) == [("tip", none)]
  }
}

type FlightMs = Int where 250 <= it <= 700

// A solid block leaves a dock's edge at 53 degrees past its balance. In the air, its logger feels a
// steady pull toward its middle, and one that's far from there never feels weightless at all.
test "any crate that topples off a dock has had a drop, which takes in all of its flight" (
  topple: Topple,
  flight: FlightMs,
  noise: MilliG,
  seed: u8,
) {
  for place in places {
    var crate = noisy(noise, seed)
    spin = crate.swing(topple, place, topple.balance() + 0.93)
    inward = topple.reach(Place { back: 0.5, high: 0.5 }) - topple.reach(place)
    pull = inward * (spin * spin / gravity)
    if pull.length() > 0.25 { continue }
    crate.play(flight * millisecond, topple.step * millisecond, _ => pull)
    crate.land(crate.up, gravity * F64(flight) / 1000.0, 15 * millisecond, 0.15)
    [fall] = find_incidents(crate.finish()).filter_map(incident => incident.landing.fall)
      else panic("there should be one drop")
    expect fall.duration() >= (flight - 15) * millisecond
  }
}
