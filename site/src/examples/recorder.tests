// The rules are tried on simulated physics, where the truth is known.
import ../crate/pose { pose_at }
import ../rules/face { Face, contact_of, face_toward }
import ../rules/incident { find_incidents }
import ../rules/log { hour }
import ../rules/study { Study }
import ../words/account { headline }
import ../words/report { lines_of }

type Centimeters = Int where 10 <= it <= 200
type Percent = Int where 0 <= it <= 70
type PulseMs = Int where 6 <= it <= 30
type Sign = Int where -1 <= it <= 1
type Range = Int where 2 <= it <= 200

test "any drop is found once, with its height, however it bounces and whatever the sensor's range" (
  height: Centimeters,
  springiness: Percent,
  pulse: PulseMs,
  range: Range,
  seed: u8,
) {
  var recorder = Recorder(range * 1000, seed)
  recorder.drop(
    F64(height) / 100.0,
    Face.bottom.outward(),
    pulse,
    springiness: F64(springiness) / 100.0,
  )
  log = recorder.finish()
  [drop] = find_incidents(log) else panic("there should be one incident")
  found = drop.height() else panic("it should have a height")
  expect not found.is_minimum and (found.amount - height * 10).abs() <= 10
  if log.samples.any(sample => sample.z == log.limit) { expect drop.peak().is_minimum }
}

test "the part that a crate is dropped on is the part that's found" (
  x: Sign,
  y: Sign,
  z: Sign,
  height: Centimeters,
  pulse: PulseMs,
) {
  onto = Vector { x: F64(x), y: F64(y), z: F64(z) }
  if onto.length() == 0.0 { return }
  var recorder = Recorder(40_000, 1)
  recorder.drop(F64(height) / 100.0, onto, pulse)
  log = recorder.finish()
  expect contact_of(log, find_incidents(log)[0].landing).outward().degrees_from(onto) < 0.01
}

test "a crate that topples has no drop height, though it's weightless on the way" (pulse: PulseMs) {
  var recorder = Recorder(40_000, 1)
  recorder.topple(Face.right.outward(), pulse)
  log = recorder.finish()
  expect log.samples.count(sample => sample.in_g().length() < 0.4) > 50
  [tip] = find_incidents(log) else panic("there should be one incident")
  expect tip.height() is none and contact_of(log, tip.landing).text() == "left face"
  expect Study(log).sides.turns.map(turn => turn.to) == [Face.right]
}

test "a pothole that throws the crate in the air isn't a drop" {
  var recorder = Recorder(40_000, 1)
  recorder.pothole(each(0.6, 1.0, 2.0))
  [bump] = find_incidents(recorder.finish()) else panic("there should be one incident")
  expect bump.height() is none and bump.bounces[0].fall is not none
}

type Tallness = Int where 40 <= it <= 300
type Width = Int where 20 <= it <= 200
type MilliG = Int where 0 <= it <= 30
type StepMs = Int where 1 <= it <= 10
type Side = left | right | front | back

// It's leaned slowly past its balance, or pushed past it, or lowered part of the way and let go.
type Onset = leaned | pushed | let_go

// A solid crate that goes over onto one side. Its sizes are in centimeters.
data Topple { tallness: Tallness, width: Width, side: Side, onset: Onset, step: StepMs }

fn Topple.face(self) -> Face { Face.from_name(@side.name) else panic("each side is a face") }
fn Topple.balance(self) -> F64 { (F64(@width) / F64(@tallness)).atan() }

// The logger is some part of the width back from the edge, and some part of the way up.
data Place { back: F64, high: F64 }

const places: List<Place> =
  [0.0, 0.5, 1.0].flat_map(back => [0.0, 0.3, 0.5, 0.7, 1.0].map(high => Place { back, high }))

// The way from the edge to a place, in meters.
fn Topple.reach(self, place: Place) -> Vector {
  up = Vector { z: place.high * F64(@tallness) }
  (up - @face().outward() * (place.back * F64(@width))) / 100.0
}

// A place's velocity, for each radian a second that the crate turns.
fn Topple.sweep(self, place: Place) -> Vector {
  Face.top.outward().cross(@face().outward()).cross(@reach(place))
}

fn Topple.speeding(self, angle: F64) -> F64 {
  1.5 * gravity * (angle - @balance()).sin() / @reach(Place { back: 1.0, high: 1.0 }).length()
}

// How far over the crate is, in radians, and how many it turns in a second.
data Motion { angle: F64, spin: F64 }

fn Recorder.lean(edit self, topple: Topple) -> Motion {
  motion = match topple.onset {
    :leaned => Motion { angle: topple.balance(), spin: 0.03 }
    :pushed => Motion { angle: topple.balance(), spin: 0.8 }
    :let_go => Motion { angle: max(topple.balance() + 0.02, 1.1), spin: 0.0 }
  }

  @stand(second, topple.step * millisecond)
  @play(2 * second, topple.step * millisecond, part => topple.weight(motion.angle * part))
  motion
}

fn Topple.weight(self, angle: F64) -> Vector {
  Face.top.outward() * angle.cos() - @face().outward() * angle.sin()
}

// Swings the crate about its bottom edge as far as this angle, and returns how fast it's turning.
fn Recorder.swing(edit self, topple: Topple, place: Place, from: Motion, until: F64) -> F64 {
  (reach, sweep, step) = (topple.reach(place), topple.sweep(place), topple.step * millisecond)
  var angle = from.angle, spin = from.spin
  while angle < until {
    speeding = topple.speeding(angle)
    @record(topple.weight(angle) + (sweep * speeding - reach * (spin * spin)) / gravity, step)
    spin += speeding * seconds(step)
    angle += spin * seconds(step)
  }

  @up = -topple.face().outward()
  spin
}

// However gently the logger itself is stopped, the floor jars it enough for a blow.
fn Recorder.go_over(edit self, topple: Topple, place: Place, from: Motion) {
  velocity = topple.sweep(place) * @swing(topple, place, from, pi / 2.0) - @up * 0.01
  @land(-velocity, max(velocity.length(), 0.6), 15 * millisecond, 0.15)
}

fn noisy(noise: MilliG, seed: Int) -> Recorder {
  Recorder(100_000, seed, sensor_noise: F64(noise) / 1000.0)
}

test "no crate that goes over on its edge gets a height, whatever its shape or the logger's place" (
  topple: Topple,
  noise: MilliG,
  seed: u8,
) {
  for place in places {
    var crate = noisy(noise, seed)
    crate.go_over(topple, place, crate.lean(topple))
    events = Study(crate.finish()).events
    expect events.map(event => (event.kind.name, event.height())) == [("tip", none)]
  }
}

type FlightMs = Int where 250 <= it <= 700

// A solid block leaves a dock's edge at 53 degrees past its balance. In the air, its logger feels a
// steady pull toward its middle, and one that's far from there never feels weightless at all.
test "any crate that topples off a dock has had a drop, which takes in all of its flight" (
  topple: Topple,
  flight: FlightMs,
  noise: MilliG,
  seed: u8,
) {
  for place in places {
    var crate = noisy(noise, seed)
    spin = crate.swing(topple, place, crate.lean(topple), topple.balance() + 0.93)
    inward = topple.reach(Place { back: 0.5, high: 0.5 }) - topple.reach(place)
    pull = inward * (spin * spin / gravity)
    if pull.length() > 0.25 { continue }
    crate.play(flight * millisecond, topple.step * millisecond, _ => pull)
    crate.land(crate.up, gravity * F64(flight) / 1000.0, 15 * millisecond, 0.15)
    [fall] = find_incidents(crate.finish()).filter_map(incident => incident.landing.fall)
      else panic("there should be one drop")
    expect fall.duration() >= (flight - 15) * millisecond
  }
}

// The headline, the report's "Hit first", and what the diagram marks at each blow in turn.
fn parts_named(log: Log) -> List<Text> {
  study = Study(log)
  [tip] = study.events else panic("there should be one event")
  marked = (tip.impact?.incident.blows() else []).map(blow => {
    if pose_at(study, blow.start).stage is :striking(_, on) { on.text() } else { "nothing" }
  })

  [headline(tip), lines_of(study)[0].struck] + marked
}

test "any crate that topples is said, everywhere, to have landed on the face that it lies on" (
  topple: Topple,
  noise: MilliG,
  seed: u8,
) {
  face = "{topple.side.name} face"
  for place in places {
    var crate = noisy(noise, seed)
    crate.go_over(topple, place, crate.lean(topple))
    named = parts_named(crate.finish())
    expect named == ["Tipped over onto its {face}"] + List.filled(max(named.size - 1, 2), face)
  }
}

// The ram comes from behind, from below, or from behind and above or below.
type Ram = square | high | low | underneath

// A ram that was hard enough to turn a squat crate over would lift it off the floor.
type Tall = Topple where it.tallness >= it.width

// It's still turning at 1.6 radians a second as it passes its balance.
fn Recorder.ram(edit self, topple: Topple, on: Vector) -> Motion {
  @stand(second, millisecond)
  @strike(-on, 1.5, 15 * millisecond, steady: @up)
  spin = (1.6 * 1.6 - 2.0 * topple.speeding(0.0) * (topple.balance() / 2.0).tan()).sqrt()
  Motion { angle: 0.0, spin }
}

test "any crate that's rammed over was hit first where the ram struck, and then on its side" (
  topple: Tall,
  ram: Ram,
  noise: MilliG,
  seed: u8,
) {
  behind = face_toward(-topple.face().outward())
  (on, struck) = match ram {
    :square => (behind.outward(), "{behind.name} face")
    :high => (behind.outward() + Face.top.outward(), "top {behind.name} edge")
    :low => (behind.outward() + Face.bottom.outward(), "bottom {behind.name} edge")
    :underneath => (Face.bottom.outward(), "bottom face")
  }

  face = "{topple.side.name} face"
  for place in places {
    var crate = noisy(noise, seed)
    crate.go_over(topple, place, crate.ram(topple, on))
    named = parts_named(crate.finish())
    expect named
      == ["Tipped over onto its {face}", struck, struck] + List.filled(max(named.size - 3, 1), face)
  }
}

type Gain = Int where 86 <= it <= 114

test "a sensor that reads high or low by as much as a file may gives the same height" (
  height: Centimeters,
  gain: Gain,
  noise: MilliG,
  seed: u8,
) {
  var crate = noisy(noise, seed)
  crate.up = Vector { z: F64(gain) / 100.0 }
  crate.drop(F64(height) / 100.0, Face.bottom.outward(), 15)
  found = find_incidents(crate.finish())[0].height() else panic("it should have a height")
  expect not found.is_minimum and (found.amount - height * 10).abs() <= 10
}

type StretchMs = Int where 60 <= it <= 400
type ScrapeMs = Int where 1 <= it <= 240
type Drag = Int where 0 <= it <= 100

// The scrape bears up to all of the crate's weight, so the crate never slows.
test "a fall that scrapes past something has its true height, or a minimum that's no more" (
  before: StretchMs,
  scrape: ScrapeMs,
  drag: Drag,
  after: StretchMs,
  seed: u8,
) {
  var crate = Recorder(100_000, seed), speed = 0.0, meters = 0.0
  crate.stand(second, millisecond)
  for (ms, borne) in [(before, 0.0), (scrape, 0.45 + 0.0055 * F64(drag)), (after, 0.0)] {
    crate.play(ms * millisecond, millisecond, _ => Vector { z: borne })
    (time, gain) = (F64(ms) / 1000.0, gravity * (1.0 - borne))
    meters += speed * time + gain * time * time / 2.0
    speed += gain * time
  }

  crate.land(crate.up, speed, 15 * millisecond, 0.15)
  found = find_incidents(crate.finish())[0].height() else panic("it should have a height")
  error = F64(found.amount) / 1000.0 - meters
  expect if found.is_minimum { error <= 0.0 } else { error.abs() <= 0.01 }
}

type LastMs = Int where 1 <= it <= 60
type LateScrapeMs = Int where 1 <= it <= 180
type IdleMs = Int where 1 <= it <= 20

// The logger idles until the scrape, and the crate is let go just before one of its samples.
test "a fall that scrapes past something as it lands is a true minimum, or can't be told" (
  before: StretchMs,
  scrape: LateScrapeMs,
  drag: Drag,
  after: LastMs,
  idle: IdleMs,
  seed: u8,
) {
  var crate = Recorder(100_000, seed), speed = 0.0, meters = 0.0
  crate.stand(second, millisecond)
  for (ms, step, borne) in [
    (before + 20, idle, 0.0),
    (scrape, 1, 0.45 + 0.0055 * F64(drag)),
    (after, 1, 0.0),
  ] {
    crate.play(ms * millisecond, step * millisecond, _ => Vector { z: borne })
    (time, gain) = (F64(ms) / 1000.0, gravity * (1.0 - borne))
    meters += speed * time + gain * time * time / 2.0
    speed += gain * time
  }

  crate.land(crate.up, speed, 15 * millisecond, 0.15)
  [line] = lines_of(Study(crate.finish())) else panic("there should be one event")
  if line.height is some(millimeters) {
    expect line.height_text.starts_with("at least") and F64(millimeters) / 1000.0 <= meters
  } else {
    expect line.height_text == "can't tell"
  }
}

// What shows of the flight is over 300 ms, and over four times its climb.
type FallMs = Int where 330 <= it <= 700
type RisePercent = Int where 0 <= it <= 25
type Shove = Int where 40 <= it <= 200

// The blow comes from any side at this many centimeters a second, and may lift the crate a little.
test "a crate that's clipped and falls has had a knock, and a drop from the top of its arc" (
  side: Side,
  shove: Shove,
  rise: RisePercent,
  rings: Bool,
  fall: FallMs,
  springiness: Percent,
  noise: MilliG,
  seed: u8,
) {
  // A climb isn't told from shaking unless 50 ms of it is left when the ringing stops.
  descent = F64(fall) / 1000.0
  climb = if fall * rise < 8000 { 0.0 } else { descent * F64(rise) / 100.0 }
  sideways = (Face.from_name(side.name) else panic("each side is a face")).outward()
  var crate = noisy(noise, seed)
  push = sideways * (F64(shove) / 100.0) + crate.up * (gravity * climb)
  crate.stand(second, millisecond)
  crate.strike(push, push.length(), 15 * millisecond, steady: crate.up)
  if not rings { crate.ring = Vector {} }
  crate.fly(climb + descent)
  crate.land(crate.up, gravity * descent, 15 * millisecond, F64(springiness) / 100.0)
  events = Study(crate.finish()).events
  expect events.map(event => event.kind.name) == ["knock", "drop"]

  // Ringing can hide the first 25 ms of the fall, and noise adds up to a little in the push.
  unsure_ms = (if rings { 25.0 } else { 0.0 }) + F64(noise) / 4.0
  found = events[1].height() else panic("it should have a height")
  error = F64(found.amount) / 1000.0 - gravity * descent * descent / 2.0
  expect error.abs() <= 0.01 + gravity * descent * unsure_ms / 1000.0
  expect rings or not found.is_minimum
}

type Toss = Int where 60 <= it <= 400
type PushMs = Int where 6 <= it <= 60
type Spin = Int where 0 <= it <= 150

// It leaves at this many centimeters a second, and its spin pulls at this many hundredths of a g.
test "no toss is a drop, nor is its bounce, however the crate spins or the sensor clips" (
  toss: Toss,
  pulse: PushMs,
  spin: Spin,
  onto: Face,
  springiness: Percent,
  range: Range,
  seed: u8,
) {
  speed = F64(toss) / 100.0
  var crate = Recorder(range * 1000, seed)
  crate.stand(second, millisecond)
  crate.strike(crate.up, speed, pulse * millisecond, steady: crate.up)
  flight = (2.0 * speed / gravity * F64(second)).to_int_clamped(0, minute)
  crate.play(flight, millisecond, _ => Vector { x: 0.006, y: 0.008 } * F64(spin))
  crate.up = -onto.outward()
  crate.land(crate.up, speed, 15 * millisecond, F64(springiness) / 100.0)
  expect not find_incidents(crate.finish()).any(incident => incident.is_drop())
}

type Rebound = Int where 310 <= it <= 600

test "no crate that goes over and bounces has been dropped, whether or not it was rammed" (
  topple: Tall,
  is_rammed: Bool,
  rebound: Rebound,
  seed: u8,
) {
  speed = gravity * F64(rebound) / 2000.0
  for place in places {
    var crate = noisy(5, seed)
    from = if is_rammed { crate.ram(topple, -topple.face().outward()) } else { crate.lean(topple) }
    velocity = topple.sweep(place) * crate.swing(topple, place, from, pi / 2.0)
    push = crate.up * speed - velocity
    crate.strike(push, push.length(), 15 * millisecond, steady: crate.up)
    crate.fly(F64(rebound) / 1000.0)
    crate.land(crate.up, speed, 15 * millisecond, 0.15)
    expect Study(crate.finish()).events.map(event => event.kind.name) == ["tip"]
  }
}

type Standing = Int where 550 <= it <= 2500

// The first drop may leave it on another side.
test "a crate that's dropped, stands and is dropped again has had two drops, each with its height" (
  heights: (Centimeters, Centimeters),
  onto: Face,
  stood: Standing,
  step: StepMs,
  noise: MilliG,
  seed: u8,
) {
  var crate = noisy(noise, seed)
  crate.stand(second, millisecond)
  time = (0.02 * F64(heights.0) / gravity).sqrt()
  crate.fly(time)
  crate.up = -onto.outward()
  crate.strike(crate.up, gravity * time, 15 * millisecond)
  crate.stand(stood * millisecond, step * millisecond)
  again = (0.02 * F64(heights.1) / gravity).sqrt()
  crate.fly(again)
  crate.land(crate.up, gravity * again, 15 * millisecond, 0.35)
  [first, later] = Study(crate.finish()).events else panic("there should be two events")
  for (drop, centimeters) in [(first, heights.0), (later, heights.1)] {
    found = drop.height() else panic("it should have a height")
    expect not found.is_minimum and (found.amount - centimeters * 10).abs() <= 10
  }

  expect (first.turn?.to else Face.top) == onto.opposite() and later.turn is none
}

type Lean = Int where 0 <= it <= 25
type SeenMs = Int where 30 <= it <= 1500
type Jolt = knocked(on: Face, Shove) | dropped(Centimeters)

fn Recorder.jolt(edit self, jolt: Jolt) {
  match jolt {
    :knocked(on, shove) => @strike(-on.outward(), F64(shove) / 50.0, 12 * millisecond, steady: @up)
    :dropped(height) => {
      time = (0.02 * F64(height) / gravity).sqrt()
      @fly(time)
      @strike(@up, gravity * time, 15 * millisecond)
    }
  }
}

// The crate goes over while the logger sleeps for six hours. On one side of that it's jolted, and
// it's seen to be still in between. A lean is in degrees.
test "a turn in a gap is an event of its own that spans the gap, whatever comes next to it" (
  up: Face,
  lean: Lean,
  jolt: Jolt,
  is_jolted_first: Bool,
  seen: SeenMs,
  step: StepMs,
  noise: MilliG,
  seed: u8,
) {
  if up == :top { return }
  var crate = noisy(noise, seed)
  crate.stand(second, millisecond)
  if is_jolted_first {
    crate.jolt(jolt)

    // The last sample comes no sooner than `seen`, by when the frame has stopped ringing.
    crate.stand((seen + step) * millisecond, step * millisecond)
  }

  (slept, tilt) = (crate.now, F64(lean).to_radians())
  crate.now += 6 * hour
  aside = if up == :bottom { Face.left } else { Face.top }
  crate.up = up.outward() * tilt.cos() + aside.outward() * tilt.sin()

  // Noise can make fewer samples than these look like a swing.
  crate.stand(max(seen, noise * step) * millisecond, step * millisecond)
  if not is_jolted_first { crate.jolt(jolt) }
  crate.stand(second, millisecond)
  study = Study(crate.finish())
  [blow, turn] = study.ranking.map(i => study.events[i]) else panic("there should be two events")
  expect blow.kind.name == (if jolt is :dropped(_) { "drop" } else { "knock" })
    and blow.turn is none
  expect turn.kind == :unseen and turn.start() <= slept and slept + 6 * hour <= turn.end()
  expect lines_of(study).map(line => line.ended)
    == [if is_jolted_first { "upright" } else { up.when_up }, up.when_up]
}

type WakingMs = Int where 0 <= it <= 150

// There's no noise, which can hide the slide in a glimpse of a swing.
test "a logger that wakes after a gap as the crate swings down has seen a tip" (
  topple: Topple,
  waking: WakingMs,
) {
  // A broad crate can be so nearly down, over 100 ms before it lands, that it passes for lying
  // there.
  if topple.tallness < 2 * topple.width and waking > 100 { return }

  // A few samples of a swing can't be told from a noisy crate that's still, so they pass for one.
  // Nor can a moment of a very squat crate's, whose reading moves by no more than its rounding.
  if 10 <= waking < 10 * topple.step { return }
  if 2 * topple.tallness < topple.width and 10 <= waking < 50 { return }
  for place in places {
    var crate = noisy(0, 1)
    crate.stand(second, millisecond)
    crate.now += 6 * hour
    crate.go_over(topple, place, crate.lean(topple))
    log = crate.finish()
    wakes = find_incidents(log)[0].start() - waking * millisecond
    kept = log.samples.filter(sample => sample.time < second or sample.time >= wakes)
    expect Study(Log(kept, log.limit)).events.map(event => event.kind.name) == ["tip"]
  }
}

type LyingMs = Int where 30 <= it <= 800
type SleepMinutes = Int where 1 <= it <= 60

// The recorder ends with 800 ms of lying there after the last hop, and the logger sleeps in that.
test "a crate that topples, and is stood up while the logger sleeps, has tipped and turned back" (
  topple: Topple,
  lying: LyingMs,
  sleep: SleepMinutes,
  noise: MilliG,
  seed: u8,
) {
  for place in places {
    var crate = noisy(noise, seed)
    crate.go_over(topple, place, crate.lean(topple))
    log = crate.finish()
    slept = log.end() - (800 - lying) * millisecond
    seen = log.samples.filter(sample => sample.time <= slept)
    woke = seen[seen.size - 1].time + sleep * minute
    stood = List.filled_by(3, i => Sample { time: woke + i * second, x: 0, y: 0, z: 1000 })
    lines = lines_of(Study(Log(seen + stood, log.limit)))
    expect lines.map(line => "{line.kind}, {line.ended}") == [
      "Tip, {topple.face().opposite().when_up}",
      "{if sleep > 30 { "Unseen" } else { "Gentle" }} turn, upright",
    ]
  }
}
