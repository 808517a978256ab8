// Measuring the push that sent a crate up, whether someone threw it or a blow tossed it. A height
// is only of the way down.
import ./blow { Blow }
import ./face { face_toward }
import ./fall { Fall, longest_fall }
import ./flat { flat_before, stood_flat }
import ./log { Log, Sample, follows_closely, is_in_order, millisecond, one_g }
import ./vector { Vector }

// A throw takes about this long, and its push lasts until just before the crate is let go. A
// shorter climb than the least is just shaking.
const wind_up = 500 * millisecond
const longest_release = 200 * millisecond
const least_climb = 50 * millisecond

// A sensor's own error can put a crate's weight this far from 1 g, so that's no push.
const sensor_error = 200

// Nothing is thrown without a push, which is over 1.2 g in the 200 ms before this sample.
pub spec fn was_pushed(samples: [Sample], first: Int) -> Bool {
  0 <= first < samples.size and any i in 0..first {
    samples[first].time - samples[i].time <= 200 * millisecond
      and samples[i].strength_squared() > 1200 * 1200
  }
}

// How long the crate climbed for, if it was thrown and let go at `first`. This looks no further
// back than `floor` to measure that.
pub fn climb_of_throw(samples: [Sample], floor: Size, first: Size) -> Int {
  require floor <= first < samples.size
  proved require is_in_order(samples)
  claim result == 0 or was_pushed(samples, first)

  if shows_push(samples, first) { climb_after(samples[floor..first + 1]) } else { 0 }
}

fn shows_push(samples: [Sample], first: Size) -> Bool {
  require first < samples.size
  proved require is_in_order(samples)
  claim result == was_pushed(samples, first)

  from = samples.partition_point(sample => sample.time < samples[first].time - longest_release)
  least = one_g + sensor_error
  samples[from..first].any(sample => sample.strength_squared() > least * least)
}

// A crate that's pushed up at 1 g more than its weight for some time then climbs for as long again.
// These samples end at the first that's after the push. Unless it's known, up is as they first
// show.
fn climb_after(samples: [Sample], known_up: Vector? = none) -> Int {
  claim result >= 0

  release = samples[samples.size - 1].time
  var from = samples.size - 1
  while follows_closely(samples, from) and release - samples[from - 1].time <= wind_up { from -= 1 }
  up = known_up else samples[from].in_g().unit()
  var climb = 0.0, sure_climb = 0.0
  for i in from..samples.size - 1 {
    (push, step) = (samples[i].in_g().dot(up) - 1.0, F64(samples[i + 1].time - samples[i].time))
    climb += push * step
    if push.abs() * F64(one_g) > F64(sensor_error) { sure_climb += push * step }
  }

  if min(climb, sure_climb) < F64(least_climb) { 0 } else { climb.to_int_clamped(0, longest_fall) }
}

// A knock or a pothole seldom keeps a crate in the air for longer than this.
pub const longest_hop = 300 * millisecond

// The flight is long, the crate stood flat before these blows, and none of them was clipped. The
// climb that it's given is under a quarter of the flight, where a toss climbs for half.
pub spec fn is_no_toss(log: Log, opening: Blow, others: [Blow], flight: Fall, climb: Int) -> Bool {
  flight.duration() > 300 * millisecond
    and (any held in 0..opening.first { stood_flat(log.samples, held, opening.first) })
    and not opening.peak.is_minimum
    and (every blow in others { not blow.peak.is_minimum })
    and 0 <= 4 * climb < flight.duration()
}

// How much of the flight that followed these blows was spent going up. It's none if the flight may
// be a toss, or the bounce of a fall that wasn't seen.
pub fn climb_before_fall(log: Log, opening: Blow, others: [Blow], flight: Fall) -> Int? {
  claim if result is some(climb) { is_no_toss(log, opening, others, flight, climb) }

  if flight.duration() <= longest_hop { return none }
  stood = flat_before(log.samples, opening.first)
  if stood.is_empty() { return none }

  // Time in the air would cancel the push of a landing, so each blow is also measured by itself.
  var of_blows = 0
  for i in 0..=others.size {
    invariant of_blows >= 0 and (i == 0 or not opening.peak.is_minimum)
    invariant every j in 0..i - 1 { not others[j].peak.is_minimum }

    blow = if i == 0 { opening } else { others[i - 1] }
    next = others.get(i)?.first else flight.first
    if blow.peak.is_minimum or has_hole(log.samples, blow.first, next) { return none }
    end = if i == others.size { next } else { blow.last + 1 }
    of_blows += climb_after(log.samples[blow.first..end + 1], up_at(log, blow, opening))
    if 4 * of_blows >= flight.duration() { return none }
  }

  climb = max(of_blows, climb_after(log.samples[..flight.first + 1], direction_of(stood)))
  if 4 * climb < flight.duration() { climb } else { none }
}

// A push could be hidden there.
fn has_hole(samples: [Sample], from: Size, to: Size) -> Bool {
  for i in from + 1..=to {
    if not follows_closely(samples, i) { return true }
  }

  false
}

// Which way was up is known only while the crate stands as it did before the opening blow. One that
// has flown or swung may have landed on any side, so all of that blow's push is taken to be upward.
fn up_at(log: Log, blow: Blow, opening: Blow) -> Vector {
  side = face_toward(log.samples[log.index_at(opening.start - wind_up)].in_g())
  stood = flat_before(log.samples, blow.first).filter(sample => face_toward(sample.in_g()) == side)
  if stood.is_empty() {
    direction_of(log.samples[blow.first..blow.last + 1])
  } else {
    direction_of(stood)
  }
}

fn direction_of(samples: [Sample]) -> Vector {
  var total = Vector {}
  for sample in samples { total += sample.in_g() }
  total.unit()
}
