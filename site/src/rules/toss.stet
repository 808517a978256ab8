// Telling a crate that was clipped and fell from one that a blow sent up.
import ./blow { Blow }
import ./face { face_toward }
import ./fall { Fall, climb_after, wind_up }
import ./log { Log, Sample, follows_closely, millisecond }
import ./swing { flat_before, stood_flat }
import ./vector { Vector }

// A knock or a pothole seldom keeps a crate in the air for longer than this.
pub const longest_hop = 300 * millisecond

// The flight is long, the crate stood flat before these blows, and none of them was clipped. The
// climb that it's given is under a quarter of the flight, where a toss climbs for half.
pub spec fn is_no_toss(log: Log, opening: Blow, others: [Blow], flight: Fall, climb: Int) -> Bool {
  flight.duration() > 300 * millisecond
    and (any held in 0..opening.first { stood_flat(log.samples, held, opening.first) })
    and not opening.peak.is_minimum
    and (every blow in others { not blow.peak.is_minimum })
    and 0 <= 4 * climb < flight.duration()
}

// How much of the flight that followed these blows was spent going up. It's none if the flight may
// be a toss, or the bounce of a fall that wasn't seen.
pub fn climb_before_fall(log: Log, opening: Blow, others: [Blow], flight: Fall) -> Int? {
  claim if result is some(climb) { is_no_toss(log, opening, others, flight, climb) }

  if flight.duration() <= longest_hop { return none }
  stood = flat_before(log.samples, opening.first)
  if stood.is_empty() { return none }

  // Time in the air would cancel the push of a landing, so each blow is also measured by itself.
  var of_blows = 0
  for i in 0..=others.size {
    invariant of_blows >= 0 and (i == 0 or not opening.peak.is_minimum)
    invariant every j in 0..i - 1 { not others[j].peak.is_minimum }

    blow = if i == 0 { opening } else { others[i - 1] }
    next = others.get(i)?.first else flight.first
    if blow.peak.is_minimum or has_hole(log.samples, blow.first, next) { return none }
    end = if i == others.size { next } else { blow.last + 1 }
    of_blows += climb_after(log.samples[blow.first..end + 1], up_at(log, blow, opening))
    if 4 * of_blows >= flight.duration() { return none }
  }

  climb = max(of_blows, climb_after(log.samples[..flight.first + 1], direction_of(stood)))
  if 4 * climb < flight.duration() { climb } else { none }
}

// A push could be hidden there.
fn has_hole(samples: [Sample], from: Size, to: Size) -> Bool {
  for i in from + 1..=to {
    if not follows_closely(samples, i) { return true }
  }

  false
}

// Which way was up is known only while the crate stands as it did before the opening blow. One that
// has flown or swung may have landed on any side, so all of that blow's push is taken to be upward.
fn up_at(log: Log, blow: Blow, opening: Blow) -> Vector {
  side = face_toward(log.samples[log.index_at(opening.start - wind_up)].in_g())
  stood = flat_before(log.samples, blow.first).filter(sample => face_toward(sample.in_g()) == side)
  if stood.is_empty() {
    direction_of(log.samples[blow.first..blow.last + 1])
  } else {
    direction_of(stood)
  }
}

fn direction_of(samples: [Sample]) -> Vector {
  var total = Vector {}
  for sample in samples { total += sample.in_g() }
  total.unit()
}
