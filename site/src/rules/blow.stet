// Finding each time that the crate hit something.
import ./face { Face }
import ./fall { Fall, bears_weight, fall_before, is_weightless_between, is_whole_fall }
import ./flat { stood_flat }
import ./log { Limit, Log, Sample, Time, millisecond, peak_of, second }
import ./reading { Reading }
import ./swing { holds_steady, slides_toward }
import ./toss { was_pushed }
import ./weightless { is_weightless, misses_start }

// Ordinary road vibration stays under this.
pub const hard_from = 2500

// A struck frame rings, so hard samples that are this close together are one blow.
const ringing = 20 * millisecond

// A run of samples, from the first that's hard to the last.
pub data Blow { first: Size, last: Size, start: Time, end: Time, peak: Reading, fall: Fall? }

pub fn is_hard(sample: Sample, limit: Limit) -> Bool {
  spec squared = sample.x * sample.x + sample.y * sample.y + sample.z * sample.z
  claim result == (squared >= 2500 * 2500 or sample.is_clipped(limit))

  sample.strength_squared() >= hard_from * hard_from or sample.is_clipped(limit)
}

// A blow says nothing that the samples don't.
pub spec fn is_true_to(log: Log, blow: Blow) -> Bool {
  blow.first <= blow.last < log.samples.size
    and is_hard(log.samples[blow.first], log.limit)
    and is_hard(log.samples[blow.last], log.limit)
    and blow.start == log.samples[blow.first].time
    and blow.end == log.samples[blow.last].time
    and blow.peak == peak_of(log.samples[blow.first..blow.last + 1], log.limit)
    and if blow.fall is some(fall) {
      is_whole_fall(log.samples, fall.first, fall.last, blow.first)
        and fall.start == log.samples[fall.first].time
        and fall.end == log.samples[fall.last].time
        and (fall.is_partial or not misses_start(log.samples, fall.first))
        and (fall.is_partial or not was_already_falling(log, fall.first))
        and (fall.climb == 0 or was_pushed(log.samples, fall.first))
        and (fall.broken_at is not none)
          == is_weightless_between(log.samples, fall.last, blow.first)
        and (fall.was_held or not stood_since_blow(log, fall.first))
        and not is_plain_swing(log, fall.first, fall.last)
    } else {
      true
    }
}

spec fn was_already_falling(log: Log, first: Int) -> Bool {
  first < log.samples.size and any i in 0..first {
    is_weightless(log.samples[i])
      and log.samples[first].time - log.samples[i + 1].time <= 250 * millisecond
      and is_calm(log, i, first)
  }
}

spec fn stood_since_blow(log: Log, first: Int) -> Bool {
  any to in 0..first {
    any from in 0..to {
      bears_weight(log.samples, from, to) and is_calm(log, from, first)
    }
  }
}

spec fn is_plain_swing(log: Log, first: Int, last: Int) -> Bool {
  (any way: Face { slides_toward(log.samples, first, last, way) })
    and not any held in 0..first { stood_flat(log.samples, held, first) }
}

// Anyone would call this a fall. The crate is weightless for up to 3 s until the next hard sample,
// and either it was let go from flat or its reading holds steady.
pub spec fn is_plain_fall(log: Log, first: Int, last: Int, impact: Int) -> Bool {
  is_whole_fall(log.samples, first, last, impact)
    and log.samples[last].time - log.samples[first].time <= 3 * second
    and is_hard(log.samples[impact], log.limit)
    and is_calm(log, first, impact)
    and (holds_steady(log.samples, first, last) or any held in 0..first {
      stood_flat(log.samples, held, first) and is_calm(log, held, first)
    })
}

spec fn is_calm(log: Log, from: Int, to: Int) -> Bool {
  every i, sample in log.samples {
    if from <= i < to { not is_hard(sample, log.limit) }
  }
}

pub spec fn ends_fall(blow: Blow, first: Int, last: Int, impact: Int) -> Bool {
  blow.first == impact and blow.fall is some(fall) and fall.first == first and fall.last == last
}

// Each plain fall that ends among this blow's samples is the blow's own.
spec fn overlooks_no_fall(log: Log, blow: Blow) -> Bool {
  every impact in blow.first..=blow.last {
    every last in 0..impact {
      every first in 0..last {
        if is_plain_fall(log, first, last, impact) { ends_fall(blow, first, last, impact) }
      }
    }
  }
}

// A blow comes after the one before it, and so does all of its fall.
pub spec fn comes_after(blow: Blow, before: Blow) -> Bool {
  before.last < blow.first and if blow.fall is some(fall) { before.last < fall.first } else { true }
}

pub fn find_blows(log: Log) -> List<Blow> {
  claim every blow in result { is_true_to(log, blow) }
  claim every i in 1..result.size { comes_after(result[i], result[i - 1]) }

  // No hard or clipped sample goes unreported.
  claim every i, sample in log.samples {
    if is_hard(sample, log.limit) { result.any(blow => blow.first <= i <= blow.last) }
  }

  // No plain fall is overlooked, or taken for a swing.
  claim every first: Size, last: Size, impact: Size {
    if is_plain_fall(log, first, last, impact) {
      any blow in result { ends_fall(blow, first, last, impact) }
    }
  }

  var blows = List<Blow>(), next: Size = 0
  while next < log.samples.size {
    invariant every blow in blows { overlooks_no_fall(log, blow) }

    if is_hard(log.samples[next], log.limit) {
      blow = blow_from(log, next, blows.last()?.last else 0)
      next = blow.last
      blows.push(blow)
    }

    next += 1
  }

  blows
}

fn blow_from(log: Log, first: Size, previous_last: Size) -> Blow {
  require first < log.samples.size and is_hard(log.samples[first], log.limit)
  proved require previous_last == 0
    or (previous_last < first and is_hard(log.samples[previous_last], log.limit))
  claim result.first == first and is_true_to(log, result) and overlooks_no_fall(log, result)
  claim if result.fall is some(fall) and is_hard(log.samples[previous_last], log.limit) {
    previous_last < fall.first
  }

  var last = first
  for i in first + 1..log.samples.size {
    invariant every later in first + 1..=last {
      if is_hard(log.samples[later], log.limit) {
        any earlier in first..later {
          is_hard(log.samples[earlier], log.limit)
            and log.samples[later].time - log.samples[earlier].time <= ringing
        }
      }
    }

    if log.samples[i].time - log.samples[last].time > ringing { break }
    if is_hard(log.samples[i], log.limit) { last = i }
  }

  fall = fall_before(log.samples, first, previous_last)
  if fall is some(found) {
    proof calm_is_searched(log, found, previous_last)

    // This is the hardest part of being true to the log, and is far quicker to prove by itself.
    prove not is_plain_swing(log, found.first, found.last)
    prove not (is_hard(log.samples[previous_last], log.limit)
      and is_weightless(log.samples[previous_last]))
  }

  Blow {
    first,
    last,
    start: log.samples[first].time,
    end: log.samples[last].time,
    peak: peak_of(log.samples[first..last + 1], log.limit),
    fall,
  }
}

// The previous blow is neither in a fall nor in a calm before it, so the search saw all of the
// calm.
proof fn calm_is_searched(log: Log, fall: Fall, floor: Size) {
  require floor <= fall.last < log.samples.size
    and (floor == 0 or is_hard(log.samples[floor], log.limit))
  require every i in fall.first..=fall.last { is_weightless(log.samples[i]) }
  require fall.was_held == any to in floor..fall.first {
    any from in floor..to { bears_weight(log.samples, from, to) }
  }

  require fall.is_partial or not any i in floor..fall.first {
    is_weightless(log.samples[i])
      and log.samples[fall.first].time - log.samples[i + 1].time <= 250 * millisecond
  }

  claim fall.was_held or not stood_since_blow(log, fall.first)
  claim fall.is_partial or not was_already_falling(log, fall.first)

  // The sample at the floor, which is the previous blow's, isn't weightless.
  prove floor == 0 or not is_weightless(log.samples[floor])

  // So the previous blow came before the fall, and no calm reaches back past it.
  prove every from in 0..floor { not is_calm(log, from, fall.first) }
}

// When the blow was strongest, which is the middle of the flat top if it was clipped.
pub fn crest_of(log: Log, blow: Blow) -> Time {
  samples = log.samples[blow.first..blow.last + 1]
  top = samples.filter(sample => sample.strength(log.limit).amount == blow.peak.amount)
  top[top.size / 2].time
}
