// Finding each time that the crate hit something.
import ./fall { Fall, fall_before, leads_to }
import ./log { Limit, Log, Sample, Time, millisecond, peak_of }
import ./reading { Reading }

// Ordinary road vibration stays under this.
pub const hard_from = 2500

// A struck frame rings, so hard samples that are this close together are one blow.
const ringing = 20 * millisecond

// A run of samples, from the first that's hard to the last.
pub data Blow { first: Size, last: Size, start: Time, end: Time, peak: Reading, fall: Fall? }

pub fn is_hard(sample: Sample, limit: Limit) -> Bool {
  sample.strength_squared() >= hard_from * hard_from or sample.is_clipped(limit)
}

// A blow says nothing that the samples don't.
pub spec fn is_true_to(log: Log, blow: Blow) -> Bool {
  blow.first <= blow.last < log.samples.size
    and is_hard(log.samples[blow.first], log.limit)
    and blow.start == log.samples[blow.first].time
    and blow.end == log.samples[blow.last].time
    and blow.peak == peak_of(log.samples[blow.first..blow.last + 1], log.limit)
    and if blow.fall is some(fall) {
      leads_to(log.samples, fall.first, fall.last, blow.first)
        and fall.start == log.samples[fall.first].time
        and fall.end == log.samples[fall.last].time
    } else {
      true
    }
}

pub fn find_blows(log: Log) -> List<Blow> {
  claim every blow in result { is_true_to(log, blow) }
  claim every i in 1..result.size { result[i - 1].last < result[i].first }

  // No hard or clipped sample goes unreported.
  claim every i, sample in log.samples {
    if is_hard(sample, log.limit) { result.any(blow => blow.first <= i <= blow.last) }
  }

  var blows = List<Blow>(), next: Size = 0
  while next < log.samples.size {
    if is_hard(log.samples[next], log.limit) {
      blow = blow_from(log, next, blows.last()?.last else 0)
      next = blow.last
      blows.push(blow)
    }

    next += 1
  }

  blows
}

fn blow_from(log: Log, first: Size, previous_last: Size) -> Blow {
  require first < log.samples.size and is_hard(log.samples[first], log.limit)
  claim result.first == first and is_true_to(log, result)

  var last = first
  for i in first + 1..log.samples.size {
    if log.samples[i].time - log.samples[last].time > ringing { break }
    if is_hard(log.samples[i], log.limit) { last = i }
  }

  Blow {
    first,
    last,
    start: log.samples[first].time,
    end: log.samples[last].time,
    peak: peak_of(log.samples[first..last + 1], log.limit),
    fall: fall_before(log.samples, first, previous_last),
  }
}

// When the blow was strongest, which is the middle of the flat top if it was clipped.
pub fn crest_of(log: Log, blow: Blow) -> Time {
  samples = log.samples[blow.first..blow.last + 1]
  top = samples.filter(sample => sample.strength(log.limit).amount == blow.peak.amount)
  top[top.size / 2].time
}
