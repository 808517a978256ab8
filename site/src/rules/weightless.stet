// Finding the weightlessness that came before a blow. It may be a fall, a swing or a dead sensor.
import ./log { Sample, follows_closely, is_in_order, millisecond }

// A falling crate turns and rattles, so the sensor never reads quite nothing.
const weightless_below = 400

// Anything briefer is a vibration passing through zero.
pub const shortest_run = 50 * millisecond

pub fn is_weightless(sample: Sample) -> Bool {
  claim result == (sample.x * sample.x + sample.y * sample.y + sample.z * sample.z < 400 * 400)

  sample.strength_squared() < weightless_below * weightless_below
}

// These samples are all weightless for 50 ms or more, with none more than 25 ms from the next, and
// end no more than `lead` before the impact. The numbers are the README's, and are written out so
// that a change to one of the constants is noticed.
pub spec fn is_run(samples: [Sample], first: Int, last: Int, impact: Int, lead: Int) -> Bool {
  0 <= first < last < impact < samples.size
    and (every i in first..=last { is_weightless(samples[i]) })
    and (every i in first..last { samples[i + 1].time - samples[i].time <= 25 * millisecond })
    and 50 * millisecond <= samples[last].time - samples[first].time
    and samples[impact].time - samples[last].time <= lead
}

// It can't be made longer at either end.
pub spec fn is_whole_run(samples: [Sample], first: Int, last: Int, impact: Int, lead: Int) -> Bool {
  is_run(samples, first, last, impact, lead)
    and (misses_start(samples, first) or not is_weightless(samples[first - 1]))
    and (last + 1 == impact
      or misses_start(samples, last + 1)
      or not is_weightless(samples[last + 1]))
}

// The log has nothing for the 25 ms before this sample.
pub spec fn misses_start(samples: [Sample], first: Int) -> Bool {
  not (0 < first < samples.size
    and samples[first].time - samples[first - 1].time <= 25 * millisecond)
}

// The positions of a run's first and last samples.
pub data Run { first: Size, last: Size }

// Returns the runs that end within `lead` of the impact, and not before `floor`, with the latest
// first. A crate that brushes something as it lands has a briefer one, which is passed over.
pub fn runs_before(samples: [Sample], impact: Size, lead: Int, floor: Size = 0) -> List<Run> {
  require impact < samples.size
  proved require is_in_order(samples)
  claim every run in result {
    is_whole_run(samples, run.first, run.last, impact, lead) and floor <= run.last
  }

  // No run is overlooked.
  claim every last in floor..impact {
    every first in 0..last {
      if is_whole_run(samples, first, last, impact, lead) {
        result.any(run => run.first == first and run.last == last)
      }
    }
  }

  claim every last in floor..impact {
    every first in 0..last {
      if is_run(samples, first, last, impact, lead) { not result.is_empty() }
    }
  }

  var runs = List<Run>()
  for last in reverse floor..impact {
    if samples[impact].time - samples[last].time > lead { break }
    goes_on =
      last + 1 < impact and is_weightless(samples[last + 1]) and follows_closely(samples, last + 1)
    if goes_on or not is_weightless(samples[last]) { continue }
    first = start_of_run(samples, last)
    if samples[last].time - samples[first].time >= shortest_run { runs.push(Run { first, last }) }
  }

  runs
}

fn start_of_run(samples: [Sample], last: Size) -> Size {
  var first = last
  while first > 0 and is_weightless(samples[first - 1]) and follows_closely(samples, first) {
    first -= 1
  }

  first
}
