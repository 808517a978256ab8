// How squarely the crate is on one of its faces. There are three tests, for different jobs.
// - Flat is within 0.2 g of gravity along a face. It's what the word means everywhere.
// - Nearly down is within 0.15 g, and tells that a swing is all but over.
// - Level is within 10 degrees, whatever the reading's strength, and tells that a teeter has ended.
// None of them says that the crate is still. For that, see glimpse.stet.
import ./face { Face }
import ./log { Sample, follows_closely, is_in_order, millisecond, one_g }

// The first is in thousandths of a g, the second in g, and the third is the cosine of 10 degrees.
const flat_within = 200
const nearly_down_within = 0.15
const level_from = 0.985

pub spec fn is_within(sample: Sample, up: Face, distance: Int) -> Bool {
  (x, y, z) = (sample.x - 1000 * up.x, sample.y - 1000 * up.y, sample.z - 1000 * up.z)
  x * x + y * y + z * z <= distance * distance
}

// The nearest side is along the largest direction, so that's the one that gravity is taken from.
fn is_flat(sample: Sample) -> Bool {
  claim result == any face: Face { is_within(sample, face, 200) }

  largest = max(sample.x.abs(), max(sample.y.abs(), sample.z.abs()))
  across_squared = sample.strength_squared() - largest * largest
  across_squared + (largest - one_g) * (largest - one_g) <= flat_within * flat_within
}

// The side that's up, if the crate lies flat.
pub fn flat_side(sample: Sample) -> Face? {
  claim every up: Face { (result == up) == is_within(sample, up, 200) }

  if not is_flat(sample) { return none }
  Face.all.first_where(up => 2 * (up.x * sample.x + up.y * sample.y + up.z * sample.z) > one_g)
}

pub fn is_nearly_down(sample: Sample, up: Face) -> Bool {
  (sample.in_g() - up.outward()).length() <= nearly_down_within
}

pub fn is_level(sample: Sample, up: Face) -> Bool {
  sample.in_g().unit().dot(up.outward()) >= level_from
}

// Going over takes time, so a crate that stood flat this recently was let go, and didn't swing.
const letting_go = 50 * millisecond

// This sample is within 0.2 g of standing on one of its faces, and at most 50 ms before `first`.
pub spec fn stood_flat(samples: [Sample], held: Int, first: Int) -> Bool {
  0 <= held < first < samples.size
    and samples[first].time - samples[held].time <= 50 * millisecond
    and any face: Face { is_within(samples[held], face, 200) }
}

// The samples that show the crate standing flat just before this one.
pub fn flat_before(samples: [Sample], index: Size, floor: Size = 0) -> List<Sample> {
  require floor <= index < samples.size
  proved require is_in_order(samples)
  claim result.is_empty() == not any held in floor..index { stood_flat(samples, held, index) }

  since = samples[index].time - letting_go
  lead_in = max(floor, samples.partition_point(sample => sample.time < since))
  samples[lead_in..index].filter(is_flat)
}

// A crate that has stood flat for this long has stopped bouncing.
const shortest_stay = 500 * millisecond

// For half a second every sample is flat, and none is more than 25 ms from the next.
pub spec fn stays_flat(samples: [Sample], from: Int, to: Int) -> Bool {
  0 <= from < to < samples.size
    and (every i in from..=to {
      any face: Face { is_within(samples[i], face, 200) }
    })
    and (every i in from..to { samples[i + 1].time - samples[i].time <= 25 * millisecond })
    and samples[to].time - samples[from].time >= 500 * millisecond
}

// Whether the crate stayed flat for that long at some time between these two samples.
pub fn stays_flat_between(samples: [Sample], after: Size, before: Size) -> Bool {
  require before < samples.size
  proved require is_in_order(samples)
  claim result == any to in after + 1..before {
    any from in after + 1..to { stays_flat(samples, from, to) }
  }

  var since = after + 1
  for i in after + 1..before {
    // `since` starts the latest stretch of standing, and no earlier one was long enough.
    invariant after < since <= i
      and (since == after + 1
        or not is_flat(samples[since - 1])
        or not follows_closely(samples, since))
    invariant every j in since..i { is_flat(samples[j]) }
    invariant every j in since + 1..i { follows_closely(samples, j) }
    invariant every to in after + 1..i {
      every from in after + 1..to { not stays_flat(samples, from, to) }
    }

    if not is_flat(samples[i]) {
      since = i + 1
    } else if not follows_closely(samples, i) {
      since = i
    } else if samples[i].time - samples[since].time >= shortest_stay {
      prove stays_flat(samples, since, i)
      return true
    }
  }

  false
}
