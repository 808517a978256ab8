// Telling a crate that lies still from one that's passing through, in a swing or the rise of a
// blow. There may be only a glimpse to go by, and in any doubt it's still.
import ./log { Sample, follows_closely, millisecond, second, seconds }
import ./noise { scatter_of }
import ./swing { is_jump }
import ./vector { Vector }

// This much is enough to judge by. A briefer look is judged with the samples that led into it.
const full_look = 150 * millisecond
const full_look_samples = 6
const briefest_look = 10 * millisecond

pub fn is_full_look(samples: [Sample], first: Size, next: Size) -> Bool {
  next - first >= full_look_samples and samples[next].time - samples[first].time >= full_look
}

// Judges the samples from `first` until `next`. A lone one can't show a slide, so it has to come
// longer before the next than a swing would take to land.
pub fn holds_still(samples: [Sample], first: Size, next: Size) -> Bool {
  end = samples[next].time
  length = end - samples[first].time
  if next - first < 2 { return length > second }
  if length < briefest_look { return false }
  var from = first
  while follows_closely(samples, from) and end - samples[from - 1].time <= full_look {
    if is_jump(samples[from - 1], samples[from]) { break }
    from -= 1
  }

  not slides(samples[from..next])
}

// This is in g a second. A squat crate comes down far more slowly than a swing that feels
// weightless.
const slowest_slide = 0.1

// A move has to be this many times what the noise would usually make it.
const clear_of_noise = 3.0

// The reading moves one way from the first third of the samples to the second, and on to the last.
fn slides(samples: [Sample]) -> Bool {
  (count, third) = (samples.size, max(samples.size / 3, 1))
  (opening, closing) = (mean_of(samples[..third]), mean_of(samples[count - third..]))
  middle = mean_of(samples[count / 3..count - count / 3])
  way = (closing - opening).unit()
  noise = if count > 2 { scatter_of(samples) * (2.0 / F64(third)).sqrt() } else { 0.0 }
  slow = slowest_slide * seconds(samples[count - 1].time - samples[0].time) / 3.0
  min((middle - opening).dot(way), (closing - middle).dot(way)) > max(slow, clear_of_noise * noise)
}

fn mean_of(samples: [Sample]) -> Vector {
  var total = Vector {}
  for sample in samples { total += sample.in_g() }
  total / F64(samples.size)
}
