// Telling from a glimpse whether the crate lies still, or is passing through in a swing or the rise
// of a blow. In any doubt it's still. Minutes without movement are a rest, which is
// activity.stet's.
import ./log { Sample, follows_closely, is_jump, millisecond, second, seconds }
import ./noise { least_noise, scatter_of }
import ./vector { Vector }

// This much is enough to judge by. A briefer look is judged with the samples that led into it, and
// one of too few with those that led out of it too, short of the rise of a blow.
const full_look = 150 * millisecond
const full_look_samples = 6
const heaviest_swing = 1.3
const briefest_look = 10 * millisecond

pub fn is_full_look(samples: [Sample], first: Size, next: Size) -> Bool {
  next - first >= full_look_samples and samples[next].time - samples[first].time >= full_look
}

// Judges the samples from `first` until `next`. A lone one can't show a slide, so it has to come
// longer before the next than a swing would take to land.
pub fn holds_still(samples: [Sample], first: Size, next: Size) -> Bool {
  end = samples[next].time
  length = end - samples[first].time
  if next - first < 2 { return length > second }
  if length < briefest_look { return false }
  var from = first, until = next
  while runs_on(samples, from) and end - samples[from - 1].time <= full_look { from -= 1 }
  while until - from < full_look_samples and runs_on(samples, until) {
    if samples[until].in_g().length() > heaviest_swing { break }
    until += 1
  }

  not slides(samples[from..until])
}

fn runs_on(samples: [Sample], index: Size) -> Bool {
  index < samples.size
    and follows_closely(samples, index)
    and not is_jump(samples[index - 1], samples[index])
}

// This is in g a second. A squat crate comes down far more slowly than a swing that feels
// weightless.
const slowest_slide = 0.1

// A move has to be this many times what the noise would usually make it.
const clear_of_noise = 3.0

// The reading moves one way from the first third of the samples to the second, and on to the last.
fn slides(samples: [Sample]) -> Bool {
  (count, third) = (samples.size, max(samples.size / 3, 1))
  (opening, closing) = (mean_by_count(samples[..third]), mean_by_count(samples[count - third..]))
  middle = mean_by_count(samples[count / 3..count - count / 3])
  way = (closing - opening).unit()
  noise = noise_in(samples) * (2.0 / F64(third)).sqrt()
  slow = slowest_slide * seconds(samples[count - 1].time - samples[0].time) / 3.0
  min((middle - opening).dot(way), (closing - middle).dot(way)) > max(slow, clear_of_noise * noise)
}

// Two samples always lie in a straight line, and a few noisy ones can by chance.
fn noise_in(samples: [Sample]) -> F64 {
  if samples.size <= 2 { return least_noise }
  scatter = scatter_of(samples)
  if samples.size < full_look_samples { max(scatter, least_noise) } else { scatter }
}

// Each sample counts the same, however they're spaced.
fn mean_by_count(samples: [Sample]) -> Vector {
  var total = Vector {}
  for sample in samples { total += sample.in_g() }
  total / F64(samples.size)
}
