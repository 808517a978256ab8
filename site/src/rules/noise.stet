// Telling a sensor's flicker from movement. Noise is a standard deviation in one direction, in g.
import ./log { Sample, millisecond }
import ./vector { Vector }

// Anything more than the most is movement, and even a perfect sensor is allowed the least.
const most_noise = 0.03
pub const least_noise = 0.007

// Noise is measured in blocks. One block of the most noise can seem a third noisier by chance.
const block_samples = 20
const block_length = 200 * millisecond
const quiet_below = 0.04
const fewest_blocks = 3
const margin = 1.15

// The median noise in a log's quiet blocks, with a margin. With too few to tell, it's the most.
pub fn noise_of(samples: [Sample]) -> F64 {
  var quiet = List<F64>(), first = 0
  for i, sample in samples {
    if i - first < block_samples or sample.time - samples[first].time < block_length { continue }
    scatter = scatter_of(samples[first..i])
    if scatter < quiet_below { quiet.push(scatter) }
    first = i
  }

  if quiet.size < fewest_blocks { return most_noise }
  quiet.sort_with((a, b) => a < b)
  (margin * quiet[quiet.size / 2]).clamp(least_noise, most_noise)
}

// The standard deviation in whichever direction has the largest. It's taken about the straight line
// that fits best, so that a slow lean isn't noise.
pub fn scatter_of(samples: [Sample]) -> F64 {
  count = F64(samples.size)
  var total = Vector {}, total_squares = Vector {}, trend = Vector {}, spread = 0.0
  for i, sample in samples {
    (felt, from_middle) = (sample.in_g(), F64(i) - (count - 1.0) / 2.0)
    total += felt
    total_squares += squares(felt)
    trend += felt * from_middle
    spread += from_middle * from_middle
  }

  left_over = total_squares - squares(total) / count - squares(trend) / spread
  (largest(above_zero(left_over)) / (count - 2.0)).sqrt()
}

// In each direction, the squares of how far the samples stray from their mean are added up, less an
// allowance for each. Noise keeps that excess near zero, and gets it to the proof about once in a
// billion samples, while movement builds it up. All three are multiples of the noise's square.
const allowance = 1.5 * 1.5
const suspicion = 5.0
const proof_of_movement = 50.0

// A fast sensor's neighboring samples share their noise, so those closer than this count for less.
const independent_step = 10 * millisecond

// The samples before `calm` show no movement, and by the one at `after` there's no doubt of it.
pub data Lull { calm: Size, after: Size }

// How far the samples from `first` on can be put down to noise.
pub fn lull_from(samples: [Sample], first: Size, noise: F64) -> Lull {
  var mean = samples[first].in_g(), excess = Vector {}, calm = first + 1
  allowed = Vector { x: allowance, y: allowance, z: allowance }
  for i in first + 1..samples.size {
    stray = samples[i].in_g() - mean
    weight = min(1.0, F64(samples[i].time - samples[i - 1].time) / F64(independent_step))
    excess = above_zero(excess + (squares(stray / noise) - allowed) * weight)
    if largest(excess) > proof_of_movement { return Lull { calm, after: i } }
    if largest(excess) < suspicion { calm = i + 1 }
    mean += stray / F64(i - first + 1)
  }

  Lull { calm, after: samples.size }
}

fn squares(v: Vector) -> Vector { Vector { x: v.x * v.x, y: v.y * v.y, z: v.z * v.z } }
fn largest(v: Vector) -> F64 { max(v.x, max(v.y, v.z)) }

fn above_zero(v: Vector) -> Vector {
  Vector { x: max(v.x, 0.0), y: max(v.y, 0.0), z: max(v.z, 0.0) }
}
