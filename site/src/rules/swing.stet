// Telling a crate that's swinging over on its edge from one that's in the air. Either can be all
// but weightless. But in the air the reading holds steady, even in a spin, and in a swing it keeps
// sliding one way as the crate gathers speed.
import ./log { Sample, follows_closely, is_in_order, millisecond, one_g, position_at, widest_step }

// This is in g a second, which is thousandths of a g in a millisecond. A crate that pivots on its
// edge slides at two or more.
const least_slide = 1

// Noise can hide the slide in a briefer time than this, so a brief run is judged together with the
// samples that led into it, as far back as the crate was this light.
const shortest_look = 150 * millisecond
const light_below = 750

// Going over takes time, so a crate that stood flat this recently, to within this much, was let go.
const letting_go = 50 * millisecond
const flat_within = 200

// Judges the weightless run from `first` to `last`, looking no further back than `floor`.
pub fn is_swing(samples: [Sample], floor: Size, first: Size, last: Size) -> Bool {
  require floor <= first < last < samples.size - 1
  proved require is_in_order(samples)

  (start, end) = (samples[first].time, samples[last].time)
  lead_in = max(floor, samples.partition_point(sample => sample.time < start - letting_go))
  if samples[lead_in..first].any(is_flat) { return false }
  var from = first
  while from > floor and follows_closely(samples, from) and is_light(samples[from - 1]) {
    if end - samples[from - 1].time > shortest_look { break }
    from -= 1
  }

  // Each sample stands for the time until the next.
  keeps_sliding(samples, samples[from].time, min(samples[last + 1].time, end + widest_step))
}

fn is_light(sample: Sample) -> Bool { sample.strength_squared() < light_below * light_below }

// The nearest side is along the largest direction, so that's the one that gravity is taken from.
fn is_flat(sample: Sample) -> Bool {
  largest = max(sample.x.abs(), max(sample.y.abs(), sample.z.abs()))
  across_squared = sample.strength_squared() - largest * largest
  across_squared + (largest - one_g) * (largest - one_g) <= flat_within * flat_within
}

// A swing that ends in a real fall slides only at first, and a soft landing only at the end. The
// thirds are of the time and not of the samples, since a logger may speed up partway through.
fn keeps_sliding(samples: [Sample], start: Int, end: Int) -> Bool {
  proved require samples.size >= 1 and is_in_order(samples)

  third = (end - start) / (3 * millisecond)
  early = slide_from(samples, start, third)
  late = slide_from(samples, start + third * millisecond, third)
  go_one_way(early, late, least_slide * third * third)
}

data Slide { x: Int, y: Int, z: Int }

fn Slide.dot(self, other: Slide) -> Int { @x * other.x + @y * other.y + @z * other.z }

// How far the reading moves in this many milliseconds, added up for as many starting times, which
// are a millisecond apart. That evens out the noise.
fn slide_from(samples: [Sample], start: Int, milliseconds: Int) -> Slide {
  proved require samples.size >= 1 and is_in_order(samples)

  var x = 0, y = 0, z = 0
  for tick in 0..milliseconds {
    from = samples[position_at(samples, start + tick * millisecond)]
    to = samples[position_at(samples, start + (tick + milliseconds) * millisecond)]
    (x, y, z) = (x + to.x - from.x, y + to.y - from.y, z + to.z - from.z)
  }

  Slide { x, y, z }
}

// Whether each goes further than `least` in the direction that they go together.
fn go_one_way(early: Slide, late: Slide, least: Int) -> Bool {
  way = Slide { x: early.x + late.x, y: early.y + late.y, z: early.z + late.z }
  length = way.dot(way).isqrt() + 1
  early.dot(way) > least * length and late.dot(way) > least * length
}
