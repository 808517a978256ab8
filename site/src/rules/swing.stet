// Telling a crate that's swinging over on its edge from one that's in the air. Either can be all
// but weightless. But in the air the reading holds steady, even in a spin, and in a swing it keeps
// sliding one way as the crate gathers speed.
import ./face { face_toward }
import ./log { Sample, millisecond, seconds }
import ./vector { Vector }

// This is in g a second. A crate that pivots on its edge slides at two or more.
const least_slide = 1.0

// Noise can hide the slide in a briefer time than this, so a brief run is judged together with the
// samples that led into it, as far back as the crate was this light.
const shortest_look = 150 * millisecond
const light_below = 0.75

// Going over takes time, so a crate that stood flat this recently, to within this many g, was let
// go.
const letting_go = 50 * millisecond
const flat_within = 0.2

// The weightless run starts at `first`, and goes to the end of these samples.
pub fn is_swing(samples: [Sample], first: Size) -> Bool {
  require first + 3 <= samples.size

  (start, end) = (samples[first].time, samples[samples.size - 1].time)
  lead_in = samples[samples.partition_point(sample => sample.time < start - letting_go)..first]
  if lead_in.any(is_flat) { return false }
  var from = first
  while from > 0 and end - samples[from - 1].time <= shortest_look and is_light(samples[from - 1]) {
    from -= 1
  }

  keeps_sliding(samples[from..])
}

fn is_light(sample: Sample) -> Bool { sample.in_g().length() < light_below }

fn is_flat(sample: Sample) -> Bool {
  felt = sample.in_g()
  (felt - face_toward(felt).outward()).length() <= flat_within
}

// A swing that ends in a real fall slides only at first, and a soft landing only at the end.
fn keeps_sliding(samples: [Sample]) -> Bool {
  [early, middle, late] = [0, 1, 2].map(
    i => average(samples[i * samples.size / 3..(i + 1) * samples.size / 3])
  ) else panic("there are three thirds")
  way = (late.felt - early.felt).unit()
  [(early, middle), (middle, late)].all(
    ((from, to)) => (to.felt - from.felt).dot(way) > least_slide * (to.time - from.time)
  )
}

data Average { felt: Vector, time: F64 }

fn average(samples: [Sample]) -> Average {
  var felt = Vector {}
  for sample in samples { felt += sample.in_g() }
  count = F64(samples.size)
  Average { felt: felt / count, time: samples.sum(sample => seconds(sample.time)) / count }
}
