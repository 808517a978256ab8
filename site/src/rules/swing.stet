// Telling a crate that's swinging over on its edge from one that's in the air. Either can be all
// but weightless. But in the air the reading holds steady, even in a spin, and in a swing it keeps
// sliding one way as the crate gathers speed.
import ./face { Face }
import ./flat { flat_before, stood_flat }
import ./log {
  Sample, follows_closely, is_in_order, is_jump, millisecond, position_at, widest_step,
}

part proofs/swing

// This is in g a second, which is thousandths of a g in a millisecond. A crate that pivots on its
// edge slides at two or more.
const least_slide = 1

// Noise can hide the slide in a briefer time than this, so a brief run is judged together with the
// samples that led into it, as far back as the crate was this light, and never past a jump.
const shortest_look = 150 * millisecond
const light_below = 750

// The run lasts over 150 ms. For its first or its last two thirds, and 30 ms more, no direction
// wanders by over 0.015 g for each 100 ms of the run.
pub spec fn holds_steady(samples: [Sample], first: Int, last: Int) -> Bool {
  0 <= first < last < samples.size and {
    (start, end) = (samples[first].time, samples[last].time)
    (most, wander) = (2 * (end - start) / 3 + 30 * millisecond, 15 * (end - start) / 100_000)
    end - start > 150 * millisecond
      and (stays_within(samples[first..last + 1], start, start + most, wander)
        or stays_within(samples[first..last + 1], end - most, end, wander))
  }
}

spec fn stays_within(run: [Sample], from: Int, to: Int, wander: Int) -> Bool {
  every one in run {
    every other in run {
      if from <= one.time <= to and from <= other.time <= to {
        every way: Face { along(other, way) - along(one, way) <= wander }
      }
    }
  }
}

// The run lasts over 150 ms, with a sample every 10 ms. All through it, the reading goes toward one
// face at 2 g a second or more, and not sideways, give or take 0.01 g.
pub spec fn slides_toward(samples: [Sample], first: Int, last: Int, way: Face) -> Bool {
  0 <= first < last < samples.size - 1
    and samples[last].time - samples[first].time > 150 * millisecond
    and (every i in first..=last { samples[i + 1].time - samples[i].time <= 10 * millisecond })
    and every later in first..=last {
      every earlier in first..=later { slid(samples[earlier], samples[later], way) }
    }
}

spec fn slid(from: Sample, to: Sample, way: Face) -> Bool {
  (along(to, way) - along(from, way) + 10) * millisecond >= 2 * (to.time - from.time)
    and every side: Face {
      side == way or side == way.opposite() or along(to, side) - along(from, side) <= 10
    }
}

spec fn along(sample: Sample, way: Face) -> Int { toward(way, sample.x, sample.y, sample.z) }

spec fn toward(way: Face, x: Int, y: Int, z: Int) -> Int {
  match way {
    :right => x
    :left => -x
    :back => y
    :front => -y
    :top => z
    :bottom => -z
  }
}

// Judges the weightless run from `first` to `last`, looking no further back than `floor`.
pub fn is_swing(samples: [Sample], floor: Size, first: Size, last: Size) -> Bool {
  require floor <= first < last < samples.size - 1
  proved require is_in_order(samples)
  proved require every i in first..last { samples[i + 1].time - samples[i].time <= widest_step }

  // A crate that's let go from flat keeps its height, and so does one whose reading holds steady.
  claim every held in floor..first {
    if stood_flat(samples, held, first) { not result }
  }

  claim if holds_steady(samples, first, last) { not result }

  // A reading that plainly slides is a swing, unless the crate had just stood flat.
  claim every way: Face {
    if slides_toward(samples, first, last, way) {
      result or any held in floor..first { stood_flat(samples, held, first) }
    }
  }

  end = samples[last].time
  if not flat_before(samples, first, floor).is_empty() { return false }
  var from = first
  while from > floor and follows_closely(samples, from) and is_light(samples[from - 1]) {
    if end - samples[from - 1].time > shortest_look { break }
    if is_jump(samples[from - 1], samples[from]) { break }
    from -= 1
  }

  // Each sample stands for the time until the next.
  until = min(samples[last + 1].time, end + widest_step)
  proof steady_barely_moves(samples, first, last, until)
  proof sliding_moves_on(samples, first, last, until)
  keeps_sliding(samples, samples[from].time, until)
}

fn is_light(sample: Sample) -> Bool { sample.strength_squared() < light_below * light_below }

// A swing that ends in a real fall slides only at first, and a soft landing only at the end. The
// thirds are of the time and not of the samples, since a logger may speed up partway through.
fn keeps_sliding(samples: [Sample], start: Int, end: Int) -> Bool {
  proved require samples.size >= 1 and is_in_order(samples) and start <= end
  claim if either_barely_moves(samples, start, end) { not result }
  claim every way: Face {
    if both_move_toward(samples, start, end, way) { result }
  }

  third = (end - start) / (3 * millisecond)
  early = slide_from(samples, start, third)
  late = slide_from(samples, start + third * millisecond, third)
  go_one_way(early, late, least_slide * third * third)
}

data Slide { x: Int, y: Int, z: Int }

fn Slide.dot(self, other: Slide) -> Int { @x * other.x + @y * other.y + @z * other.z }

// How far the reading moves in this many milliseconds, added up for as many starting times, which
// are a millisecond apart. That evens out the noise.
fn slide_from(samples: [Sample], start: Int, length: Int) -> Slide {
  proved require samples.size >= 1 and is_in_order(samples) and length >= 0
  claim adds_up(samples, start, length, length, result.x, result.y, result.z)

  var x = 0, y = 0, z = 0
  for tick in 0..length {
    // What bounds each millisecond's change bounds their sum.
    invariant adds_up(samples, start, length, tick, x, y, z)

    time = start + tick * millisecond
    (i, j) = (position_at(samples, time), position_at(samples, time + length * millisecond))
    (from, to) = (samples[i], samples[j])
    proof tick_adds_on(samples, start, length, tick, i, j, x, y, z)
    (x, y, z) = (x + to.x - from.x, y + to.y - from.y, z + to.z - from.z)
  }

  Slide { x, y, z }
}

// Whether each goes further than `least` in the direction that they go together.
fn go_one_way(early: Slide, late: Slide, least: Int) -> Bool {
  claim if is_small(early.x, early.y, early.z, least) or is_small(late.x, late.y, late.z, least) {
    not result
  }

  claim every face: Face {
    if least >= 100
        and leads(face, early.x, early.y, early.z, least)
        and leads(face, late.x, late.y, late.z, least) {
      result
    }
  }

  way = Slide { x: early.x + late.x, y: early.y + late.y, z: early.z + late.z }
  length = way.dot(way).isqrt() + 1
  proof small_falls_short(early, way, length, least)
  proof small_falls_short(late, way, length, least)
  proof leading_goes_further(early, late, way, length, least)
  proof leading_goes_further(late, early, way, length, least)
  early.dot(way) > least * length and late.dot(way) > least * length
}
