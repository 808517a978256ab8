// Why a steady reading is never a swing, and a sliding one always is. Each is followed from the
// samples to one millisecond's change, to the sum of those, and to that sum's part along the way.
part of swing

spec fn is_small(x: Int, y: Int, z: Int, size: Int) -> Bool {
  2 * x.abs() <= size and 2 * y.abs() <= size and 2 * z.abs() <= size
}

spec fn leads(way: Face, x: Int, y: Int, z: Int, size: Int) -> Bool {
  5 * toward(way, x, y, z) >= 7 * size
    and (way.x != 0 or 5 * x.abs() <= size)
    and (way.y != 0 or 5 * y.abs() <= size)
    and (way.z != 0 or 5 * z.abs() <= size)
}

// These are the samples that are current at this time, and `length` milliseconds later.
spec fn are_compared(samples: [Sample], from: Int, to: Int, time: Int, length: Int) -> Bool {
  is_current(samples, from, time) and is_current(samples, to, time + length * millisecond)
}

spec fn is_current(samples: [Sample], i: Int, time: Int) -> Bool {
  0 <= i < samples.size
    and (i == 0 or samples[i].time <= time)
    and (i == samples.size - 1 or time < samples[i + 1].time)
}

spec fn barely_moves(samples: [Sample], start: Int, length: Int) -> Bool {
  every tick in 0..length {
    every i, from in samples {
      every j, to in samples {
        if are_compared(samples, i, j, start + tick * millisecond, length) {
          is_small(to.x - from.x, to.y - from.y, to.z - from.z, length)
        }
      }
    }
  }
}

spec fn moves_toward(samples: [Sample], start: Int, length: Int, way: Face) -> Bool {
  every tick in 0..length {
    every i, from in samples {
      every j, to in samples {
        if are_compared(samples, i, j, start + tick * millisecond, length) {
          leads(way, to.x - from.x, to.y - from.y, to.z - from.z, length)
        }
      }
    }
  }
}

// What's known of the sum of this many ticks' changes.
spec fn adds_up(
  samples: [Sample],
  start: Int,
  length: Int,
  ticks: Int,
  x: Int,
  y: Int,
  z: Int,
) -> Bool {
  (not barely_moves(samples, start, length) or is_small(x, y, z, ticks * length))
    and every way: Face {
      if moves_toward(samples, start, length, way) { leads(way, x, y, z, ticks * length) }
    }
}

proof fn tick_adds_on(
  samples: [Sample],
  start: Int,
  length: Int,
  tick: Int,
  i: Int,
  j: Int,
  x: Int,
  y: Int,
  z: Int,
) {
  require 0 <= tick < length and are_compared(samples, i, j, start + tick * millisecond, length)
  require adds_up(samples, start, length, tick, x, y, z)

  spec (dx, dy, dz) =
    (samples[j].x - samples[i].x, samples[j].y - samples[i].y, samples[j].z - samples[i].z)
  claim adds_up(samples, start, length, tick + 1, x + dx, y + dy, z + dz)

  prove every way: Face {
    if moves_toward(samples, start, length, way) { leads(way, dx, dy, dz, length) }
  }
}

spec fn either_barely_moves(samples: [Sample], start: Int, end: Int) -> Bool {
  third = (end - start) / (3 * millisecond)
  barely_moves(samples, start, third) or barely_moves(samples, start + third * millisecond, third)
}

spec fn both_move_toward(samples: [Sample], start: Int, end: Int, way: Face) -> Bool {
  third = (end - start) / (3 * millisecond)
  third >= 50
    and moves_toward(samples, start, third, way)
    and moves_toward(samples, start + third * millisecond, third, way)
}

proof fn steady_barely_moves(samples: [Sample], first: Int, last: Int, until: Int) {
  require is_in_order(samples) and 0 <= first < last < samples.size - 1
  require every i in first..last { samples[i + 1].time - samples[i].time <= widest_step }
  require until == min(samples[last + 1].time, samples[last].time + widest_step)
  claim if holds_steady(samples, first, last) {
    either_barely_moves(samples, samples[first].time, until)
  }
}

proof fn sliding_moves_on(samples: [Sample], first: Int, last: Int, until: Int) {
  require is_in_order(samples) and 0 <= first < last < samples.size - 1
  require until == min(samples[last + 1].time, samples[last].time + widest_step)
  claim every way: Face {
    if slides_toward(samples, first, last, way) {
      both_move_toward(samples, samples[first].time, until, way)
    }
  }

  (start, third) = (samples[first].time, (until - samples[first].time) / (3 * millisecond))
  prove every way: Face {
    if slides_toward(samples, first, last, way) { both_move_toward(samples, start, until, way) }
  } by {
    third_moves_on(samples, first, last, start, third, way)
    third_moves_on(samples, first, last, start + third * millisecond, third, way)
  }
}

proof fn third_moves_on(
  samples: [Sample],
  first: Int,
  last: Int,
  start: Int,
  length: Int,
  way: Face,
) {
  require is_in_order(samples) and slides_toward(samples, first, last, way) and length >= 50
  require samples[first].time <= start
    and start + 2 * length * millisecond <= samples[last + 1].time
  claim moves_toward(samples, start, length, way)

  prove every tick in 0..length {
    every i, from in samples {
      every j, to in samples {
        if are_compared(samples, i, j, start + tick * millisecond, length) {
          leads(way, to.x - from.x, to.y - from.y, to.z - from.z, length)
        }
      }
    }
  } by {
    slid_leads(from, to, length, way)
  }
}

proof fn slid_leads(from: Sample, to: Sample, length: Int, way: Face) {
  require slid(from, to, way)
    and length >= 50
    and to.time - from.time >= (length - 10) * millisecond
  claim leads(way, to.x - from.x, to.y - from.y, to.z - from.z, length)
}

proof fn small_falls_short(slide: Slide, way: Slide, length: Int, least: Int) {
  require length > 0 and way.x * way.x + way.y * way.y + way.z * way.z < length * length
  claim if is_small(slide.x, slide.y, slide.z, least) {
    slide.x * way.x + slide.y * way.y + slide.z * way.z <= least * length
  }

  if is_small(slide.x, slide.y, slide.z, least) {
    (x, y, z) = (way.x.abs(), way.y.abs(), way.z.abs())
    prove (x - y) * (x - y) + (y - z) * (y - z) + (x - z) * (x - z) >= 0
    prove x + y + z <= 2 * length
    prove 2 * slide.x * way.x <= least * x  // Each direction gives at most half of its share.
    prove 2 * slide.y * way.y <= least * y  // The three directions go alike.
    prove 2 * slide.z * way.z <= least * z  // So the sum is at most half of least * 2 * length.
  }
}

proof fn leading_goes_further(one: Slide, other: Slide, way: Slide, length: Int, least: Int) {
  require way.x == one.x + other.x and way.y == one.y + other.y and way.z == one.z + other.z
  require length > 0
    and (length - 1) * (length - 1) <= way.x * way.x + way.y * way.y + way.z * way.z
  claim every face: Face {
    if least >= 100
        and leads(face, one.x, one.y, one.z, least)
        and leads(face, other.x, other.y, other.z, least) {
      one.x * way.x + one.y * way.y + one.z * way.z > least * length
    }
  }

  lead_along(one.x, way.x, one.y, way.y, one.z, way.z, length, least)
  lead_along(-one.x, -way.x, one.y, way.y, one.z, way.z, length, least)
  lead_along(one.y, way.y, one.x, way.x, one.z, way.z, length, least)
  lead_along(-one.y, -way.y, one.x, way.x, one.z, way.z, length, least)
  lead_along(one.z, way.z, one.x, way.x, one.y, way.y, length, least)
  lead_along(-one.z, -way.z, one.x, way.x, one.y, way.y, length, least)
}

// The slide is (a, b, c) and the way is (u, v, w), with the leading direction first.
proof fn lead_along(a: Int, u: Int, b: Int, v: Int, c: Int, w: Int, length: Int, least: Int) {
  require length > 0 and (length - 1) * (length - 1) <= u * u + v * v + w * w

  spec is_leading = least >= 100
    and 5 * a >= 7 * least
    and 5 * u >= 14 * least
    and 5 * max(b.abs(), c.abs()) <= least
    and 5 * max(v.abs(), w.abs()) <= 2 * least
  claim if is_leading { a * u + b * v + c * w > least * length }

  if is_leading {
    sum = u + v.abs() + w.abs()
    prove u * u + v * v + w * w <= sum * sum
    prove length - 1 <= sum
    prove 100 * length <= 100 * u + 81 * least

    // The sideways parts can take away only a little.
    prove 25 * b * v >= -2 * least * least and 25 * c * w >= -2 * least * least
  }
}
