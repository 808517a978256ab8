// The logger's record. The rules compare whole numbers, so that they can be proved exactly.
import ./reading { Reading }
import ./vector { Vector }

// Times are microseconds from the start of the log.
pub const millisecond = 1000
pub const second = 1000 * millisecond
pub const minute = 60 * second
pub const hour = 60 * minute
pub const day = 24 * hour

// Accelerations are thousandths of a g.
pub const one_g = 1000

// A page's whole numbers have 53 bits. These limits keep every square and sum well inside that.
pub const longest_log = 1000 * day
pub const largest_reading = 10_000 * one_g

pub type Time = Int where 0 <= it <= longest_log
pub type Acceleration = Int where -largest_reading <= it <= largest_reading

// The most that the sensor can read in one direction. No sensor is made with less than 2 g.
pub type Limit = Int where 2 * one_g <= it <= largest_reading

// What the sensor felt at one moment. Standing upright it feels 1 g along z, and falling it feels
// nothing.
pub data Sample { time: Time, x: Acceleration, y: Acceleration, z: Acceleration }

// Samples needn't be evenly spaced, since loggers idle along and speed up when they're jolted.
pub type Log { pub readonly samples: List<Sample>, pub readonly limit: Limit }
  where samples.size >= 1
  claim is_in_order(@samples)

pub spec fn is_in_order(samples: [Sample]) -> Bool {
  every later in 0..samples.size {
    every earlier in 0..later { samples[earlier].time <= samples[later].time }
  }
}

pub fn Log.new(take samples: List<Sample>, limit: Limit) -> Log {
  proved require is_in_order(samples)

  Log { samples, limit }
}

pub fn Log.end(self) -> Time { @samples[@samples.size - 1].time }

pub fn Log.index_at(self, time: Int) -> Size { position_at(@samples, time) }

// The position of the latest sample that isn't after `time`, or of the first if they all are.
pub fn position_at(samples: [Sample], time: Int) -> Size {
  proved require samples.size >= 1 and is_in_order(samples)
  claim result < samples.size and (result == 0 or samples[result].time <= time)
  claim every later in result + 1..samples.size { samples[later].time > time }

  max(samples.partition_point(sample => sample.time <= time) - 1, 0)
}

// Between samples that are further apart than this, the crate could have been doing anything.
pub const widest_step = 25 * millisecond

pub fn follows_closely(samples: [Sample], index: Size) -> Bool {
  index > 0 and samples[index].time - samples[index - 1].time <= widest_step
}

// A change this large from one sample to the next is something letting go or striking, and no part
// of a smooth movement.
const least_jump = 350

pub fn is_jump(from: Sample, to: Sample) -> Bool {
  (x, y, z) = (to.x - from.x, to.y - from.y, to.z - from.z)
  x * x + y * y + z * z >= least_jump * least_jump
}

// The samples cover the 90 ms before this one, with none more than 25 ms from the next.
pub spec fn is_closely_recorded(samples: [Sample], index: Int) -> Bool {
  0 <= index < samples.size and any from in 0..index {
    samples[index].time - samples[from].time >= 90 * millisecond
      and every i in from..index { samples[i + 1].time - samples[i].time <= 25 * millisecond }
  }
}

// This is long enough to show the shortest fall, and the slowest landing after it.
pub const close_look = 90 * millisecond

pub fn shows_approach(samples: [Sample], index: Size) -> Bool {
  require index < samples.size
  proved require is_in_order(samples)
  claim result == is_closely_recorded(samples, index)

  var from = index
  while follows_closely(samples, from) {
    from -= 1
    if samples[index].time - samples[from].time >= close_look { return true }
  }

  false
}

pub fn Log.can_show_fall(self) -> Bool {
  claim result == any i in 0..@samples.size { is_closely_recorded(@samples, i) }

  var since: Size = 0
  for i in 0..@samples.size {
    // `since` starts the latest run of close samples.
    invariant since <= i and not follows_closely(@samples, since)
    invariant every j in since + 1..i { follows_closely(@samples, j) }

    if not follows_closely(@samples, i) { since = i }
    if @samples[i].time - @samples[since].time >= close_look { return true }
  }

  false
}

// Calibration leaves each direction's ceiling slightly off the stated one, so the last 2% counts.
pub fn is_at_limit(value: Acceleration, limit: Limit) -> Bool {
  claim result == (100 * value.abs() >= 98 * limit)

  50 * value.abs() >= 49 * limit
}

pub fn Sample.is_clipped(self, limit: Limit) -> Bool {
  claim result == (100 * max(@x.abs(), max(@y.abs(), @z.abs())) >= 98 * limit)

  is_at_limit(@x, limit) or is_at_limit(@y, limit) or is_at_limit(@z, limit)
}

pub fn Sample.strength_squared(self) -> Int { @x * @x + @y * @y + @z * @z }

// The three directions taken together.
pub fn Sample.strength(self, limit: Limit) -> Reading {
  claim if max(@x.abs(), max(@y.abs(), @z.abs())) >= limit { result.is_minimum }
  spec squared = @x * @x + @y * @y + @z * @z
  claim result.amount * result.amount <= squared < (result.amount + 1) * (result.amount + 1)

  Reading { amount: @strength_squared().isqrt(), is_minimum: @is_clipped(limit) }
}

// The size of one direction's value.
pub fn axis_reading(value: Acceleration, limit: Limit) -> Reading {
  claim if value.abs() >= limit { result.is_minimum }

  Reading { amount: value.abs(), is_minimum: is_at_limit(value, limit) }
}

pub fn Sample.in_g(self) -> Vector { Vector { x: F64(@x), y: F64(@y), z: F64(@z) } / F64(one_g) }

pub fn seconds(time: Int) -> F64 { F64(time) / F64(second) }

// The strongest of these samples. It's a minimum if any of them was clipped, even a weaker one.
pub fn peak_of(samples: [Sample], limit: Limit) -> Reading {
  claim result.is_minimum == samples.any(sample => sample.is_clipped(limit))
  claim every sample in samples { sample.strength(limit).amount <= result.amount }
  claim samples.is_empty() or samples.any(sample => sample.strength(limit).amount == result.amount)

  Reading {
    amount: samples.map(sample => sample.strength(limit).amount).max() else 0,
    is_minimum: samples.any(sample => sample.is_clipped(limit)),
  }
}
