// Small logs for tests, drawn by hand.
import ./log { Log, Sample, millisecond }
import ./vector { Vector }

// For a number of milliseconds, the x and z readings stay at these values in g, or go to them in a
// straight line.
pub type Leg = stay(Int, x: F64, z: F64) | ramp(Int, x: F64, z: F64)

// The crate stands upright for two seconds first, and lies on its right side for three afterward.
pub fn going_over(legs: List<Leg>) -> Log {
  (before, after): (List<Leg>, List<Leg>) = ([:stay(2000, 0.0, 1.0)], [:stay(3000, -1.0, 0.0)])
  plot(before + legs + after)
}

pub fn plot(legs: [Leg]) -> Log {
  var samples = List<Sample>(), latest = Vector {}
  for leg in legs {
    (length, from, to) = match leg {
      :stay(ms, x, z) => (ms, Vector { x, z }, Vector { x, z })
      :ramp(ms, x, z) => (ms, latest, Vector { x, z })
    }

    for ms in 0..length {
      felt = (from + (to - from) * (F64(ms) / F64(length))) * 1000.0
      (x, z) = (felt.x.round().to_int_clamped(), felt.z.round().to_int_clamped())
      samples.push(Sample { time: samples.size * millisecond, x, y: 0, z })
    }

    latest = to
  }

  Log(samples, 50_000)
}

// The log without its samples from one millisecond until another.
pub fn asleep(log: Log, from: Int, until: Int) -> Log {
  Log(log.samples.filter(sample => not (from <= sample.time / millisecond < until)), log.limit)
}

// A cabinet that's 2.1 m tall and 1.0 m wide, with the logger at its middle, is leaned too far.
// This ends at 6.6 s, a tenth of a second before it would land.
pub const leaned_too_far: List<Leg> = [
  :ramp(3000, -0.44, 0.9),
  :ramp(1100, -0.45, 0.8),
  :ramp(200, -0.43, 0.66),
  :ramp(200, -0.33, 0.31),
  :ramp(100, -0.21, 0.0),
]

pub const toppled: List<Leg> = leaned_too_far + [:ramp(100, -0.02, -0.48), :stay(20, -17.0, -8.0)]
