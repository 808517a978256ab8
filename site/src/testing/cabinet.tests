// A cabinet that goes over onto its right side, for the tests to share.
import ../rules/log { Log }
import ./logs { Stretch, feeling, log_of, ramp, standing }

// A cabinet that's 2.1 m tall and 1.0 m wide, with the logger at its middle, is leaned too far.
// This ends at 6.6 s, a tenth of a second before it would land.
pub const leaned_too_far: List<Stretch> = [
  ramp(3000, x: -0.44, z: 0.9),
  ramp(1100, x: -0.45, z: 0.8),
  ramp(200, x: -0.43, z: 0.66),
  ramp(200, x: -0.33, z: 0.31),
  ramp(100, x: -0.21),
]

pub const toppled: List<Stretch> =
  leaned_too_far + [ramp(100, x: -0.02, z: -0.48), feeling(20, x: -17, z: -8)]

// The crate stands upright for two seconds first, and lies on its right side for three afterward.
pub fn going_over(stretches: [Stretch]) -> Log {
  log_of([standing(2000)] + stretches + [feeling(3000, x: -1)])
}

// What's left of two seconds of standing and the topple, from this many milliseconds on. It lands
// at 6,700, for 20 ms.
pub fn topple_from(ms: Int) -> List<Stretch> {
  samples = log_of([standing(2000)] + toppled).samples[ms..]
  samples.map(sample => feeling(1, x: sample.in_g().x, z: sample.in_g().z))
}
