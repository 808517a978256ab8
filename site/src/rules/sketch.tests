// Small logs for tests, drawn by hand as stretches of steady upward acceleration.
import ./log { Log, Sample, millisecond }

// Each holds a number of milliseconds, and the log has one sample for each.
pub type Stretch = held(Int) | falling(Int) | hit(Int, milli_g: Int) | unrecorded(Int)

pub fn sketch(stretches: [Stretch], limit: Int = 50_000) -> Log {
  var samples = List<Sample>(), now = 0
  for stretch in stretches {
    (length, z) = match stretch {
      :held(ms) => (ms, 1000)
      :falling(ms) => (ms, 0)
      :hit(ms, milli_g) => (ms, min(milli_g, limit))
      :unrecorded(ms) => {
        now += ms
        continue
      }
    }

    for ms in now..now + length {
      samples.push(Sample { time: ms * millisecond, x: 0, y: 0, z })
    }

    now += length
  }

  Log { samples, limit }
}
