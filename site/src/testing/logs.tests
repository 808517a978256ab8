// Writing a log by hand, as a list of stretches. `log_of` turns them into samples for the rules.
import ../rules/log { Log, Sample, millisecond }
import ../rules/vector { Vector }

// Lengths are in milliseconds, and readings are in g. There's a sample every millisecond, unless
// `every` says otherwise.
pub type Stretch =
  | steady(length: Int, felt: Vector, step: Int)
  | ramp(length: Int, to: Vector)
  | silence(length: Int)

pub fn feeling(ms: Int, x: F64 = 0.0, y: F64 = 0.0, z: F64 = 0.0) -> Stretch {
  :steady(ms, Vector { x, y, z }, 1)
}

pub fn standing(ms: Int) -> Stretch { feeling(ms, z: 1.0) }
pub fn air(ms: Int) -> Stretch { feeling(ms) }
pub fn no_samples(ms: Int) -> Stretch { :silence(ms) }

// The reading goes in a straight line from the last stretch's to this one.
pub fn ramp(ms: Int, x: F64 = 0.0, y: F64 = 0.0, z: F64 = 0.0) -> Stretch {
  :ramp(ms, Vector { x, y, z })
}

// The same stretch, with this many milliseconds from one sample to the next.
pub fn Stretch.every(self, ms: Int) -> Stretch {
  :steady(length, felt, _) = self else panic("only a steady stretch can be sampled slowly")
  :steady(length, felt, ms)
}

// The sensor clips at its range, which is in g.
pub fn log_of(stretches: [Stretch], range: Int = 50) -> Log {
  limit = 1000 * range
  samples = samples_of(stretches).map(sample => {
    Sample {
      time: sample.time,
      x: Int(sample.x).clamp(-limit, limit),
      y: Int(sample.y).clamp(-limit, limit),
      z: Int(sample.z).clamp(-limit, limit),
    }
  })

  Log(samples, limit)
}

// Most logs start and end with 2 s of standing.
pub fn usual_log(stretches: [Stretch]) -> Log { log_of(between_stands(stretches)) }

fn between_stands(stretches: [Stretch]) -> List<Stretch> {
  [standing(2000)] + stretches + [standing(2000)]
}

// The log without its samples from one millisecond until another.
pub fn asleep(log: Log, from: Int, until: Int) -> Log {
  Log(log.samples.filter(sample => not (from <= sample.time / millisecond < until)), log.limit)
}

fn samples_of(stretches: [Stretch]) -> List<Sample> {
  var samples = List<Sample>(), now = 0, latest = Vector {}
  for stretch in stretches {
    (length, from, to, step) = match stretch {
      :steady(length, felt, step) => (length, felt, felt, step)
      :ramp(length, to) => (length, latest, to, 1)
      :silence(length) => {
        now += length
        continue
      }
    }

    for ms in 0..length by step {
      felt = from + (to - from) * (F64(ms) / F64(length))
      (x, y, z) = (milli_g(felt.x), milli_g(felt.y), milli_g(felt.z))
      samples.push(Sample { time: (now + ms) * millisecond, x, y, z })
    }

    (now, latest) = (now + length, to)
  }

  samples
}

fn milli_g(g: F64) -> Int { (g * 1000.0).round().to_int_clamped() }
