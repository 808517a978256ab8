// What a file can't be relied on to say: how the logger was bolted in, and where it clips.
import ../rules/log { Limit, Log, Sample, one_g }
import ../rules/sides { first_side }
import ./log_file { LogFile }

pub table Axis | label: Str | x: Int | y: Int | z: Int {
  plus_x       | "+X"       | 1      | 0      | 0
  minus_x      | "−X"       | -1     | 0      | 0
  plus_y       | "+Y"       | 0      | 1      | 0
  minus_y      | "−Y"       | 0      | -1     | 0
  plus_z       | "+Z"       | 0      | 0      | 1
  minus_z      | "−Z"       | 0      | 0      | -1
}

pub fn Axis.is_square_to(self, other: Axis) -> Bool {
  @x * other.x + @y * other.y + @z * other.z == 0
}

fn Axis.part_of(self, sample: Sample) -> Int { @x * sample.x + @y * sample.y + @z * sample.z }

// The logger's axes that point at the crate's top and front. `limit` is none if nobody has said.
pub data Setup { top: Axis, front: Axis, limit: Limit? } where top.is_square_to(front)

// A shipment starts out upright.
pub fn likely_setup(file: LogFile) -> Setup {
  up = first_side(file.samples)
  top = axis_at(up.x, up.y, up.z)
  Setup { top, front: usual_front(top), limit: file.limit }
}

pub fn usual_front(top: Axis) -> Axis {
  claim top.is_square_to(result)

  if top.is_square_to(:minus_y) { :minus_y } else { :plus_z }
}

fn axis_at(x: Int, y: Int, z: Int) -> Axis {
  Axis.all.first_where(axis => (axis.x, axis.y, axis.z) == (x, y, z)) else panic("that's an axis")
}

// If the sensor clipped at all, it did so at the largest value in the file. So taking that for the
// limit can call an exact reading a minimum, which is still true, but never the other way round.
pub fn cautious_limit(samples: [Sample]) -> Limit {
  claim every sample in samples { largest_part(sample) <= result }
  claim result == 2 * one_g or samples.any(sample => largest_part(sample) == result)

  max(2 * one_g, samples.map(largest_part).max() else 0)
}

fn largest_part(sample: Sample) -> Int {
  claim every limit: Limit { sample.is_clipped(limit) == (100 * result >= 98 * limit) }

  max(sample.x.abs(), max(sample.y.abs(), sample.z.abs()))
}

// Turns the file's samples into the crate's frame.
pub fn Setup.apply(self, file: LogFile) -> Log {
  // However the logger was mounted, no sample moves in time, or gets weaker, or leaves the limit.
  claim result.samples.size == file.samples.size and every i, sample in file.samples {
    result.samples[i].time == sample.time
      and result.samples[i].strength_squared() == sample.strength_squared()
      and largest_part(result.samples[i]) == largest_part(sample)
  }

  claim result.limit == (@limit else cautious_limit(file.samples))

  (top, front) = (@top, @front)
  right = axis_at(
    top.y * front.z - top.z * front.y,
    top.z * front.x - top.x * front.z,
    top.x * front.y - top.y * front.x,
  )
  samples = file.samples.map(sample => {
    Sample {
      time: sample.time,
      x: right.part_of(sample),
      y: -front.part_of(sample),
      z: top.part_of(sample),
    }
  })

  Log(samples, @limit else cautious_limit(file.samples))
}
