// What a file can't be relied on to say: how the logger was bolted in, and where it clips.
import ../rules/log { Limit, Log, Sample }
import ../rules/sides { first_side }
import ./log_file { LogFile }
import ./ranges { cautious_limit, largest_part }

pub table Axis | label: Str | x: Int | y: Int | z: Int {
  plus_x       | "+X"       | 1      | 0      | 0
  minus_x      | "−X"       | -1     | 0      | 0
  plus_y       | "+Y"       | 0      | 1      | 0
  minus_y      | "−Y"       | 0      | -1     | 0
  plus_z       | "+Z"       | 0      | 0      | 1
  minus_z      | "−Z"       | 0      | 0      | -1
}

pub fn Axis.is_square_to(self, other: Axis) -> Bool {
  @x * other.x + @y * other.y + @z * other.z == 0
}

fn Axis.part_of(self, sample: Sample) -> Int { @x * sample.x + @y * sample.y + @z * sample.z }

// The logger's axes that point at the crate's top and front. `limit` is none if nobody has said.
pub data Setup { top: Axis, front: Axis, limit: Limit? } where top.is_square_to(front)

// A shipment starts out upright.
pub fn likely_setup(file: LogFile) -> Setup {
  up = first_side(file.samples)
  top = axis_at(up.x, up.y, up.z)
  Setup { top, front: usual_front(top), limit: file.limit }
}

pub fn usual_front(top: Axis) -> Axis {
  claim top.is_square_to(result)

  if top.is_square_to(:minus_y) { :minus_y } else { :plus_z }
}

fn axis_at(x: Int, y: Int, z: Int) -> Axis {
  Axis.all.first_where(axis => (axis.x, axis.y, axis.z) == (x, y, z)) else panic("that's an axis")
}

// Turns the file's samples into the crate's frame.
pub fn Setup.apply(self, file: LogFile) -> Log {
  // However the logger was mounted, no sample moves in time, or gets weaker, or leaves the limit.
  claim result.samples.size == file.samples.size and every i, sample in file.samples {
    result.samples[i].time == sample.time
      and result.samples[i].strength_squared() == sample.strength_squared()
      and largest_part(result.samples[i]) == largest_part(sample)
  }

  claim result.limit == (@limit else cautious_limit(file.samples))

  (top, front) = (@top, @front)
  right = axis_at(
    top.y * front.z - top.z * front.y,
    top.z * front.x - top.x * front.z,
    top.x * front.y - top.y * front.x,
  )
  samples = file.samples.map(sample => {
    Sample {
      time: sample.time,
      x: right.part_of(sample),
      y: -front.part_of(sample),
      z: top.part_of(sample),
    }
  })

  Log(samples, @limit else cautious_limit(file.samples))
}
