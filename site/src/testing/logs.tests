// Writing a log by hand, as a list of stretches. `log_of` gives it as samples for the rules, and
// `file_of` as a file for the page.
import ../files/log_file { read_log }
import ../files/setup { likely_setup }
import ../rules/log { Log, Sample, millisecond }
import ../rules/study { Study }
import ../rules/vector { Vector }

// Lengths are in milliseconds, and readings are in g. There's a sample every millisecond, unless
// `every` says otherwise.
pub type Stretch =
  | steady(length: Int, felt: Vector, step: Int)
  | ramp(length: Int, to: Vector)
  | silence(length: Int)
  | note(Text)

pub fn feeling(ms: Int, x: F64 = 0.0, y: F64 = 0.0, z: F64 = 0.0) -> Stretch {
  :steady(ms, Vector { x, y, z }, 1)
}

pub fn standing(ms: Int) -> Stretch { feeling(ms, z: 1.0) }
pub fn air(ms: Int) -> Stretch { feeling(ms) }
pub fn no_samples(ms: Int) -> Stretch { :silence(ms) }

// A line that a file has among its samples.
pub fn noting(line: Str) -> Stretch { :note(line) }

// The reading goes in a straight line from the last stretch's to this one.
pub fn ramp(ms: Int, x: F64 = 0.0, y: F64 = 0.0, z: F64 = 0.0) -> Stretch {
  :ramp(ms, Vector { x, y, z })
}

// The same stretch, with this many milliseconds from one sample to the next.
pub fn Stretch.every(self, ms: Int) -> Stretch {
  :steady(length, felt, _) = self else panic("only a steady stretch can be sampled slowly")
  :steady(length, felt, ms)
}

// The sensor clips at its range, which is in g.
pub fn log_of(stretches: [Stretch], range: Int = 50) -> Log {
  limit = 1000 * range
  samples = rows_of(stretches).filter_map(row => {
    :sample(sample) = row else return none
    Sample {
      time: sample.time,
      x: Int(sample.x).clamp(-limit, limit),
      y: Int(sample.y).clamp(-limit, limit),
      z: Int(sample.z).clamp(-limit, limit),
    }
  })

  Log(samples, limit)
}

// This is 10:00 UTC on 3 December 2026, as a Unix time in milliseconds.
const usual_start = 1_796_292_000_000
const usual_notes = "# Range: 50 g"

// With no start, the times are counted from 0, and the log has no dates.
pub fn file_of(stretches: [Stretch], notes: Str = usual_notes, start: Int? = usual_start) -> Text {
  var text: Text = if notes.is_empty() { "" } else { "{notes}\n" }
  text.add(if start is none { "time (ms),x,y,z\n" } else { "time,x,y,z\n" })
  for row in rows_of(stretches) {
    match row {
      :sample(sample) => {
        (time, felt) = ((start else 0) + sample.time / millisecond, sample.in_g())
        text.add("{time},{felt.x},{felt.y},{felt.z}\n")
      }
      :note(line) => text.add("{line}\n")
    }
  }

  text
}

// What the page works out when it opens this file.
pub fn study_of(text: Str) -> Study {
  file = read_log(text)
  Study(likely_setup(file).apply(file))
}

// Most logs start and end with 2 s of standing.
pub fn usual_log(stretches: [Stretch]) -> Log { log_of(between_stands(stretches)) }

pub fn usual_file(stretches: [Stretch], notes: Str = usual_notes) -> Text {
  file_of(between_stands(stretches), notes: notes)
}

// The crate stands from 10:00 to 14:00, but for these happenings, which each start so many
// milliseconds into that. There's a sample a second, and 1,000 a second from 2 s before each to 2 s
// after.
pub fn four_hours_with(happenings: [(Int, List<Stretch>)], range: Int = 50) -> Text {
  var stretches = List<Stretch>()
  for (start, happening) in happenings {
    stand_until(edit stretches, start - 2000)
    stretches.extend(between_stands(happening))
  }

  stand_until(edit stretches, 14_400_001)
  file_of(stretches, notes: "# Range: {range} g")
}

// These samples come on the whole seconds.
fn stand_until(edit stretches: List<Stretch>, end: Int) {
  now = stretches.sum(length_of)
  resumes = now.ceil_div(1000) * 1000
  stretches.extend([no_samples(resumes - now), standing(end - resumes).every(1000)])
}

fn length_of(stretch: Stretch) -> Int {
  match stretch {
    :steady(length, _, _) | :ramp(length, _) | :silence(length) => length
    :note(_) => 0
  }
}

fn between_stands(stretches: [Stretch]) -> List<Stretch> {
  [standing(2000)] + stretches + [standing(2000)]
}

// The log without its samples from one millisecond until another.
pub fn asleep(log: Log, from: Int, until: Int) -> Log {
  Log(log.samples.filter(sample => not (from <= sample.time / millisecond < until)), log.limit)
}

type Row = sample(Sample) | note(Text)

fn rows_of(stretches: [Stretch]) -> List<Row> {
  var rows = List<Row>(), now = 0, latest = Vector {}
  for stretch in stretches {
    (length, from, to, step) = match stretch {
      :steady(length, felt, step) => (length, felt, felt, step)
      :ramp(length, to) => (length, latest, to, 1)
      :silence(length) => {
        now += length
        continue
      }
      :note(line) => {
        rows.push(:note(line))
        continue
      }
    }

    for ms in 0..length by step {
      felt = from + (to - from) * (F64(ms) / F64(length))
      (x, y, z) = (milli_g(felt.x), milli_g(felt.y), milli_g(felt.z))
      rows.push(:sample(Sample { time: (now + ms) * millisecond, x, y, z }))
    }

    (now, latest) = (now + length, to)
  }

  rows
}

fn milli_g(g: F64) -> Int { (g * 1000.0).round().to_int_clamped() }
