// Logs that no crate would make, but that a file could hold: samples that share a time, long
// silences, and the largest readings in any direction.
import ./chart/focus { scene_of }
import ./chart/notes { flights, peaks, pins }
import ./crate/pose { pose_at }
import ./rules/log { Log, Sample, day, millisecond, second }
import ./rules/study { Study }
import ./words/account { evidence, headline }
import ./words/calendar { Calendar }
import ./words/report { lines_of, report_csv }

const steps = [0, 1, millisecond, 25 * millisecond, 25 * millisecond + 1, second, day]

const feelings = [
  (0, 0, 0),
  (0, 399, 0),
  (-300, 0, 200),
  (400, 0, 500),
  (0, 0, 1000),
  (-1000, 0, 0),
  (0, 0, -1000),
  (0, 2500, 0),
  (0, 0, -15_680),
  (10_000_000, -10_000_000, 10_000_000),
]

// Each picks a step and a reading, and how many more times to repeat them.
type Repeats = Int where 0 <= it <= 8
type Picks = List<(u8, u8, Repeats)> where it.size <= 16

fn log_of(picks: Picks) -> Log {
  var samples: List<Sample> = [Sample { time: 0, x: 0, y: 0, z: 1000 }], time = 0
  for (step, feeling, repeats) in picks {
    (x, y, z) = feelings[feeling % feelings.size]
    for _ in 0..=repeats {
      time += steps[step % steps.size]
      samples.push(Sample { time, x, y, z })
    }
  }

  Log(samples, 16_000)
}

test "any log can be reported and drawn, and leads with a minimum just if it was clipped" (
  picks: Picks,
) {
  study = Study(log_of(picks))
  is_clipped = study.log.samples.any(sample => sample.z.abs() >= 15_680)
  expect (lines_of(study).first()?.peak_text.starts_with("at least") else false) == is_clipped
  expect report_csv(study, Calendar {}).lines().size == study.events.size + 1
  for event in study.events {
    words = "{headline(event)} {evidence(event).join(" ")}"
    expect words.contains(" cm") == (event.kind == :drop)
    scene = scene_of(event, study.log.end())
    _ = (pins(study, scene), flights(study, scene), peaks(study, scene))
    for time in [event.start(), event.time, event.end()] {
      pose = pose_at(study, time)
      expect pose.up.length().is_finite() and pose.lift.is_finite()
    }
  }
}
