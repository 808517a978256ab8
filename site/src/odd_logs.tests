// Logs that no crate would make, but that a file could hold: samples that share a time, long
// silences, and the largest readings in any direction.
import ./chart/focus { scene_of }
import ./chart/notes { flights, peaks, pins }
import ./crate/pose { pose_at }
import ./rules/face { Face }
import ./rules/log { Log, Sample, day, millisecond, minute, second }
import ./rules/study { Study }
import ./words/account { evidence, headline }
import ./words/calendar { Calendar }
import ./words/report { lines_of, report_csv }

const steps = [0, 1, millisecond, 25 * millisecond, 25 * millisecond + 1, second, day]

const feelings = [
  (0, 0, 0),
  (0, 399, 0),
  (-300, 0, 200),
  (400, 0, 500),
  (0, 0, 1000),
  (-1000, 0, 0),
  (0, 0, -1000),
  (0, 2500, 0),
  (0, 0, -15_680),
  (10_000_000, -10_000_000, 10_000_000),
]

// Each picks a step and a reading, and how many more times to repeat them.
type Repeats = Int where 0 <= it <= 8
type Picks = List<(u8, u8, Repeats)> where it.size <= 16

fn odd_log(picks: Picks) -> Log {
  var samples: List<Sample> = [Sample { time: 0, x: 0, y: 0, z: 1000 }], time = 0
  for (step, feeling, repeats) in picks {
    (x, y, z) = feelings[feeling % feelings.size]
    for _ in 0..=repeats {
      time += steps[step % steps.size]
      samples.push(Sample { time, x, y, z })
    }
  }

  Log(samples, 16_000)
}

test "any log can be reported and drawn, and leads with a minimum just if it was clipped" (
  picks: Picks,
) {
  study = Study(odd_log(picks))
  is_clipped = study.log.samples.any(sample => sample.z.abs() >= 15_680)
  expect (lines_of(study).first()?.peak_text.starts_with("at least") else false) == is_clipped
  expect report_csv(study, Calendar {}).lines().size == study.events.size + 1
  for event in study.events {
    words = "{headline(event)} {evidence(event).join(" ")}"
    expect words.contains(" cm") == (event.kind == :drop)
    scene = scene_of(event, study.log.end())
    _ = (pins(study, scene), flights(study, scene), peaks(study, scene))
    for time in [event.start(), event.time, event.end()] {
      pose = pose_at(study, time)
      expect pose.up.length().is_finite() and pose.lift.is_finite()
    }
  }
}

// For this many minutes the crate lies still, or the logger is off, or its sensor reads nothing.
type Minutes = Int where 31 <= it <= 90
type Spell = lying(Face, Minutes) | off(Minutes) | dead(Minutes)
type Spells = List<Spell> where it.size <= 6

test "all the time that wasn't seen is owned up to, and no turn in it is called gentle" (
  spells: Spells,
) {
  var samples = List<Sample>(), now = 0, unseen = 0, up = Face.top, is_watched = true
  var gentle = 0, missed = 0
  upright = Spell.lying(:top, 31)
  for spell in [upright] + spells + [upright] {
    (face, minutes): (Face?, Int) = match spell {
      :lying(face, minutes) => (some(face), minutes)
      :off(minutes) | :dead(minutes) => (none, minutes)
    }

    for at in now..now + minutes {
      if spell is :off(_) { break }
      (x, y, z) = (face?.x else 0, face?.y else 0, face?.z else 0)
      samples.push(Sample { time: at * minute, x: 1000 * x, y: 1000 * y, z: 1000 * z })
    }

    if face is none { unseen += minutes }
    if face is some(next) and next != up {
      if is_watched { gentle += 1 } else { missed += 1 }
    }

    (now, up, is_watched) = (now + minutes, face else up, face is not none)
  }

  // A gap starts at the last sample before it.
  study = Study(Log(samples, 16_000))
  expect unseen <= study.timeline.total(:gap) / minute <= unseen + spells.size
  expect study.events.size == gentle + missed
  expect study.events.count(event => headline(event).contains("gently")) == gentle
}
