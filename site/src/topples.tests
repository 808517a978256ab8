// What the page says of a crate that ends up on its side, whether it toppled or fell.
import ./chart/notes { flights }
import ./chart/span { fitted }
import ./crate/pose { pose_at }
import ./rules/log { Log, millisecond }
import ./rules/sketch { Leg, going_over, leaned_too_far, toppled }
import ./rules/study { Study }
import ./words/account { evidence, headline }
import ./words/report { lines_of }

fn rows(log: Log) -> List<Text> {
  lines_of(Study(log))
    .map(line => "{line.kind}, {line.height_text}, {line.peak_text}, {line.ended}")
}

fn headlines(log: Log) -> List<Text> { Study(log).events.map(headline) }

// A narrower cabinet, with the logger near its left wall.
const narrow: List<Leg> = [
  :ramp(3000, -0.36, 0.93),
  :ramp(1100, -0.37, 0.88),
  :ramp(200, -0.33, 0.75),
  :ramp(200, -0.19, 0.39),
  :ramp(100, -0.02, 0.05),
  :ramp(100, 0.24, -0.47),
  :stay(20, -19.0, -12.0),
]

test "a cabinet that goes over on its edge is one tip, with no height" {
  expect rows(going_over(toppled)) == ["Tip, no free fall, 18.8 g, on its right side"]
  expect rows(going_over(narrow)) == ["Tip, no free fall, 22.5 g, on its right side"]
}

test "the chart, the crate and the account don't call a swing free fall" {
  study = Study(going_over(each(toppled, narrow)))
  expect flights(study, fitted(6000 * millisecond, 1000 * millisecond, study.log.end())).is_empty()
  pose = pose_at(study, 6600 * millisecond)
  expect pose.stage == :toppling and pose.lift == 0.0
  expect evidence(study.events[0])[0]
    == "The log shows no free fall before it, so there's no drop height."
}

test "a crate that falls onto its side keeps its height, even if it spins" {
  (x, z) = each((0.0, 0.0), (0.25, 0.1))
  log = going_over([:stay(400, x, z), :stay(20, -20.0, 0.0)])
  expect headlines(log) == ["Dropped 78 cm onto its right face"]
  expect rows(log) == ["Drop, 78 cm, 20.0 g, on its right side"]
}

// It's under 0.4 g for the last 81 ms on the dock, and 581 ms is a fall of 166 cm.
test "a crate that topples off a dock keeps its height" {
  log = going_over(leaned_too_far + [:stay(500, 0.0, 0.0), :stay(20, -20.0, 0.0)])
  expect headlines(log) == ["Dropped 166 cm onto its right face"]
  expect rows(log) == ["Drop, 166 cm, 20.0 g, on its right side"]
}
