// What the page says of a crate that ends up on its side, whether it toppled or fell.
import ./chart/notes { flights }
import ./chart/span { fitted }
import ./crate/pose { Stage, pose_at }
import ./rules/face { Face }
import ./rules/log { Log, millisecond }
import ./rules/study { Study }
import ./testing/cabinet { going_over, leaned_too_far, toppled }
import ./testing/logs { Stretch, air, asleep, feeling, log_of, ramp, standing, usual_log }
import ./words/account { evidence, headline }
import ./words/report { lines_of }

fn rows(log: Log) -> List<Text> {
  lines_of(Study(log))
    .map(line => "{line.kind}, {line.height_text}, {line.peak_text}, {line.ended}")
}

fn headlines(log: Log) -> List<Text> { Study(log).events.map(headline) }

// A narrower cabinet, with the logger near its left wall.
const narrow: List<Stretch> = [
  ramp(3000, x: -0.36, z: 0.93),
  ramp(1100, x: -0.37, z: 0.88),
  ramp(200, x: -0.33, z: 0.75),
  ramp(200, x: -0.19, z: 0.39),
  ramp(100, x: -0.02, z: 0.05),
  ramp(100, x: 0.24, z: -0.47),
  feeling(20, x: -19, z: -12),
]

test "a cabinet that goes over on its edge is one tip, with no height" {
  expect rows(going_over(toppled)) == ["Tip, no free fall, 18.8 g, on its right side"]
  expect rows(going_over(narrow)) == ["Tip, no free fall, 22.5 g, on its right side"]
}

test "the chart, the crate and the account don't call a swing free fall" {
  study = Study(going_over(each(toppled, narrow)))
  expect flights(study, fitted(6000 * millisecond, 1000 * millisecond, study.log.end())).is_empty()
  pose = pose_at(study, 6600 * millisecond)
  expect pose.stage == :toppling and pose.lift == 0.0
  expect evidence(study.events[0])[0]
    == "The log shows no free fall before it, so there's no drop height."
}

test "a swing leaves no doubt however slowly it lands, but a fall just before one does" {
  padding = feeling(100, x: -2)
  swing = leaned_too_far + [ramp(100, x: -0.02, z: -0.48)]
  expect rows(going_over(swing + [padding, feeling(20, x: -17, z: -8)]))
    == ["Tip, no free fall, 18.8 g, on its right side"]
  caught: List<Stretch> = [air(300), feeling(60, x: -0.5, z: 0.5), ramp(160, z: -0.3)]
  expect rows(going_over(caught + [feeling(20, x: -17, z: -8)]))
    == ["Tip, can't tell, 18.8 g, on its right side"]
}

test "a crate that falls onto its side keeps its height, even if it spins" {
  (x, z) = each((0.0, 0.0), (0.25, 0.1))
  log = going_over([feeling(400, x: x, z: z), feeling(20, x: -20)])
  expect headlines(log) == ["Dropped 78 cm onto its right face"]
  expect rows(log) == ["Drop, 78 cm, 20.0 g, on its right side"]
}

// It's under 0.4 g for the last 81 ms on the dock, and 581 ms is a fall of 166 cm.
test "a crate that topples off a dock keeps its height" {
  log = going_over(leaned_too_far + [air(500), feeling(20, x: -20)])
  expect headlines(log) == ["Dropped 166 cm onto its right face"]
  expect rows(log) == ["Drop, 166 cm, 20.0 g, on its right side"]
}

test "a crate that topples off a low step keeps its height" {
  log = going_over(leaned_too_far + [air(150), feeling(20, x: -20)])
  expect rows(log) == ["Drop, 26 cm, 20.0 g, on its right side"]
}

test "a crate that's let go from flat keeps its height, however the reading wanders" {
  log = going_over([feeling(1, z: 0.3), ramp(399, z: -0.3), feeling(20, x: -20)])
  expect rows(log) == ["Drop, 78 cm, 20.0 g, on its right side"]
}

// The last 120 ms of the slip are under 0.4 g.
test "a crate that slips slowly out of a sling keeps its height" {
  log = going_over([ramp(300), air(281), feeling(20, x: -20)])
  expect rows(log) == ["Drop, 78 cm, 20.0 g, on its right side"]
}

// The padding takes 20 ms to reach 0.4 g.
test "a crate that's dropped while it leans keeps its height, however softly it lands" {
  leaning: List<Stretch> = [ramp(2000, x: -0.5, z: 0.87), air(380), ramp(20, x: -0.4)]
  expect rows(going_over(leaning + [feeling(20, x: -20)]))
    == ["Drop, 78 cm, 20.0 g, on its right side"]
}

// The logger takes a sample every 20 ms, but has one for each millisecond from `wakes_ms` on.
fn idling(log: Log, wakes_ms: Int) -> Log {
  Log(
    log.samples.filter(
      sample => sample.time % (20 * millisecond) == 0 or sample.time >= wakes_ms * millisecond
    ),
    log.limit,
  )
}

// The padding takes 40 ms to reach 0.4 g, and that's three quarters of the idling logger's samples.
test "a logger that speeds up for a soft landing doesn't make the fall a swing" {
  leaning: List<Stretch> = [ramp(2000, x: -0.5, z: 0.87), air(260), ramp(40, x: -0.4)]
  log = going_over(leaning + [feeling(20, x: -20)])
  expect rows(log) == ["Drop, 44 cm, 20.0 g, on its right side"]
  expect rows(idling(log, 4260)) == ["Drop, 46 cm, 20.0 g, on its right side"]
}

test "a logger that speeds up partway through a swing doesn't make it a fall" {
  log = idling(going_over(each(toppled, narrow)), 6400 + 20 * each(0..15))
  expect lines_of(Study(log)).map(line => line.kind) == ["Tip"]
}

test "a crate that's rammed into a swing is never said to be in the air" {
  ram: List<Stretch> = [feeling(20, x: 20, z: 1), feeling(1, x: -0.1, z: each(0.3, 0.7))]
  log = going_over(ram + [ramp(500, x: -0.2, z: -0.3), feeling(20, x: -30)])
  expect rows(log) == ["Tip, no free fall, 30.0 g, on its right side"]
  expect flights(Study(log), fitted(2000 * millisecond, 1000 * millisecond, log.end())).is_empty()
}

// It leans by 60 degrees, so its new side shows while it's still on its edge.
fn kinds_after_teetering(ms: Int) -> List<Text> {
  lean: List<Stretch> = [ramp(3000, x: -0.87, z: 0.5), feeling(ms, x: -0.87, z: 0.5)]
  log = going_over(lean + [ramp(400, x: -0.6, z: 0.1), feeling(20, x: -6, z: -8)])
  lines_of(Study(log)).map(line => line.kind)
}

test "a squat crate that teeters is one tip, unless it was left leaning" {
  expect kinds_after_teetering(5000) == ["Tip"]
  expect kinds_after_teetering(70_000) == ["Knock", "Gentle turn"]
}

// The headline, and what the report says was hit first.
fn parts_named(log: Log) -> List<Text> {
  headlines(log) + lines_of(Study(log)).map(line => line.struck)
}

// The part that the diagram marks at this time, and the side that it draws on top.
fn diagram_at(study: Study, ms: Int) -> Text {
  pose = pose_at(study, ms * millisecond)
  :striking(_, on) = pose.stage else return "nothing"
  up = Face.all.first_where(face => pose.up.degrees_from(face.outward()) < 2.0)
  "{on.text()}, {up?.when_up else "leaning"}"
}

test "a cabinet that topples lands on the face that it's left lying on" {
  log = going_over(each(toppled, narrow))
  expect parts_named(log) == ["Tipped over onto its right face", "right face"]
  expect diagram_at(Study(log), 6710) == "right face, on its right side"
}

const rammed: List<Stretch> = [
  feeling(20, x: 20, z: 1),
  feeling(1, x: -0.1, z: 0.7),
  ramp(799, x: -0.2, z: -1),
  feeling(20, x: -30),
]

test "a crate that's rammed over was hit first on one side, and landed on the other" {
  log = going_over(rammed)
  expect parts_named(log) == ["Tipped over onto its right face", "left face"]
  expect rows(log) == ["Tip, no free fall, 30.0 g, on its right side"]
  study = Study(log)
  expect diagram_at(study, 2010) == "left face, upright"
  expect diagram_at(study, 2830) == "right face, on its right side"
  expect [1500, 2400, 2900].map(ms => pose_at(study, ms * millisecond).stage)
    == [Stage.steady, :toppling, :steady]
}

test "a crate that's tripped by a curb is drawn standing as it hits, and lying as it lands" {
  tripped: List<Stretch> = [feeling(20, x: -20, z: 1)]
  study = Study(going_over(tripped + rammed[1..]))
  expect [2010, 2830].map(ms => diagram_at(study, ms))
    == ["right face, upright", "right face, on its right side"]
}

test "a ram is what hit first even if the landing was too soft for a blow" {
  expect parts_named(going_over(rammed[..3].list()))
    == ["Tipped over onto its right face", "left face"]
}

test "a crate that rolls on until it's upside down has tipped onto its top" {
  log = log_of([standing(2000)] + toppled + [ramp(400, z: -1), feeling(3000, z: -1)])
  expect headlines(log) == ["Tipped over onto its top face"]
  expect rows(log) == ["Tip, no free fall, 18.8 g, upside down"]
}

test "standing a crate up again with a blow is a tip onto its bottom" {
  log = usual_log([feeling(2000, x: -1), feeling(2000, x: -0.7, z: 0.7), feeling(20, z: 3)])
  expect Study(log).worst().map(headline) == "Tipped over onto its bottom face"
  expect rows(log)
    == ["Tip, no free fall, 3.0 g, upright", "Gentle turn, no free fall, , on its right side"]
}

// It's on a hand truck at 45 degrees, which shows neither side.
test "a knock isn't a tip if the crate was laid down long after it" {
  leaning: List<Stretch> = [
    ramp(2000, x: -0.7, z: 0.7),
    feeling(10, x: -5, z: 5),
    feeling(30_000, x: -0.7, z: 0.7),
  ]
  expect headlines(going_over(leaning + [ramp(4000, x: -1)]))
    == ["Struck on its bottom right edge", "Turned gently, and left on its right side"]
}

// The logger sleeps until just before the knock.
test "a knock isn't a tip if the crate was already lying there" {
  log = going_over([ramp(4000, x: -1), feeling(2000, x: -1), feeling(10, x: -9)])
  expect headlines(asleep(log, 1001, 7300))
    == ["Turned gently, and left on its right side", "Struck on its right face"]
}

type Degrees = Int where 0 <= it <= 54
type Pause = Int where 6000 <= it <= 20_000
type Waking = Int where 150 <= it <= 3000

test "a crate that's laid down gently has never tipped, however it leans or the logger sleeps" (
  lean: Degrees,
  pause: Pause,
  waking: Waking,
) {
  (x, z) = (-F64(lean).to_radians().sin(), F64(lean).to_radians().cos())
  leaning: List<Stretch> = [
    ramp(2000, x: x, z: z),
    feeling(10, x: 5.0 * x, z: 5.0 * z),
    feeling(pause, x: x, z: z),
  ]
  log = going_over(leaning + [ramp(3000, x: -1), feeling(4000, x: -1), feeling(10, x: -9)])

  // The logger may sleep from before the turn until some time before the second knock.
  (sleeps, wakes) = (each(4000 + pause, 11_010 + pause), 11_010 + pause - waking)
  expect Study(asleep(log, sleeps + 1, wakes)).events.map(event => event.kind.label)
    == ["Knock", "Gentle turn", "Knock"]
}
