// What the page says when the log can't tell what happened.
import test_tabs { BrowserTab, css, wait }
import ./examples/recorder { Recorder }
import ./files/log_file { write_log }
import ./rules/face { Face }
import ./rules/log { Log, Sample, millisecond, minute, second }
import ./rules/study { Study }
import ./testing/cabinet { toppled }
import ./testing/logs {
  Stretch, air, asleep, feeling, file_of, log_of, no_samples, ramp, standing, study_of, usual_file,
  usual_log,
}
import ./testing/page { account_text, downloaded, opened, warnings }
import ./words/account { caution, evidence }
import ./words/report { lines_of }

with test_tabs

fn shown_on_page(log: Log) -> BrowserTab { opened(write_log(log, 0)) }

// Each row's event, height, peak and side, which have to be the same in the download.
fn rows(tab: BrowserTab) -> List<Text> {
  saved =
    downloaded(tab).lines()[1..].map(line => summary(line.split(',').list().map(cell => "{cell}")))
  shown = tab.texts(css("tbody tr > *")).chunks(8).map(summary)
  expect shown == saved
  shown
}

// The download's time splits in two at its comma, which lines its cells up with the table's.
fn summary(cells: [Text]) -> Text {
  "{cells[1]}, {cells[4]}, {cells[5]}, {cells[cells.size - 1]}"
}

const one_in_doubt = "For 1 event, the log can't tell whether the crate fell."
const cant_show = "This log can't show a fall, since no 90 ms of it is closely recorded. The usual causes are a slow logger, rounded times, or times read in the wrong unit."
const not_close = "The 90 ms before the blow weren't closely recorded, so a fall can't be ruled out, and there's no drop height."

test "a toss is one knock, which may have been a fall" {
  tab = shown_on_page(usual_log([feeling(50, z: 5), air(400), feeling(20, z: 10)]))
  expect rows(tab) == ["Knock, can't tell, 10.0 g, upright"] and warnings(tab) == [one_in_doubt]
  expect tab.texts(css("h1")) == ["Struck on its bottom face"]
  expect account_text(tab).starts_with(
    "The log doesn't show whether its long flight was a toss, a bounce or a fall, so a fall can't be ruled out,"
  )
  expect account_text(tab).contains("in the air for 400 ms")
}

test "a blow that wakes the logger may have ended a fall, and its bounce isn't a drop" {
  blows: List<Stretch> = [feeling(20, z: 30), air(400), feeling(20, z: 12)]
  tab = shown_on_page(asleep(usual_log([standing(5000)] + blows), 2000, 7000))
  expect rows(tab) == ["Knock, can't tell, 30.0 g, upright"] and warnings(tab) == [one_in_doubt]
  expect account_text(tab).starts_with(not_close)
    and account_text(tab).contains("in the air for 400 ms")
}

test "a slow logger can't show a fall" {
  log = usual_log([air(400), feeling(50, z: 10)])
  tab = shown_on_page(
    Log(log.samples.filter(sample => sample.time % (50 * millisecond) == 0), log.limit)
  )
  expect rows(tab) == ["Knock, can't tell, 10.0 g, upright"] and warnings(tab) == [cant_show]
  expect account_text(tab).starts_with(not_close)
}

test "a slow logger can't show a fall even if it felt no blow" {
  tab = shown_on_page(log_of([standing(600_000).every(1000)]))
  expect tab.texts(css("h1")) == ["No blow was recorded"] and warnings(tab) == [cant_show]
}

test "times that are rounded to whole seconds can't show a fall" {
  log = usual_log([air(400), feeling(20, z: 20)])
  rounded = log.samples.map(sample => Sample { ..sample, time: sample.time / second * second })
  tab = shown_on_page(Log(rounded, log.limit))
  expect rows(tab) == ["Knock, can't tell, 20.0 g, upright"] and warnings(tab) == [cant_show]
}

test "a knock that was closely recorded had no free fall" {
  tab = shown_on_page(usual_log([feeling(20, x: 8, z: 1)]))
  expect rows(tab) == ["Knock, no free fall, 8.1 g, upright"] and warnings(tab).is_empty()
  expect tab.texts(css("h1")) == ["Struck on its left face"]
}

test "a turn that wasn't seen may have been a fall" {
  knocked = [standing(2000), feeling(20, x: 8, z: 1), standing(2000)]
  tab = shown_on_page(
    log_of(knocked[..] + [no_samples(7_199_999), feeling(60_000, x: -1).every(10)])
  )
  expect rows(tab)
    == ["Knock, no free fall, 8.1 g, upright", "Unseen turn, can't tell, , on its right side"]
  expect warnings(tab) == [one_in_doubt, "The log has nothing for 2 h of this time."]
  tab.click("Later event")
  wait(2s)
  expect account_text(tab).contains("or how hard it landed. So a fall can't be ruled out.")
}

type FallMs = Int where 110 <= it <= 900
type StepMs = Int where 1 <= it <= 100
type Ms = Int where 0 <= it <= 1000

// It takes a sample every step, rounds its time down to a tick, and sleeps for a while.
data Logger { step: StepMs, tick: StepMs, sleeps: Ms, wakes: Ms }

test "no logger, however slow, coarse or sleepy, makes a drop a blow with no free fall" (
  fall: FallMs,
  logger: Logger,
) {
  // The logger's sleep is timed back from the blow.
  log = usual_log([air(fall), feeling(100, z: 10)])
  awake = asleep(log, 2000 + fall - logger.sleeps, 2000 + fall - logger.wakes)
  (step, tick) = (logger.step * millisecond, logger.tick * millisecond)
  samples = awake.samples
    .filter(sample => sample.time % step == 0)
    .map(sample => Sample { ..sample, time: sample.time / tick * tick })
  lines = lines_of(Study(Log(samples, log.limit)))
  expect lines.size >= 1 and lines.all(line => line.height_text != "no free fall")
}

fn heights(log: Log) -> List<Text> { lines_of(Study(log)).map(line => line.height_text) }

test "a blow is closely recorded if 90 ms before it have no step of over 25 ms" {
  log = usual_log([feeling(20, x: 8, z: 1)])
  for (from, until) in [(0, 1910), (1000, 1910), (1950, 1974), (1976, 2000)] {
    expect heights(asleep(log, from, until)) == ["no free fall"]
  }

  for (from, until) in [(0, 1911), (1000, 1911), (1950, 1975), (1975, 2000)] {
    expect heights(asleep(log, from, until)) == ["can't tell"]
  }
}

test "a later blow that comes after a hole in the log may have ended a fall" {
  log = usual_log([feeling(20, x: 3, z: 1), standing(800), feeling(20, z: 40)])
  expect heights(log) == ["no free fall"]
  tab = shown_on_page(asleep(log, 2020, 2820))
  expect rows(tab) == ["Knock, can't tell, 40.0 g, upright"] and warnings(tab) == [one_in_doubt]
  expect account_text(tab).starts_with(not_close.replace("the blow", "a later blow"))
}

test "a hole before any of a knock's blows puts it in doubt, but not one after the last" {
  blow: List<Stretch> = [feeling(20, x: 8, z: 1), standing(280)]
  log = usual_log(blow + blow + blow)
  expect [2000, 2300, 2600, 2900].flat_map(at => heights(asleep(log, at - 80, at - 40)))
    == ["can't tell", "can't tell", "can't tell", "no free fall"]
}

test "a tip or a road bump can be in doubt too, and the line counts them all" {
  var crate = Recorder(40_000, 1)
  crate.ride(10 * minute, 0.15)
  crate.pothole(2.0)
  crate.ride(10 * minute, 0.15)
  crate.pothole(1.0)
  crate.ride(10 * minute, 0.15)
  crate.rest(10 * minute)
  crate.topple(Face.right.outward(), 20)
  log = crate.finish()
  landing = Study(log).events[2].start() / millisecond
  study = Study(asleep(log, landing - 60, landing))
  expect lines_of(study).map(line => "{line.kind}, {line.height_text}")
    == ["Tip, can't tell", "Road bump, can't tell", "Road bump, no free fall"]
  expect caution(study) == "For 2 events, the log can't tell whether the crate fell."
}

test "a knock that's in doubt for two reasons has an account that gives just the first" {
  tossed: List<Stretch> = [feeling(50, z: 5), air(400), feeling(20, z: 10)]
  cases: List<(List<Stretch>, Text)> = [
    (
      [air(200), standing(50), no_samples(50), standing(10), feeling(20, z: 25)],
      "The 90 ms before the blow weren't closely recorded",
    ),
    (
      [air(200), standing(110)] + tossed,
      "The log shows 199 ms of weightlessness that ended 111 ms before the blow",
    ),
    (
      tossed + [standing(100), no_samples(100), feeling(20, z: 4)],
      "The log doesn't show whether its long flight was a toss, a bounce or a fall",
    ),
  ]

  for (stretches, reason) in cases {
    study = study_of(usual_file(stretches))
    expect lines_of(study).map(line => "{line.kind}, {line.height_text}") == ["Knock, can't tell"]
    expect evidence(study.events[0])[0]
      == "{reason}, so a fall can't be ruled out, and there's no drop height."
  }
}

test "a fall is no event if it lands under 2.5 g, or the log ends in it" {
  tab = opened(
    each(usual_file([air(500), feeling(350, z: 2.4)]), file_of([standing(2000), air(500)]))
  )
  expect tab.texts(css("h1")) == ["No blow was recorded"] and tab.count(css(".story")) == 0
  expect tab.has_text(
    css(".report"),
    "The log shows no blows, and the crate was never turned over.",
  )
}

const log_ends = "The log ends there, so the crate may have gone over."

test "a topple that kills the logger isn't said to have ended up upright" {
  tab = shown_on_page(log_of([standing(2000)] + toppled + [feeling(300, x: -1)]))
  expect rows(tab) == ["Knock, no free fall, 18.8 g, unknown"]
    and account_text(tab).ends_with(log_ends)
}

test "a topple that the logger outlives by 600 ms is a tip" {
  tab = shown_on_page(log_of([standing(2000)] + toppled + [feeling(600, x: -1)]))
  expect rows(tab) == ["Tip, no free fall, 18.8 g, on its right side"]
  expect account_text(tab).ends_with("It had been upright, and ended up on its right side.")
}

type Fate = toppled | dropped | rammed

test "however soon the logger dies, a crate on its side is never said to be upright" (
  fate: Fate,
  outlives: Ms,
) {
  stretches: List<Stretch> = match fate {
    :toppled => toppled
    :dropped => [air(400), feeling(20, x: -20)]
    :rammed => [
      feeling(20, x: 20, z: 1),
      feeling(1, x: -0.1, z: 0.7),
      ramp(799, x: -0.2, z: -1),
      feeling(20, x: -30),
    ]
  }

  study = Study(log_of([standing(2000)] + stretches + [feeling(outlives, x: -1)]))
  is_cut_short = outlives <= 500
  expect lines_of(study).map(line => line.ended)
    == [if is_cut_short { "unknown" } else { "on its right side" }]
  expect evidence(study.events[0]).has(log_ends) == is_cut_short
}

test "a side that the log has already shown counts, and so does an earlier event's" {
  teetered: List<Stretch> = [
    ramp(3000, x: -0.87, z: 0.5),
    feeling(500, x: -0.87, z: 0.5),
    feeling(20, x: -6, z: -8),
  ]
  knock = feeling(20, x: 8, z: 1)
  expect lines_of(Study(log_of([standing(2000)] + teetered))).map(line => line.ended)
    == ["on its right side"]
  expect lines_of(Study(log_of([standing(2000), knock, standing(2000), knock])))
      .map(line => line.ended)
    == ["upright", "unknown"]
}
