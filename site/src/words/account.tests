import ../examples/recorder { Recorder }
import ../rules/face { Face }
import ../rules/log { Log }
import ../rules/study { Study }
import ../testing/logs { air, feeling, log_of, no_samples, standing, usual_log }
import ./report { lines_of }

fn told(log: Log) -> List<Text> {
  study = Study(log)
  study.events.flat_map(event => [headline(event)] + evidence(event))
}

test "a drop is told with its fall, its peak and its bounces" {
  log = log_of([
    standing(100),
    air(400),
    feeling(10, z: 30),
    air(200),
    feeling(10, z: 9),
    standing(600),
  ])
  expect told(log) == [
    "Dropped 78 cm onto its bottom face",
    "It was weightless for 400 ms, which is a fall of 78 cm.",
    "The peak was 30.0 g.",
    "1 bounce followed, as part of the same event.",
  ]
}

test "an account says at least of a height and a peak that are minimums" {
  expect told(log_of([air(401), feeling(10, z: 90), standing(600)])) == [
    "Dropped at least 78 cm onto its bottom face",
    "The log misses the start of the fall, but shows 400 ms of it, so it fell at least 78 cm.",
    "The sensor reached its limit, so the peak was at least 50.0 g, and the part that's named is less certain.",
  ]
}

test "a knock says why it has no height" {
  expect told(log_of([standing(100), feeling(2, z: 8), standing(600)])) == [
    "Struck on its bottom face",
    "The log shows no free fall before it, so there's no drop height.",
    "The peak was 8.0 g. The logger caught only a sample or two, and may have missed the top.",
  ]
}

test "a flight that's too long for a bounce is pointed out, and isn't a second drop" {
  log = log_of([
    standing(100),
    air(100),
    feeling(10, z: 8),
    air(450),
    feeling(10, z: 30),
    standing(600),
  ])
  expect told(log)[0] == "Dropped at least 4 cm onto its bottom face" and told(log).size == 5
  expect told(log)[4].starts_with("It was then in the air for 450 ms")
}

test "a gentle turn says which way the crate went" {
  var crate = Recorder(40_000, 1)
  crate.turn(Face.front.outward())
  expect told(crate.finish()) == [
    "Turned gently, and left on its back",
    "Nothing reached 2.5 g, which is where a blow begins.",
    "It had been upright, and ended up on its back.",
  ]
}

test "a throw is told as one" {
  log = log_of([standing(500), feeling(300, z: 2), air(700), feeling(10, z: 30)])
  expect told(log)[1]
    == "It was thrown, and was weightless for 700 ms. Of that, 400 ms was on the way down, which is a fall of 78 cm."
}

test "a height that a long flight made a minimum is one in the account too" {
  log = log_of([standing(100), air(100), feeling(10, z: 8), air(450), feeling(10, z: 30)])
  expect told(log)[1] == "It was weightless for 100 ms, which is a fall of at least 4 cm."
}

test "a turn that the log missed isn't called gentle" {
  (stood, lay) = (standing(2000).every(1000), feeling(2000, x: 1).every(1000))
  expect told(log_of([stood, no_samples(7_198_000), lay], range: 16)) == [
    "Found on its left side after a gap in the log",
    "The log doesn't show it going over, or how hard it landed. So a fall can't be ruled out.",
    "It had been upright, and ended up on its left side.",
  ]
}

test "a knock is named for its first blow, though a later one gave it its peak" {
  log = usual_log([feeling(10, x: 3, z: 1), standing(900), feeling(20, y: 40, z: 1)])
  expect told(log) == [
    "Struck on its left face",
    "The log shows no free fall before it, so there's no drop height.",
    "The peak was 40.0 g.",
    "1 more blow followed, as part of the same event.",
  ]
  expect lines_of(Study(log)).map(line => "{line.kind}, {line.height_text}, {line.peak_text}")
    == ["Knock, no free fall, 40.0 g"]
}
