import ./sketch { Stretch, sketch }

// Each incident's height, peak and number of bounces.
fn summary(stretches: [Stretch]) -> List<Text> {
  find_incidents(sketch(stretches)).map(incident => {
    height = incident.height()?.text(:centimeters) else "no height"
    "{height}, {incident.peak().text(:g)}, {incident.bounces.size}"
  })
}

const drop: List<Stretch> = [:held(100), :falling(400), :hit(10, 30_000)]
const knock: List<Stretch> = [:held(100), :hit(10, 8000)]

test "a drop that bounces twice is one drop, from the first height" {
  bounces: List<Stretch> = [:falling(240), :hit(10, 18_000), :falling(120), :hit(10, 9000)]
  expect summary(drop + bounces) == ["78 cm, 30.0 g, 2"]
}

test "a bounce that's in the air for longer than the fall is still a bounce" {
  expect summary(drop + [:falling(700), :hit(10, 25_000)]) == ["78 cm, 30.0 g, 1"]
}

test "a bounce that the logger slept through is still a bounce" {
  expect summary(drop + [:unrecorded(600), :falling(100), :hit(10, 9000)]) == ["78 cm, 30.0 g, 1"]
  expect summary(knock + [:unrecorded(300), :falling(100), :hit(10, 5000)])
    == ["no height, 8.0 g, 1"]
}

test "a crate that's picked up and dropped again has had two drops" {
  again: List<Stretch> = [:held(2000), :falling(200), :hit(10, 12_000)]
  expect summary(drop + again) == ["78 cm, 30.0 g, 0", "20 cm, 12.0 g, 0"]
}

test "a crate that's thrown up by a pothole hasn't been dropped" {
  expect summary(knock + [:falling(150), :hit(10, 6000)]) == ["no height, 8.0 g, 1"]
}

test "a crate that's shoved off a dock has had a knock and then a drop" {
  shoved: List<Stretch> = [:held(300), :falling(400), :hit(10, 30_000)]
  expect summary(knock + shoved) == ["no height, 8.0 g, 0", "78 cm, 30.0 g, 0"]
}

test "a bounce that reaches the limit makes the whole drop's peak a minimum" {
  expect summary(drop + [:falling(200), :hit(10, 70_000)]) == ["78 cm, at least 50.0 g, 1"]
}

test "a quiet log has no incidents" { expect summary([:held(1)]).is_empty() }

test "a crate that's shoved off a dock has had a drop, even if it rattles as it goes" {
  rattled: List<Stretch> = [:held(600), :falling(20), :held(3), :falling(480), :hit(10, 30_000)]
  expect summary(knock + rattled) == ["no height, 8.0 g, 0", "at least 112 cm, 30.0 g, 0"]
}
