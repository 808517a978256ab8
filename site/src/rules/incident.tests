import ../testing/logs { Stretch, air, feeling, log_of, no_samples, standing }

// Each incident's height, peak and number of bounces.
fn summary(stretches: [Stretch]) -> List<Text> {
  find_incidents(log_of(stretches)).map(incident => {
    height = incident.height()?.text(:centimeters) else "no height"
    "{height}, {incident.peak().text(:g)}, {incident.bounces.size}"
  })
}

const drop: List<Stretch> = [standing(100), air(400), feeling(10, z: 30)]
const knock: List<Stretch> = [standing(100), feeling(10, z: 8)]

test "a drop that bounces twice is one drop, from the first height" {
  bounces = [air(240), feeling(10, z: 18), air(120), feeling(10, z: 9)]
  expect summary(drop + bounces) == ["78 cm, 30.0 g, 2"]
}

test "a bounce that's in the air for longer than the fall is still a bounce" {
  expect summary(drop + [air(700), feeling(10, z: 25)]) == ["78 cm, 30.0 g, 1"]
}

test "a bounce that the logger slept through is still a bounce" {
  expect summary(drop + [no_samples(600), air(100), feeling(10, z: 9)]) == ["78 cm, 30.0 g, 1"]
  expect summary(knock + [no_samples(300), air(100), feeling(10, z: 5)]) == ["no height, 8.0 g, 1"]
}

test "a crate that's picked up and dropped again has had two drops" {
  again = [standing(2000), air(200), feeling(10, z: 12)]
  expect summary(drop + again) == ["78 cm, 30.0 g, 0", "20 cm, 12.0 g, 0"]
}

test "a crate that's thrown up by a pothole hasn't been dropped" {
  expect summary(knock + [air(150), feeling(10, z: 6)]) == ["no height, 8.0 g, 1"]
}

test "a crate that's shoved off a dock has had a knock and then a drop" {
  shoved = [standing(300), air(400), feeling(10, z: 30)]
  expect summary(knock + shoved) == ["no height, 8.0 g, 0", "78 cm, 30.0 g, 0"]
}

test "a bounce that reaches the limit makes the whole drop's peak a minimum" {
  expect summary(drop + [air(200), feeling(10, z: 70)]) == ["78 cm, at least 50.0 g, 1"]
}

test "a quiet log has no incidents" { expect summary([standing(1)]).is_empty() }

test "a crate that's shoved off a dock has had a drop, even if it rattles as it goes" {
  rattled = [standing(600), air(20), standing(3), air(480), feeling(10, z: 30)]
  expect summary(knock + rattled) == ["no height, 8.0 g, 0", "at least 112 cm, 30.0 g, 0"]
}
