import ../testing/logs { Stretch, air, feeling, log_of, no_samples, standing }

fn heights(stretches: [Stretch]) -> List<Text> {
  find_blows(log_of(stretches)).map(blow => blow.fall?.height().text(:centimeters) else "none")
}

test "400 ms of free fall is a height of 78 cm" {
  expect heights([standing(100), air(400), feeling(10, z: 30), standing(100)]) == ["78 cm"]
}

test "a blow from a standstill has no height, however hard it is" {
  expect heights([standing(100), feeling(10, z: 45), standing(100)]) == ["none"]
}

test "weightlessness after a blow, or well before it, gives it no height" {
  expect heights([standing(100), feeling(10, z: 9), air(400), standing(100)]) == ["none"]
  expect heights([standing(100), air(400), standing(40), feeling(10, z: 9)]) == ["none"]
  expect heights([standing(100), air(400), standing(39), feeling(10, z: 9)]) == ["78 cm"]
}

test "a flicker through zero isn't a fall, and nor is a dead sensor" {
  expect heights([standing(100), air(50), feeling(10, z: 9)]) == ["none"]
  expect heights([standing(100), air(51), feeling(10, z: 9)]) == ["1 cm"]
  expect heights([standing(100), air(5000), feeling(10, z: 9)]) == ["none"]
}

test "time that wasn't recorded is never counted as falling" {
  expect heights([standing(100), air(1), no_samples(400), air(1), feeling(10, z: 9)]) == ["none"]
  expect heights([standing(100), air(400), no_samples(900), feeling(10, z: 9)]) == ["none"]
}

test "a fall whose start was missed gives a minimum" {
  expect heights([air(401), feeling(10, z: 9)]) == ["at least 78 cm"]
  expect heights([standing(100), no_samples(900), air(401), feeling(10, z: 9)])
    == ["at least 78 cm"]
}

test "a rattle in mid-air makes the height a minimum" {
  rattled = [standing(100), air(200), standing(3), air(201), feeling(10, z: 9)]
  expect heights(rattled) == ["at least 19 cm"]
}

test "a fall belongs to the first blow after it alone" {
  twice = [standing(100), air(400), feeling(2, z: 9), standing(25), feeling(2, z: 9)]
  expect heights(twice) == ["78 cm", "none"]
}

test "ringing is part of its blow" {
  blows = find_blows(log_of([
    standing(100),
    feeling(5, z: 8),
    standing(15),
    feeling(5, z: 12),
    standing(100),
  ]))
  expect blows.map(blow => (blow.first, blow.last, blow.peak.text(:g))) == [(100, 124, "12.0 g")]
}

test "a 2 g sensor at its limit has felt a blow" {
  blows = find_blows(log_of([standing(100), feeling(5, z: 30), standing(100)], range: 2))
  expect blows.map(blow => blow.peak.text(:g)) == ["at least 2.0 g"]
}

test "a crate that's thrown upward falls only from the top of its arc" {
  expect heights([standing(500), feeling(300, z: 2), air(700), feeling(10, z: 9)]) == ["78 cm"]
}

test "a throw whose push comes and goes smoothly is measured too" {
  swung = List.filled_by(40, i => feeling(10, z: 1.0 + F64(min(i + 1, 40 - i)) / 20.0))
  expect heights([standing(500)] + swung + [air(610), feeling(10, z: 9)]) == ["78 cm"]
}

test "a sensor that reads 5% high doesn't make a drop into a throw" {
  expect heights([feeling(1000, z: 1.05), air(400), feeling(10, z: 9)]) == ["78 cm"]
}

test "brushing something just before it lands doesn't hide the fall" {
  expect heights([standing(100), air(400), standing(5), air(5), feeling(10, z: 9)])
    == ["at least 78 cm"]
}

test "a broken fall is timed no further than the break, though the logger speeds up there" {
  log = log_of([standing(100), air(402), feeling(5, z: 0.45), air(10), feeling(10, z: 9)])
  idling = log.samples.filter(
    sample => sample.time % (20 * millisecond) == 0 or sample.time >= 502 * millisecond
  )
  expect find_blows(Log(idling, log.limit))[0].fall?.height().text(:centimeters) == "at least 79 cm"
}

test "scraping past something on the way down makes the height a minimum" {
  scraped = [standing(100), air(200), feeling(30, z: 0.5), air(201), feeling(10, z: 9)]
  expect heights(scraped) == ["at least 19 cm"]
}

test "a brief fall after a scrape isn't a swing" {
  scraped = [standing(100), air(60), feeling(86, z: 0.45), air(61), feeling(10, z: 9)]
  expect heights(scraped) == ["at least 1 cm"]
}

test "a crate that was held still before it fell wasn't thrown" {
  expect heights([feeling(1000, z: 1.12), air(400), feeling(10, z: 9)]) == ["78 cm"]
  caught = [standing(100), air(200), feeling(200, z: 2), standing(300)]
  expect heights(caught + [air(400), feeling(10, z: 9)]) == ["78 cm"]
}
