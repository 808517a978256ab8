import ./sketch { Stretch, sketch }

fn heights(stretches: [Stretch]) -> List<Text> {
  find_blows(sketch(stretches)).map(blow => blow.fall?.height().text(:centimeters) else "none")
}

test "400 ms of free fall is a height of 78 cm" {
  expect heights([:held(100), :falling(400), :hit(10, 30_000), :held(100)]) == ["78 cm"]
}

test "a blow from a standstill has no height, however hard it is" {
  expect heights([:held(100), :hit(10, 45_000), :held(100)]) == ["none"]
}

test "weightlessness after a blow, or well before it, gives it no height" {
  expect heights([:held(100), :hit(10, 9000), :falling(400), :held(100)]) == ["none"]
  expect heights([:held(100), :falling(400), :held(40), :hit(10, 9000)]) == ["none"]
  expect heights([:held(100), :falling(400), :held(39), :hit(10, 9000)]) == ["78 cm"]
}

test "a flicker through zero isn't a fall, and nor is a dead sensor" {
  expect heights([:held(100), :falling(50), :hit(10, 9000)]) == ["none"]
  expect heights([:held(100), :falling(51), :hit(10, 9000)]) == ["1 cm"]
  expect heights([:held(100), :falling(5000), :hit(10, 9000)]) == ["none"]
}

test "time that wasn't recorded is never counted as falling" {
  expect heights([:held(100), :falling(1), :unrecorded(400), :falling(1), :hit(10, 9000)])
    == ["none"]
  expect heights([:held(100), :falling(400), :unrecorded(900), :hit(10, 9000)]) == ["none"]
}

test "a fall whose start was missed gives a minimum" {
  expect heights([:falling(401), :hit(10, 9000)]) == ["at least 78 cm"]
  expect heights([:held(100), :unrecorded(900), :falling(401), :hit(10, 9000)])
    == ["at least 78 cm"]
}

test "a rattle in mid-air makes the height a minimum" {
  rattled: List<Stretch> = [:held(100), :falling(200), :held(3), :falling(201), :hit(10, 9000)]
  expect heights(rattled) == ["at least 19 cm"]
}

test "a fall belongs to the first blow after it alone" {
  twice: List<Stretch> = [:held(100), :falling(400), :hit(2, 9000), :held(25), :hit(2, 9000)]
  expect heights(twice) == ["78 cm", "none"]
}

test "ringing is part of its blow" {
  blows = find_blows(sketch([:held(100), :hit(5, 8000), :held(15), :hit(5, 12_000), :held(100)]))
  expect blows.map(blow => (blow.first, blow.last, blow.peak.text(:g))) == [(100, 124, "12.0 g")]
}

test "a 2 g sensor at its limit has felt a blow" {
  blows = find_blows(sketch([:held(100), :hit(5, 30_000), :held(100)], limit: 2000))
  expect blows.map(blow => blow.peak.text(:g)) == ["at least 2.0 g"]
}

test "a crate that's thrown upward falls only from the top of its arc" {
  expect heights([:held(500), :hit(300, 2000), :falling(700), :hit(10, 9000)]) == ["78 cm"]
}

test "a throw whose push comes and goes smoothly is measured too" {
  swung = List.filled_by(40, i => Stretch.hit(10, 1000 + 50 * min(i + 1, 40 - i)))
  expect heights([Stretch.held(500)] + swung + [:falling(610), :hit(10, 9000)]) == ["78 cm"]
}

test "a sensor that reads 5% high doesn't make a drop into a throw" {
  expect heights([:hit(1000, 1050), :falling(400), :hit(10, 9000)]) == ["78 cm"]
}

test "brushing something just before it lands doesn't hide the fall" {
  expect heights([:held(100), :falling(400), :held(5), :falling(5), :hit(10, 9000)])
    == ["at least 78 cm"]
}

test "a broken fall is timed no further than the break, though the logger speeds up there" {
  log = sketch([:held(100), :falling(402), :hit(5, 450), :falling(10), :hit(10, 9000)])
  idling = log.samples.filter(
    sample => sample.time % (20 * millisecond) == 0 or sample.time >= 502 * millisecond
  )
  expect find_blows(Log(idling, log.limit))[0].fall?.height().text(:centimeters) == "at least 79 cm"
}

test "scraping past something on the way down makes the height a minimum" {
  scraped: List<Stretch> = [:held(100), :falling(200), :hit(30, 500), :falling(201), :hit(10, 9000)]
  expect heights(scraped) == ["at least 19 cm"]
}

test "a brief fall after a scrape isn't a swing" {
  scraped: List<Stretch> = [:held(100), :falling(60), :hit(86, 450), :falling(61), :hit(10, 9000)]
  expect heights(scraped) == ["at least 1 cm"]
}

test "a crate that was held still before it fell wasn't thrown" {
  expect heights([:hit(1000, 1120), :falling(400), :hit(10, 9000)]) == ["78 cm"]
  caught: List<Stretch> = [:held(100), :falling(200), :hit(200, 2000), :held(300)]
  expect heights(caught + [:falling(400), :hit(10, 9000)]) == ["78 cm"]
}
