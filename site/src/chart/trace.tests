import ../rules/log { hour, millisecond }
import ../testing/logs { air, feeling, log_of, no_samples, standing }
import ./span { fitted, whole }

test "one sample's spike shows in a view of a hundred thousand" {
  before = each(1, 63, 64, 50_000, 99_999)
  log = log_of([standing(before), feeling(1, z: 30), standing(99_999 - before)])
  points = Series(log, :total).points(log, whole(log.end()))
  expect points.size <= 4 * (columns + 2)
  spike = points.filter(point => point.value == 30_000.0)
  expect not spike.is_empty()
  expect spike.all(point => point.place.is_near(F64(before) / 99_999.0, 1.0 / F64(columns)))
}

test "blocks give the same extremes as looking at every sample" (first: u8, count: u8, seed: u8) {
  samples =
    List.filled_by(600, i => Sample { time: i, x: (i * i * 31 + Int(seed) * i) % 997, y: 0, z: 0 })
  after = Int(first) + Int(count) + 1
  values = samples[first..after].map(sample => Int(sample.x))
  (low, high) = Series(Log(samples, 2000), :x).extremes(first, after)
  expect values.min() == low and values.max() == high
}

test "close up, each sample is a point, with one beyond each edge" {
  log = log_of([standing(20), air(20)])
  points = Series(log, :z).points(log, fitted(14_500, 10 * millisecond, log.end()))
  expect points.map(point => point.value) == List.filled(6, 1000.0) + List.filled(6, 0.0)
  expect points[0].place == -0.05 and points[11].place == 1.05
}

test "no line is drawn across hours that weren't recorded" {
  log = log_of([standing(1), no_samples(hour / millisecond), standing(1)])
  expect Series(log, :z).points(log, whole(log.end())).map(point => point.starts_line)
    == [true, true]
}
