const limit = 16_000

test "a sample's strength joins its three directions" {
  sample = Sample { time: 0, x: 2000, y: -3000, z: 6000 }
  expect sample.strength(limit) == Reading { amount: 7000, is_minimum: false }
}

test "the sensor's limit is reached in either direction, and a hair early" {
  expect is_at_limit(16_000, limit) and is_at_limit(-16_000, limit)
  expect is_at_limit(15_680, limit) and not is_at_limit(15_679, limit)
}

test "a peak is a minimum even if the clipped sample wasn't the strongest" {
  samples = [
    Sample { time: 0, x: 0, y: 0, z: 16_000 },
    Sample { time: 1, x: 12_000, y: 12_000, z: 6000 },
  ]
  expect peak_of(samples, limit) == Reading { amount: 18_000, is_minimum: true }
  expect peak_of(samples[1..], limit) == Reading { amount: 18_000, is_minimum: false }
}

test "a time finds the sample that was current" {
  log = Log([10, 20, 30].map(time => Sample { time, x: 0, y: 0, z: 1000 }), limit)
  expect [0, 10, 19, 20, 99].map(time => log.index_at(time)) == [0, 0, 0, 1, 2]
}
