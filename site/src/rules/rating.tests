import ../testing/logs { air, feeling, log_of, standing }
import ./study { Study }

fn exact(amount: Amount) -> Reading { Reading { amount, is_minimum: false } }
fn clipped(amount: Amount) -> Reading { Reading { amount, is_minimum: true } }

test "a peak is compared as it's printed" {
  expect against(exact(14_949), 15_000) == :under(100)
  expect against(exact(14_950), 15_000) == :at_rating
  expect against(exact(15_049), 15_000) == :at_rating
  expect against(exact(15_050), 15_000) == :over(exact(100))
}

test "a peak at the sensor's limit is over by a minimum, or can't be judged" {
  expect against(clipped(16_099), 15_900) == :over(clipped(100))
  expect against(clipped(16_099), 16_000) == :cant_tell
  expect against(clipped(16_099), 1_000_000) == :cant_tell
}

test "an event counts once, by its hardest blow" {
  bouncing = [standing(3000), air(400), feeling(10, z: 9), air(100), feeling(10, z: 12)]
  events = Study(log_of(bouncing + [standing(9000), feeling(10, z: 30)], range: 16)).events
  expect count_overs(events, 8000) == Overs { certain: 2, in_doubt: 0 }
  expect count_overs(events, 10_000) == Overs { certain: 2, in_doubt: 0 }
  expect count_overs(events, 12_000) == Overs { certain: 1, in_doubt: 0 }
  expect count_overs(events, 16_000) == Overs { certain: 0, in_doubt: 1 }
  expect count_overs(events, none) == Overs { certain: 0, in_doubt: 0 }
}
