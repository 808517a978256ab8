import ../testing/logs { Stretch, air, feeling, log_of, ramp }

// The crate stands with this reading for 100 ms, and is weightless for the 300 ms of these
// stretches.
fn swings(x: F64, z: F64, stretches: [Stretch]) -> Bool {
  log = log_of([feeling(100, x: x, z: z)] + stretches + [feeling(1, z: 20)])
  is_swing(log.samples, 0, 100, 399)
}

fn sliding(g_a_second: F64) -> List<Stretch> { [air(0), ramp(300, z: -0.3 * g_a_second)] }

test "a swing slides by over 1 g a second" {
  expect swings(0.5, 0.87, sliding(1.02)) and not swings(0.5, 0.87, sliding(0.98))
}

test "a reading that turns back, or stops for either third, isn't a swing" {
  expect not swings(0.5, 0.87, [feeling(0, z: 0.3), ramp(200, z: -0.39), ramp(100, z: 0.39)])
  expect not swings(0.5, 0.87, [feeling(200, z: 0.3), ramp(100, z: -0.39)])
  expect not swings(0.5, 0.87, [feeling(0, z: 0.3), ramp(100, z: -0.39), feeling(200, z: -0.39)])
}

test "standing within 0.2 g of flat, on any side, rules a swing out" {
  for (x, z) in [(0.2, 1.0), (0.0, -0.8), (-1.0, 0.2), (1.2, 0.0)] {
    expect not swings(x, z, sliding(1.2))
  }

  for (x, z) in [(0.201, 1.0), (0.0, -0.799), (-1.0, 0.201), (1.201, 0.0)] {
    expect swings(x, z, sliding(1.2))
  }
}
