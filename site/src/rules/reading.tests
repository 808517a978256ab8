test "an ordinary reading is rounded to the nearest step" {
  expect Reading { amount: 23_460, is_minimum: false }.text(:g) == "23.5 g"
  expect Reading { amount: 996, is_minimum: false }.text(:fine_g) == "1.00 g"
  expect Reading { amount: 755, is_minimum: false }.text(:centimeters) == "76 cm"
  expect Reading { amount: 0, is_minimum: false }.text(:g) == "0.0 g"
}

test "a minimum says so, and is never rounded up" {
  expect Reading { amount: 15_999, is_minimum: true }.text(:g) == "at least 15.9 g"
  expect Reading { amount: 759, is_minimum: true }.text(:centimeters) == "at least 75 cm"
}

test "the larger of a minimum and an exact reading is a minimum" {
  clipped = Reading { amount: 16_000, is_minimum: true }
  exact = Reading { amount: 20_000, is_minimum: false }
  expect larger(clipped, exact) == Reading { amount: 20_000, is_minimum: true }
  expect larger(exact, exact) == exact
}

test "the number that's printed is the reading's, and a minimum's is never above it" (
  amount: u32,
  is_minimum: Bool,
) {
  for (unit, symbol, thousandths, step) in [
    (Unit.g, " g", 1000.0, 100),
    (Unit.fine_g, " g", 1000.0, 10),
    (Unit.centimeters, " cm", 10.0, 10),
  ] {
    text = Reading { amount, is_minimum }.text(unit)
    number = text.replace("at least ", "").strip_suffix(symbol)?.to_float() else panic("no number")
    excess = (number * thousandths).round().to_int_clamped() - amount
    expect if is_minimum { -step < excess <= 0 } else { 2 * excess.abs() <= step }
  }
}
