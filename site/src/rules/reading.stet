// A measured amount, which remembers whether the true one may have been larger.

// Amounts are whole thousandths: of a g, or of a meter.
pub type Amount = Int where 0 <= it

pub data Reading { amount: Amount, is_minimum: Bool }

// `step` is how many thousandths the last digit that's shown stands for.
pub table Unit | symbol: Str | step: Int | places: Int {
  g            | "g"         | 100       | 1
  fine_g       | "g"         | 10        | 2
  centimeters  | "cm"        | 10        | 0
}

// Every reading that the page shows is put into words here.
pub fn Reading.text(self, unit: Unit) -> Text {
  claim result.starts_with("at least ") == @is_minimum
  spec figure = "{digits(@steps(unit), unit)} {unit.symbol}"
  claim result == if @is_minimum { "at least {figure}" } else { figure }

  number = digits(@steps(unit), unit)
  if @is_minimum { "at least {number} {unit.symbol}" } else { "{number} {unit.symbol}" }
}

// The amount that `text` gives.
pub fn Reading.rounded(self, unit: Unit) -> Int { @steps(unit) * unit.step }

// A minimum is rounded down, so that "at least" stays true. Anything else goes to the nearest step.
fn Reading.steps(self, unit: Unit) -> Int {
  claim if @is_minimum { result * unit.step <= @amount }
  claim (result * unit.step - @amount).abs() < unit.step

  if @is_minimum { @amount / unit.step } else { (@amount + unit.step / 2) / unit.step }
}

fn digits(steps: Int, unit: Unit) -> Text {
  if unit.places == 0 { return "{steps}" }
  per_whole = 10.pow(unit.places)
  "{steps / per_whole}.{(steps % per_whole).zero_pad(unit.places)}"
}

// The larger of two readings. If either is a minimum, the true largest may be more than both.
pub fn larger(a: Reading, b: Reading) -> Reading {
  Reading { amount: max(a.amount, b.amount), is_minimum: a.is_minimum or b.is_minimum }
}
