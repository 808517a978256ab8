const upright = (0, 0, 1000)
const on_left = (1000, 0, 0)
const on_back = (0, -1000, 0)

// Samples are 100 ms apart.
fn sides_of(felt: [(Int, Int, Int)]) -> Sides {
  samples = List.filled_by(felt.size, i => {
    Sample { time: i * 100 * millisecond, x: felt[i].0, y: felt[i].1, z: felt[i].2 }
  })

  find_sides(Log(samples, 50_000))
}

test "a crate that's laid down and stood up has turned twice" {
  sides = sides_of(List.filled(10, upright) + List.filled(10, on_left) + List.filled(10, upright))
  expect sides.spells(2_900_000) == [
    Spell { up: :top, start: 0, end: 1_000_000 },
    Spell { up: :right, start: 1_000_000, end: 2_000_000 },
    Spell { up: :top, start: 2_000_000, end: 2_900_000 },
  ]
  expect [999_999, 1_000_000].map(time => sides.up_at(time)) == [Face.top, Face.right]
  expect Face.right.when_up == "on its left side"
}

test "a side that's only tumbled through isn't counted" {
  sides = sides_of(List.filled(10, upright) + List.filled(3, on_left) + List.filled(10, on_back))
  expect sides.turns == [Turn { from: :top, to: :front, start: 900_000, end: 1_300_000 }]
}

test "leaning on a hand truck, and being shoved, aren't turns" {
  leaning = List.filled(20, (0, -766, 643))
  shoved = List.filled(20, (2000, 0, 1000))
  expect sides_of(List.filled(10, upright) + leaning + shoved).turns.is_empty()
}

test "a log needn't start upright" {
  expect sides_of([(0, 0, 0), on_back]) == Sides { first: :front, turns: [] }
}
