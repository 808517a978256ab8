import ../testing/logs { Stretch, air, feeling, log_of, standing }
import ./activity { find_phases }

// Samples are 100 ms apart.
fn sides_of(stretches: [Stretch]) -> Sides {
  log = log_of(stretches.map(stretch => stretch.every(100)))
  find_sides(log, find_phases(log))
}

test "a crate that's laid down and stood up has turned twice" {
  sides = sides_of([standing(1000), feeling(1000, x: 1), standing(1000)])
  expect sides.spells(2_900_000) == [
    Spell { up: :top, start: 0, end: 1_000_000 },
    Spell { up: :right, start: 1_000_000, end: 2_000_000 },
    Spell { up: :top, start: 2_000_000, end: 2_900_000 },
  ]
  expect [999_999, 1_000_000].map(time => sides.up_at(time)) == [Face.top, Face.right]
  expect Face.right.when_up == "on its left side"
}

test "a side that's only tumbled through isn't counted" {
  sides = sides_of([standing(1000), feeling(300, x: 1), feeling(1000, y: -1)])
  expect sides.turns == [Turn { from: :top, to: :front, start: 900_000, end: 1_300_000 }]
}

test "leaning on a hand truck, and being shoved, aren't turns" {
  leaning = feeling(2000, y: -0.766, z: 0.643)
  shoved = feeling(2000, x: 2, z: 1)
  expect sides_of([standing(1000), leaning, shoved]).turns.is_empty()
}

test "a log needn't start upright" {
  expect sides_of([air(100), feeling(100, y: -1)]) == Sides { first: :front, turns: [] }
}
