import ../rules/log { day, second }

const end = 14 * day

test "zooming keeps the time that's under the pointer there" {
  zoomed = whole(end).moved(0.25, 0.25, 4.0, end)
  expect zoomed.length == end / 4 and zoomed.time_at(0.25) == end / 4
}

test "the view stops at the ends of the log, and at 10 ms" {
  expect centered(day, second, end).moved(0.5, 0.5, 1e12, end) == centered(day, narrowest, end)
  expect centered(day, second, end).moved(0.5, 0.5, 0.0, end) == whole(end)
  expect centered(0, second, end).moved(0.1, 0.9, 1.0, end).start == 0
  expect whole(0) == Span { start: 0, length: narrowest }
}

test "a dive from two weeks to one second never loses sight of that second" {
  goal = centered(11 * day, second, end)
  step = whole(end).toward(goal, F64(each(0..=20)) / 20.0, end)
  expect step.has(goal.start) and step.has(goal.end())
  expect whole(end).toward(goal, 1.0, end) == goal
}
