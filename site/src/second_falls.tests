// A fall that comes soon after a blow, which may be a drop of its own, a toss or a bounce.
import ./rules/log { Log }
import ./rules/study { Study }
import ./testing/cabinet { going_over }
import ./testing/logs { Stretch, air, asleep, feeling, ramp, standing, usual_log }
import ./words/report { lines_of }

fn landing(g: F64) -> Stretch { feeling(20, z: g) }

fn rows(stretches: [Stretch]) -> List<Text> {
  lines_of(Study(usual_log(stretches))).map(line => {
    bounces = line.bounces.map(count => ", {count.with_noun("bounce")}") else ""
    "{line.kind}, {line.struck}, {line.height_text}, {line.peak_text}{bounces}"
  })
}

const clip = feeling(10, x: 3, z: 1)

test "a crate that clips a dock and falls has had a knock and then a drop" {
  expect rows([clip, air(500), landing(25.0)])
    == ["Drop, bottom face, 123 cm, 25.0 g, 0 bounces", "Knock, left face, no free fall, 3.2 g"]
}

test "a crate that's knocked upward as it goes falls from the top of its arc" {
  expect rows([feeling(40, x: 3, z: 3), air(580), landing(25.0)]) == [
    "Drop, bottom face, 123 cm, 25.0 g, 0 bounces",
    "Knock, bottom left edge, no free fall, 4.2 g",
  ]
}

fn kinds(log: Log) -> List<Text> { Study(log).events.map(event => event.kind.name) }
fn kinds_of(stretches: [Stretch]) -> List<Text> { kinds(usual_log(stretches)) }

fn heights(stretches: [Stretch]) -> List<Text> {
  Study(usual_log(stretches)).events.filter_map(event => event.height()?.text(:centimeters))
}

fn falls_after(stretches: [Stretch]) -> Bool {
  not heights(stretches + [air(500), landing(25.0)]).is_empty()
}

test "a flight straight after a knock is a drop only if it lasts over 300 ms" {
  expect kinds_of([clip, air(300), landing(25.0)]) == ["knock"]
  expect heights([clip, air(301), landing(25.0)]) == ["44 cm"]
}

test "a flight after a knock is a drop only if the crate stood flat in the 50 ms before that" {
  expect falls_after([feeling(49, x: 0.3, z: 0.95), clip])
    and falls_after([feeling(900, x: 0.2, z: 1), clip])
  expect not falls_after([feeling(50, x: 0.3, z: 0.95), clip])
  expect not falls_after([feeling(50, x: 0.3, z: 0.95), clip, standing(200), clip])
}

test "a flight after a knock is a drop only if none of the knock's blows reached the limit" {
  expect falls_after([feeling(10, x: 48.9, z: 1)]) and not falls_after([feeling(10, x: 49, z: 1)])
  expect not falls_after([clip, standing(30), feeling(10, x: 49, z: 1), standing(200), clip])
}

test "a flight after a knock is a drop only if the climb is under a quarter of it" {
  expect heights([feeling(62, z: 3), air(500), landing(25.0)]) == ["69 cm"]
  expect not falls_after([feeling(50, z: 3.5)])
}

test "the climb after a knock takes in every blow's push, and any softer one around them" {
  lift = feeling(40, z: 3)
  expect heights([lift, standing(30), clip, air(580), landing(25.0)]) == ["123 cm"]
  expect not falls_after([lift, standing(each(30, 700)), lift])
  expect not falls_after([feeling(200, z: 2), standing(20), clip])
  expect not falls_after([clip, feeling(200, z: 2), clip])
  expect not falls_after([clip, feeling(95, z: 2.4)])
}

test "a crate that's clipped twice on its way has still had a drop, which has its own bounces" {
  between = each(standing(200), air(100))
  expect rows([clip, between, clip, air(500), landing(25.0), air(400), landing(9.0)])
    == ["Drop, bottom face, 123 cm, 25.0 g, 1 bounce", "Knock, left face, no free fall, 3.2 g"]
}

test "a crate that lies on its side is pushed up through that side" {
  lying: List<Stretch> = [ramp(3000, x: -1), feeling(9000, x: -1)]
  expect falls_after(lying + [feeling(50, x: -1, z: 5)])
  expect not falls_after(lying + [feeling(50, x: -5)])
}

test "the bounce of a toss or a short fall isn't a drop, whichever side the crate lands on" {
  flown: List<Stretch> = each([feeling(50, z: 5), air(600)], [clip, air(280)])
  (x, z) = each((0.0, 10.0), (-10.0, 0.0), (0.0, -10.0))
  expect not falls_after(flown + [feeling(20, x: x, z: z)])
}

// Near its end, a swing can pull as if the crate stood on its top, or hard enough to be a blow.
test "the bounce of a topple isn't a drop" {
  start: List<Stretch> =
    each([ramp(3000, x: -0.44, z: 0.9)], [feeling(20, x: 20, z: 1), feeling(1, x: -0.1, z: 0.7)])
  swing = ramp(600, x: -0.1, z: each(-1.0, -2.7))
  log = going_over(start + [swing, feeling(20, x: -30), air(350), feeling(20, x: -9)])
  expect kinds(log) == ["tip"]
}

test "a flight isn't a drop if the logger slept through some of the push" {
  log = usual_log([feeling(50, z: 5), air(400), landing(10.0)])
  expect kinds(asleep(log, 2005, 2050)) == ["knock"]
}

const dropped: List<Stretch> = [air(300), landing(15.0)]

test "a crate that's dropped, stands and falls again has had two drops" {
  expect rows(dropped + [standing(1200), air(550), landing(28.0)]) == [
    "Drop, bottom face, 148 cm, 28.0 g, 0 bounces",
    "Drop, bottom face, 44 cm, 15.0 g, 0 bounces",
  ]
  expect rows(dropped + [standing(300), air(100), landing(5.0)])
    == ["Drop, bottom face, 44 cm, 15.0 g, 1 bounce"]
}

const fall_again: List<Stretch> = [air(400), landing(20.0)]

test "a second fall is a new drop only if the crate is seen standing flat for half a second" {
  expect heights(dropped + [standing(501)] + fall_again) == ["44 cm", "78 cm"]
  expect heights(dropped + [standing(500)] + fall_again) == ["44 cm"]
  expect heights(dropped + [feeling(900, x: 0.3, z: 0.95)] + fall_again) == ["44 cm"]
  expect heights(dropped + [standing(400), feeling(1, z: 1.3), standing(400)] + fall_again)
    == ["44 cm"]
  log = usual_log(dropped + [standing(800)] + fall_again)
  expect kinds(asleep(log, 2700, 2724)) == ["drop", "drop"]
  expect kinds(asleep(log, 2700, 2725)) == ["drop"]
}

test "a crate that has stood may be lifted before its next drop" {
  expect heights(dropped + [standing(600), feeling(400, x: 0.3, z: 0.95)] + fall_again)
    == ["44 cm", "78 cm"]
}

test "a blow with no fall joins the drop before it though the crate stood, as does its toss" {
  struck = dropped + [standing(600), feeling(50, z: 5)]
  expect rows(struck) == ["Drop, bottom face, 44 cm, 15.0 g, 1 bounce"]
  expect rows(struck + fall_again) == ["Drop, bottom face, 44 cm, 20.0 g, 2 bounces"]
}

test "a drop that leaves the crate on its side keeps that turn when it's dropped again" {
  onto_side: List<Stretch> = [air(300), feeling(20, x: -15), feeling(1, x: -1.25)]
  log = going_over(onto_side + [feeling(600, x: -1), air(400), feeling(20, x: -20)])
  expect Study(log).events.map(event => event.turn is not none) == [true, false]
  expect lines_of(Study(log)).map(line => line.ended) == ["on its right side", "on its right side"]
}
