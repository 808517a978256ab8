// A fall that comes soon after a blow, which may be a drop of its own, a toss or a bounce.
import ./rules/log { Log }
import ./rules/sketch { Leg, asleep, going_over, plot }
import ./rules/study { Study }
import ./words/report { lines_of }

fn standing(ms: Int) -> Leg { :stay(ms, 0.0, 1.0) }
fn air(ms: Int) -> Leg { :stay(ms, 0.0, 0.0) }
fn landing(g: F64) -> Leg { :stay(20, 0.0, g) }

fn log_of(legs: List<Leg>) -> Log { plot([standing(2000)] + legs + [standing(2000)]) }

fn rows(legs: List<Leg>) -> List<Text> {
  lines_of(Study(log_of(legs))).map(line => {
    bounces = line.bounces.map(count => ", {count.with_noun("bounce")}") else ""
    "{line.kind}, {line.struck}, {line.height_text}, {line.peak_text}{bounces}"
  })
}

const clip = Leg.stay(10, 3.0, 1.0)

test "a crate that clips a dock and falls has had a knock and then a drop" {
  expect rows([clip, air(500), landing(25.0)])
    == ["Drop, bottom face, 123 cm, 25.0 g, 0 bounces", "Knock, left face, no free fall, 3.2 g"]
}

test "a crate that's knocked upward as it goes falls from the top of its arc" {
  expect rows([:stay(40, 3.0, 3.0), air(580), landing(25.0)]) == [
    "Drop, bottom face, 123 cm, 25.0 g, 0 bounces",
    "Knock, bottom left edge, no free fall, 4.2 g",
  ]
}

fn kinds(log: Log) -> List<Text> { Study(log).events.map(event => event.kind.name) }
fn kinds_of(legs: List<Leg>) -> List<Text> { kinds(log_of(legs)) }

fn heights(legs: List<Leg>) -> List<Text> {
  Study(log_of(legs)).events.filter_map(event => event.height()?.text(:centimeters))
}

fn falls_after(legs: List<Leg>) -> Bool { not heights(legs + [air(500), landing(25.0)]).is_empty() }

test "the flight has to last over 300 ms" {
  expect kinds_of([clip, air(300), landing(25.0)]) == ["knock"]
  expect heights([clip, air(301), landing(25.0)]) == ["44 cm"]
}

test "the crate has to have stood flat in the 50 ms before the first blow" {
  expect falls_after([:stay(49, 0.3, 0.95), clip]) and falls_after([:stay(900, 0.2, 1.0), clip])
  expect not falls_after([:stay(50, 0.3, 0.95), clip])
  expect not falls_after([:stay(50, 0.3, 0.95), clip, standing(200), clip])
}

test "no blow may have reached the limit" {
  expect falls_after([:stay(10, 48.9, 1.0)]) and not falls_after([:stay(10, 49.0, 1.0)])
  expect not falls_after([clip, standing(30), :stay(10, 49.0, 1.0), standing(200), clip])
}

test "the climb has to be under a quarter of the flight" {
  expect heights([:stay(62, 0.0, 3.0), air(500), landing(25.0)]) == ["69 cm"]
  expect not falls_after([:stay(50, 0.0, 3.5)])
}

test "every blow's push counts, and so does a softer one around them" {
  lift = Leg.stay(40, 0.0, 3.0)
  expect heights([lift, standing(30), clip, air(580), landing(25.0)]) == ["123 cm"]
  expect not falls_after([lift, standing(each(30, 700)), lift])
  expect not falls_after([:stay(200, 0.0, 2.0), standing(20), clip])
  expect not falls_after([clip, :stay(200, 0.0, 2.0), clip])
  expect not falls_after([clip, :stay(95, 0.0, 2.4)])
}

test "a crate that's clipped twice on its way has still had a drop, which has its own bounces" {
  between = each(standing(200), air(100))
  expect rows([clip, between, clip, air(500), landing(25.0), air(400), landing(9.0)])
    == ["Drop, bottom face, 123 cm, 25.0 g, 1 bounce", "Knock, left face, no free fall, 3.2 g"]
}

test "a crate that lies on its side is pushed up through that side" {
  lying: List<Leg> = [:ramp(3000, -1.0, 0.0), :stay(9000, -1.0, 0.0)]
  expect falls_after(lying + [:stay(50, -1.0, 5.0)])
  expect not falls_after(lying + [:stay(50, -5.0, 0.0)])
}

test "the bounce of a toss or a short fall isn't a drop, whichever side the crate lands on" {
  flown: List<Leg> = each([:stay(50, 0.0, 5.0), air(600)], [clip, air(280)])
  (x, z) = each((0.0, 10.0), (-10.0, 0.0), (0.0, -10.0))
  expect not falls_after(flown + [:stay(20, x, z)])
}

// Near its end, a swing can pull as if the crate stood on its top, or hard enough to be a blow.
test "the bounce of a topple isn't a drop" {
  start: List<Leg> = each([:ramp(3000, -0.44, 0.9)], [:stay(20, 20.0, 1.0), :stay(1, -0.1, 0.7)])
  swing = Leg.ramp(600, -0.1, each(-1.0, -2.7))
  log = going_over(start + [swing, :stay(20, -30.0, 0.0), air(350), :stay(20, -9.0, 0.0)])
  expect kinds(log) == ["tip"]
}

test "a flight isn't a drop if the logger slept through some of the push" {
  log = log_of([:stay(50, 0.0, 5.0), air(400), landing(10.0)])
  expect kinds(asleep(log, 2005, 2050)) == ["knock"]
}

const dropped: List<Leg> = [air(300), landing(15.0)]

test "a crate that's dropped, stands and falls again has had two drops" {
  expect rows(dropped + [standing(1200), air(550), landing(28.0)]) == [
    "Drop, bottom face, 148 cm, 28.0 g, 0 bounces",
    "Drop, bottom face, 44 cm, 15.0 g, 0 bounces",
  ]
  expect rows(dropped + [standing(300), air(100), landing(5.0)])
    == ["Drop, bottom face, 44 cm, 15.0 g, 1 bounce"]
}

const fall_again: List<Leg> = [air(400), landing(20.0)]

test "the crate has to stand flat for a whole half second, with the logger watching" {
  expect heights(dropped + [standing(501)] + fall_again) == ["44 cm", "78 cm"]
  expect heights(dropped + [standing(500)] + fall_again) == ["44 cm"]
  expect heights(dropped + [:stay(900, 0.3, 0.95)] + fall_again) == ["44 cm"]
  expect heights(dropped + [standing(400), :stay(1, 0.0, 1.3), standing(400)] + fall_again)
    == ["44 cm"]
  log = log_of(dropped + [standing(800)] + fall_again)
  expect kinds(asleep(log, 2700, 2724)) == ["drop", "drop"]
  expect kinds(asleep(log, 2700, 2725)) == ["drop"]
}

test "a crate that has stood may be lifted before its next drop" {
  expect heights(dropped + [standing(600), :stay(400, 0.3, 0.95)] + fall_again)
    == ["44 cm", "78 cm"]
}

test "a blow with no fall still joins the drop, and so does the toss that it gives" {
  struck = dropped + [standing(600), :stay(50, 0.0, 5.0)]
  expect rows(struck) == ["Drop, bottom face, 44 cm, 15.0 g, 1 bounce"]
  expect rows(struck + fall_again) == ["Drop, bottom face, 44 cm, 20.0 g, 2 bounces"]
}

test "a drop that leaves the crate on its side keeps that turn when it's dropped again" {
  onto_side: List<Leg> = [air(300), :stay(20, -15.0, 0.0), :stay(1, -1.25, 0.0)]
  log = going_over(onto_side + [:stay(600, -1.0, 0.0), air(400), :stay(20, -20.0, 0.0)])
  expect Study(log).events.map(event => event.turn is not none) == [true, false]
  expect lines_of(Study(log)).map(line => line.ended) == ["on its right side", "on its right side"]
}
