// A fall that comes soon after a blow, which may be a drop of its own, a toss or a bounce.
import ./rules/log { Log }
import ./rules/sketch { Leg, plot }
import ./rules/study { Study }
import ./words/report { lines_of }

fn standing(ms: Int) -> Leg { :stay(ms, 0.0, 1.0) }
fn air(ms: Int) -> Leg { :stay(ms, 0.0, 0.0) }
fn landing(g: F64) -> Leg { :stay(20, 0.0, g) }

fn log_of(legs: List<Leg>) -> Log { plot([standing(2000)] + legs + [standing(2000)]) }

fn rows(legs: List<Leg>) -> List<Text> {
  lines_of(Study(log_of(legs))).map(line => {
    bounces = line.bounces.map(count => ", {count.with_noun("bounce")}") else ""
    "{line.kind}, {line.struck}, {line.height_text}, {line.peak_text}{bounces}"
  })
}

const clip = Leg.stay(10, 3.0, 1.0)

test "a crate that clips a dock and falls has had a knock and then a drop" {
  expect rows([clip, air(500), landing(25.0)])
    == ["Drop, bottom face, 123 cm, 25.0 g, 0 bounces", "Knock, left face, no free fall, 3.2 g"]
}

test "a crate that's knocked upward as it goes falls from the top of its arc" {
  expect rows([:stay(40, 3.0, 3.0), air(580), landing(25.0)]) == [
    "Drop, bottom face, 123 cm, 25.0 g, 0 bounces",
    "Knock, bottom left edge, no free fall, 4.2 g",
  ]
}
