// What the page says of a crate that turned over while its logger slept, or just before.
import test_tabs { css }
import ./rules/custody { Custody, Handover, usual_margin }
import ./rules/log { hour }
import ./testing/cabinet { topple_from }
import ./testing/logs { Stretch, air, feeling, file_of, no_samples, standing, study_of }
import ./testing/page { hand_over, opened, warnings }
import ./words/report { lines_of }

with test_tabs

const six_hours = no_samples(21_600_000)

// Each of these has 100 samples a second.
const minute_upright = standing(60_000).every(10)
const minute_on_left = feeling(60_000, x: 1).every(10)
const minute_on_right = feeling(60_000, x: -1).every(10)

// Each event in order of time, if A has the crate from 09:00 and B from 12:00.
fn story(stretches: [Stretch]) -> List<Text> {
  handovers = [Handover { time: -hour, holder: "A" }, Handover { time: 2 * hour, holder: "B" }]
  lines_of(study_of(file_of(stretches)), Custody(handovers, usual_margin))
    .sorted_by(line => line.position)
    .map(line => "{line.kind}, {line.height_text}, {line.peak_text}, {line.ended}, {line.holders}")
}

const found_on_left = "Unseen turn, can't tell, , on its left side, A or B"

fn woken_by_knock(lying: Stretch) -> List<Stretch> {
  [minute_upright, six_hours, lying, feeling(20, x: 9), minute_on_left]
}

test "a crate that's already lying there when it's knocked turned in the gap" {
  lying = each(feeling(90, x: 1), feeling(30_000, x: 0.94, z: 0.34))
  expect story(woken_by_knock(lying))
    == [found_on_left, "Knock, no free fall, 9.0 g, on its left side, B"]
}

test "a crate that's still standing after a knock turned in the gap that follows" {
  knocked: List<Stretch> = [standing(2000), feeling(20, x: 8, z: 1), standing(50)]
  expect story(knocked + [six_hours, minute_on_left])
    == ["Knock, no free fall, 8.1 g, upright, A", found_on_left]
}

test "a logger that wakes in the swing, or at the blow, has seen a tip" {
  (from, height) = each((6420, "no free fall"), (6400, "no free fall"), (6700, "can't tell"))
  expect story([minute_upright, six_hours] + topple_from(from) + [minute_on_right])
    == ["Tip, {height}, 18.8 g, on its right side, B"]
}

test "a blow that shows another side for an instant doesn't hide the turn before it" {
  flash = each(standing(2), feeling(2, x: -1))
  knocked: List<Stretch> = [feeling(90, x: 1), feeling(20, x: 9), flash, minute_on_left]
  expect story([standing(2000), six_hours] + knocked)
    == [found_on_left, "Knock, no free fall, 9.0 g, on its left side, B"]
}

test "a sight of the old side after a gap is taken as it is, if no blow explains it" {
  rocked: List<Stretch> = [feeling(300, x: 1), standing(300), minute_on_left]
  expect story([standing(2000), six_hours] + rocked)
    == ["Gentle turn, no free fall, , on its left side, B"]
}

test "a few samples that noise puts in a line aren't a swing" {
  drifting = List.filled_by(each(2, 3, 5), i => feeling(10, x: 1, z: F64(i) / 200.0).every(10))
  expect story([standing(2000), six_hours] + drifting + [feeling(20, x: 9), minute_on_left])
    == [found_on_left, "Knock, can't tell, 9.0 g, on its left side, B"]
}

test "the rise of a blow that wakes the logger isn't the crate lying still" {
  rise = List.filled_by(60, i => feeling(1, x: F64(i) / 24.0))
  glimpse: List<Stretch> = [feeling(20, x: 1).every(20)]
  expect story(
    [standing(2000), six_hours] + each(rise, glimpse) + [feeling(20, x: 9), minute_on_left]
  ) == ["Tip, can't tell, 9.0 g, on its left side, B"]
}

test "a knock that's cleared leaves the turn to a landing after the gap, but not to one before" {
  leaning = feeling(30_000, x: -0.94, z: 0.34)
  knocked: List<Stretch> = [feeling(20, x: -6, z: -8), minute_on_right]
  knock = "Knock, no free fall, 10.0 g, on its right side, B"
  expect story([standing(2000), six_hours] + topple_from(6420) + [leaning] + knocked)
    == ["Tip, no free fall, 18.8 g, on its right side, B", knock]
  expect story([standing(2000), feeling(20, x: 8, z: 1), six_hours, leaning] + knocked) == [
    "Knock, no free fall, 8.1 g, upright, A",
    "Unseen turn, can't tell, , on its right side, A or B",
    knock,
  ]
}

test "a crate that's seen propped on its new side went over in the gap, though it then slips flat" {
  slip = List.filled_by(300, i => feeling(1, x: -0.9, z: 0.44 - F64(i) / 700.0))
  landing: List<Stretch> = [feeling(20, x: -6, z: -8), minute_on_right]
  expect story([standing(2000), six_hours] + slip + landing)
    == ["Tip, no free fall, 10.0 g, on its right side, B"]
  expect story([standing(2000), six_hours, feeling(90, x: -0.9, z: 0.44)] + slip + landing) == [
    "Unseen turn, can't tell, , on its right side, A or B",
    "Knock, no free fall, 10.0 g, on its right side, B",
  ]
}

test "a dead sensor's time is a gap to have turned in too" {
  dead = air(360 * 60_000).every(60_000)
  knocked: List<Stretch> = [feeling(90, x: 1), feeling(20, x: 9), minute_on_left]
  expect story([minute_upright, dead] + knocked)
    == [found_on_left, "Knock, no free fall, 9.0 g, on its left side, B"]
}

test "the page blames neither holder alone for a turn in a gap, and clears neither of it" {
  tab = opened(file_of(woken_by_knock(feeling(90, x: 1))))
  hand_over(tab, "2026-12-03 09:00, A\n2026-12-03 12:00, B")
  expect tab.texts(css("h1")) == ["Struck on its left face"]
  expect warnings(tab)[0] == "For 1 event, the log can't tell whether the crate fell."
  expect tab.texts(css(".report tbody tr > :last-child")) == ["B", "A or B"]

  // These are each holder's drops, tips, other blows and disputed events.
  expect tab.texts(css(".custody tbody tr > *")).chunks(10).map(cells => cells[4..8].join(" "))
    == ["0 0 0 1", "0 0 1 1"]
}

const toppled_briefly = topple_from(0) + [feeling(300, x: -1)]
const tip = "Tip, no free fall, 18.8 g, on its right side, A"

test "a cabinet that topples, and is stood up while the logger sleeps, has tipped and turned back" {
  expect story(toppled_briefly + [six_hours, standing(60_000).every(1000)])
    == [tip, "Unseen turn, can't tell, , upright, A or B"]
  expect story(toppled_briefly + [no_samples(600_000), standing(13 * 600_000).every(600_000)])
    == [tip, "Gentle turn, no free fall, , upright, A"]
}

test "one sample of a side counts as the logger sleeps, but only within 0.2 g of flat" {
  for (z, kinds) in [(0.2, "Tip, Unseen turn"), (0.201, "Knock")] {
    stretches = topple_from(0) + [feeling(1, x: -1, z: z), six_hours, standing(60_000).every(1000)]
    expect lines_of(study_of(file_of(stretches))).map(line => line.kind).join(", ") == kinds
  }
}

test "how a cabinet ended up is unknown if the log ends 300 ms after it toppled" {
  expect story(toppled_briefly) == ["Knock, no free fall, 18.8 g, unknown, A"]
}

test "a slow logger's one sample of a side counts" {
  an_hour = standing(6 * 600_000).every(600_000)
  rolled = [(1.0, 0.0), (0.0, -1.0), (-1.0, 0.0)].map(
    ((x, z)) => feeling(600_000, x: x, z: z).every(600_000)
  )
  tab = opened(file_of([an_hour] + rolled + [an_hour]))
  expect tab.texts(css(".report tbody tr > :nth-child(2)")) == List.filled(4, "Gentle turn")
  expect tab.texts(css(".report tbody tr > :last-child"))
    == ["on its left side", "upside down", "on its right side", "upright"]
  expect tab.texts(css(".totals dd"))[5] == "30 min"
}

test "one sample of a side counts if the next sample is a minute later or more" {
  for (step, expected) in [
    (3_600_000, "Unseen turn, upside down; Unseen turn, upright"),
    (60_000, "Gentle turn, upside down; Gentle turn, upright"),
    (59_999, ""),
    (1000, ""),
  ] {
    five: List<Stretch> = [
      standing(2 * step).every(step),
      feeling(step, z: -1).every(step),
      standing(2 * step).every(step),
    ]
    lines = lines_of(study_of(file_of(five)))
    expect lines.map(line => "{line.kind}, {line.ended}").join("; ") == expected
  }
}
