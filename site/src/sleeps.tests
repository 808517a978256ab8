// What the page says of a crate that turned over while its logger slept, or just before.
import test_tabs { css }
import ./rules/custody { Custody, Handover, usual_margin }
import ./rules/log { hour }
import ./testing/page { hand_over, opened, warnings }
import ./words/report { lines_of }
import ./written { Piece, file_of, standing, study_of }

with test_tabs

const upright = "0,0,1"
const on_left = "1,0,0"
const on_right = "-1,0,0"
const six_hours = Piece.silence(21_600_000)

fn minute_of(cells: Str) -> Piece { :rows(6000, 10, cells) }

// Each event in order of time, if A has the crate from 09:00 and B from 12:00.
fn story(pieces: List<Piece>) -> List<Text> {
  handovers = [Handover { time: -hour, holder: "A" }, Handover { time: 2 * hour, holder: "B" }]
  lines_of(study_of(file_of(pieces)), Custody(handovers, usual_margin))
    .sorted_by(line => line.position)
    .map(line => "{line.kind}, {line.height_text}, {line.peak_text}, {line.ended}, {line.holders}")
}

const found_on_left = "Unseen turn, can't tell, , on its left side, A or B"

fn woken_by_knock(lying: Piece) -> List<Piece> {
  [minute_of(upright), six_hours, lying, :stay(20, "9,0,0"), minute_of(on_left)]
}

test "a crate that's already lying there when it's knocked turned in the gap" {
  lying = each(Piece.stay(90, on_left), :stay(30_000, "0.94,0,0.34"))
  expect story(woken_by_knock(lying))
    == [found_on_left, "Knock, no free fall, 9.0 g, on its left side, B"]
}

test "so did one that's still standing after a knock" {
  knocked: List<Piece> = [standing, :stay(20, "8,0,1"), :stay(50, upright)]
  expect story(knocked + [six_hours, minute_of(on_left)])
    == ["Knock, no free fall, 8.1 g, upright, A", found_on_left]
}

test "a logger that wakes in the swing, or at the blow, has seen a tip" {
  (from, height) = each((6420, "no free fall"), (6400, "no free fall"), (6700, "can't tell"))
  expect story([minute_of(upright), six_hours, :topple(from), minute_of(on_right)])
    == ["Tip, {height}, 18.8 g, on its right side, B"]
}

test "a blow that shows another side for an instant doesn't hide the turn before it" {
  flash = Piece.stay(2, each(upright, on_right))
  knocked: List<Piece> = [:stay(90, on_left), :stay(20, "9,0,0"), flash, minute_of(on_left)]
  expect story([standing, six_hours] + knocked)
    == [found_on_left, "Knock, no free fall, 9.0 g, on its left side, B"]
}

test "with no blow to explain it, a sight of the old side after the gap is taken as it is" {
  rocked: List<Piece> = [:stay(300, on_left), :stay(300, upright), minute_of(on_left)]
  expect story([standing, six_hours] + rocked)
    == ["Gentle turn, no free fall, , on its left side, B"]
}

test "a few samples that noise puts in a line aren't a swing" {
  drifting = List.filled_by(each(2, 3, 5), i => Piece.rows(1, 10, "1,0,{F64(i) / 200.0}"))
  expect story([standing, six_hours] + drifting + [:stay(20, "9,0,0"), minute_of(on_left)])
    == [found_on_left, "Knock, can't tell, 9.0 g, on its left side, B"]
}

test "the rise of a blow that wakes the logger isn't the crate lying still" {
  rise = List.filled_by(60, i => Piece.stay(1, "{F64(i) / 24.0},0,0"))
  glimpse: List<Piece> = [:rows(1, 20, on_left)]
  expect story(
    [standing, six_hours] + each(rise, glimpse) + [:stay(20, "9,0,0"), minute_of(on_left)]
  ) == ["Tip, can't tell, 9.0 g, on its left side, B"]
}

test "a knock that's cleared leaves the turn to a landing after the gap, but not to one before" {
  leaning = Piece.stay(30_000, "-0.94,0,0.34")
  knocked: List<Piece> = [:stay(20, "-6,0,-8"), minute_of(on_right)]
  knock = "Knock, no free fall, 10.0 g, on its right side, B"
  expect story([standing, six_hours, :topple(6420), leaning] + knocked)
    == ["Tip, no free fall, 18.8 g, on its right side, B", knock]
  expect story([standing, :stay(20, "8,0,1"), six_hours, leaning] + knocked) == [
    "Knock, no free fall, 8.1 g, upright, A",
    "Unseen turn, can't tell, , on its right side, A or B",
    knock,
  ]
}

test "a crate that's seen propped on its new side went over in the gap, though it then slips flat" {
  slip = List.filled_by(300, i => Piece.stay(1, "-0.9,0,{0.44 - F64(i) / 700.0}"))
  landing: List<Piece> = [:stay(20, "-6,0,-8"), minute_of(on_right)]
  expect story([standing, six_hours] + slip + landing)
    == ["Tip, no free fall, 10.0 g, on its right side, B"]
  expect story([standing, six_hours, :stay(90, "-0.9,0,0.44")] + slip + landing) == [
    "Unseen turn, can't tell, , on its right side, A or B",
    "Knock, no free fall, 10.0 g, on its right side, B",
  ]
}

test "a dead sensor's time is a gap to have turned in too" {
  dead = Piece.rows(360, 60_000, "0,0,0")
  knocked: List<Piece> = [:stay(90, on_left), :stay(20, "9,0,0"), minute_of(on_left)]
  expect story([minute_of(upright), dead] + knocked)
    == [found_on_left, "Knock, no free fall, 9.0 g, on its left side, B"]
}

test "the page blames neither holder alone for a turn in a gap, and clears neither of it" {
  tab = opened(file_of(woken_by_knock(:stay(90, on_left))))
  hand_over(tab, "2026-12-03 09:00, A\n2026-12-03 12:00, B")
  expect tab.texts(css("h1")) == ["Struck on its left face"]
  expect warnings(tab)[0] == "For 1 event, the log can't tell whether the crate fell."
  expect tab.texts(css(".report tbody tr > :last-child")) == ["B", "A or B"]

  // These are each holder's drops, tips, other blows and disputed events.
  expect tab.texts(css(".custody tbody tr > *")).chunks(10).map(cells => cells[4..8].join(" "))
    == ["0 0 0 1", "0 0 1 1"]
}

const toppled: List<Piece> = [:topple(0), :stay(300, on_right)]
const tip = "Tip, no free fall, 18.8 g, on its right side, A"

test "a cabinet that topples, and is stood up while the logger sleeps, has tipped and turned back" {
  expect story(toppled + [six_hours, :rows(60, 1000, upright)])
    == [tip, "Unseen turn, can't tell, , upright, A or B"]
  expect story(toppled + [:silence(600_000), :rows(13, 600_000, upright)])
    == [tip, "Gentle turn, no free fall, , upright, A"]
}

test "it has to be lying flat, to within 0.2 g, but one sample will do" {
  for (cells, kinds) in [("-1,0,0.2", "Tip, Unseen turn"), ("-1,0,0.201", "Knock")] {
    pieces: List<Piece> = [:topple(0), :stay(1, cells), six_hours, :rows(60, 1000, upright)]
    expect lines_of(study_of(file_of(pieces))).map(line => line.kind).join(", ") == kinds
  }
}

test "but how it ended up is unknown if the log ends there" {
  expect story(toppled) == ["Knock, no free fall, 18.8 g, unknown, A"]
}

test "a slow logger's one sample of a side counts" {
  an_hour = Piece.rows(6, 600_000, upright)
  rolled = [on_left, "0,0,-1", on_right].map(cells => Piece.rows(1, 600_000, cells))
  tab = opened(file_of([an_hour] + rolled + [an_hour]))
  expect tab.texts(css(".report tbody tr > :nth-child(2)")) == List.filled(4, "Gentle turn")
  expect tab.texts(css(".report tbody tr > :last-child"))
    == ["on its left side", "upside down", "on its right side", "upright"]
  expect tab.texts(css(".totals dd"))[5] == "30 min"
}

test "it counts if the next sample is a minute later or more" {
  for (step, expected) in [
    (3_600_000, "Unseen turn, upside down; Unseen turn, upright"),
    (60_000, "Gentle turn, upside down; Gentle turn, upright"),
    (59_999, ""),
    (1000, ""),
  ] {
    five: List<Piece> = [:rows(2, step, upright), :rows(1, step, "0,0,-1"), :rows(2, step, upright)]
    lines = lines_of(study_of(file_of(five)))
    expect lines.map(line => "{line.kind}, {line.ended}").join("; ") == expected
  }
}
