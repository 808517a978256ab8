// What the page says of who had the crate.
import csv
import test_tabs { BrowserTab, css, open_tab, role, wait }
import ./testing/logs { Stretch, air, feeling, four_hours_with, no_samples, standing }
import ./testing/page {
  account_text, after_a, downloaded, hand_over, handovers_box, margin_box, open_log, opened,
  set_range, turned_unseen,
}

with test_tabs

const knock: List<Stretch> = [feeling(20, x: 8, z: 1)]

// Four hours of standing, with these stretches at noon.
fn at_noon(stretches: List<Stretch>, early_ms: Int = 0, range: Int = 50) -> Text {
  four_hours_with([(7_200_000 - early_ms, stretches)], range)
}

// The report's last column, which has to be the same in the download.
fn who(tab: BrowserTab) -> List<Text> {
  shown = tab.texts(css(".report tr > :last-child"))
  expect shown == csv.rows(downloaded(tab), ',').map(cells => cells[cells.size - 1])
  expect shown[0] == "Who had it"
  shown[1..]
}

// Each holder's row.
fn table(tab: BrowserTab) -> List<Text> {
  tab.texts(css(".custody tbody tr > *")).chunks(10).map(cells => cells.join(" | "))
}

test "the first example comes with its handovers" {
  tab = open_tab("/")
  expect tab.texts(css(".custody thead th")).join(" | ")
    == "Holder | Recorded | Not recorded | Not upright | Drops | Tips | Other blows | Disputed | Highest drop | Highest peak"
  expect table(tab) == [
    "Not stated | 7 h | Never | Never | 0 | 0 | 0 | 0 | none | none",
    "Road carrier | 3 d 4 h | Never | Never | 1 | 0 | 1 | 0 | 15 cm | 15.5 g",
    "Warehouse | 3 d 14 h | Never | 2 d 14 h | 0 | 1 | 1 | 1 | none | 31.6 g",
    "Delivery firm | 6 d 3 h | Never | 5 min 3 s | 1 | 0 | 1 | 2 | 92 cm | at least 65.8 g",
    "Customer | 20 h | Never | Never | 0 | 0 | 0 | 1 | none | none",
  ]

  expect tab.texts(css(".custody li")) == [
    "2026-11-02 13:00, Road carrier",
    "2026-11-05 17:00, Warehouse",
    "2026-11-09 07:00, Delivery firm",
    "2026-11-15 10:00, Customer",
  ]

  expect tab.texts(css(".custody > p"))[0].starts_with("The margin is 15 minutes.")
  expect who(tab) == [
    "Delivery firm", "Warehouse", "Delivery firm or Customer", "Road carrier", "Warehouse",
    "Road carrier", "Delivery firm", "Warehouse or Delivery firm",
  ]
}

fn finding(tab: BrowserTab) -> Text { tab.texts(css(".finding"))[0] }
fn lane(tab: BrowserTab) -> List<Text> { tab.texts(css("#holders .band")) }

test "the line under the headline names the worst event's holder, and an account its own" {
  tab = open_tab("/")
  expect account_text(tab).ends_with("as part of the same event. Who had it: Delivery firm.")
  tab.click("Later event")
  expect account_text(tab).ends_with("Who had it is disputed: Delivery firm or Customer.")
  expect finding(tab).ends_with("65.8 g. Who had it: Delivery firm. Watch it happen")
}

test "the chart's lane has each holder in view, at the right time" {
  tab = open_tab("/")
  holders: List<Text> = ["Not stated", "Road carrier", "Warehouse", "Delivery firm", "Customer"]
  expect tab.count(css("#holders .band")) == 5 and tab.texts(css(".swatch.holder")) == holders

  // The warehouse has it from 83 hours into the log's 336, until 169.
  (all, band) =
    (tab.bounding_box(css("#holders")), tab.bounding_box(css(".band", text: "Warehouse")))
  expect (336.0 * (band.x - all.x) / all.width).is_near(83.0, 0.5)
  expect (336.0 * band.width / all.width).is_near(86.0, 0.5)
  tab.click("Hour")
  wait(2s)
  expect lane(tab) == ["Delivery firm"]
}

test "an unseen turn names everyone who had the crate in its gap" {
  tab = turned_unseen()
  expect who(tab) == ["A or B or C"] and lane(tab) == ["A", "B", "C"]
  expect table(tab) == [
    "A | 59 min 59 s | 1 h | Never | 0 | 0 | 0 | 1 | can't tell | none",
    "B | Never | 2 h | Never | 0 | 0 | 0 | 1 | not recorded | not recorded",
    "C | 59 s | 4 h 59 min | 59 s | 0 | 0 | 0 | 1 | can't tell | none",
    "D | Never | Never | Never | 0 | 0 | 0 | 0 | not recorded | not recorded",
  ]

  expect finding(tab).ends_with(
    "The worst event was the unseen turn on Day 1, 07:00. Who had it is disputed: A or B or C."
  )
}

test "with no margin, none of the first example's events is disputed" {
  tab = open_tab("/")
  hand_over(tab, margin: "0")
  expect table(tab) == [
    "Not stated | 7 h | Never | Never | 0 | 0 | 0 | 0 | none | none",
    "Road carrier | 3 d 4 h | Never | Never | 1 | 0 | 1 | 0 | 15 cm | 15.5 g",
    "Warehouse | 3 d 14 h | Never | 2 d 14 h | 0 | 1 | 1 | 0 | none | 31.6 g",
    "Delivery firm | 6 d 3 h | Never | 5 min 3 s | 2 | 0 | 1 | 0 | 92 cm | at least 65.8 g",
    "Customer | 20 h | Never | Never | 0 | 0 | 0 | 0 | none | none",
  ]

  expect tab.texts(css(".custody > p"))[0].starts_with("The margin is 0 minutes.")
  expect who(tab) == [
    "Delivery firm", "Warehouse", "Delivery firm", "Road carrier", "Warehouse", "Road carrier",
    "Delivery firm", "Delivery firm",
  ]
}

test "emptying the handovers takes away all that's said of holders, and changes nothing else" {
  tab = open_tab("/")
  (cells, totals) = (tab.texts(css(".report tbody tr > *")), tab.texts(css(".totals dd")))
  saved = csv.rows(downloaded(tab), ',')
  hand_over(tab, "")
  expect tab.texts(css(".report tbody tr > *")) == cells.chunks(9).list().flat_map(row => row[..8])
  expect csv.rows(downloaded(tab), ',').map(row => row.join("|"))
    == saved.map(row => row[..8].join("|"))
  expect tab.texts(css(".totals dd")) == totals
  expect not tab.screen().contains("Who had") and not tab.screen().contains("Warehouse")
  expect tab.count(css("#holders, .custody")) == 0
}

test "a report that was sorted by holder has the worst first again once there are none" {
  tab = open_tab("/")
  ranks = css(".report tbody .rank")
  tab.click("Who had it")
  expect tab.texts(ranks).join(" ") == "1 7 3 4 6 2 5 8"
  hand_over(tab, "")
  expect tab.texts(ranks).join(" ") == "1 2 3 4 5 6 7 8"
  tab.resize(390, 800)
  expect not tab.has_text(css(".report"), "Who had it")
}

test "a knock is disputed just if someone else had the crate within the margin" {
  set_time_limit(120s)
  tab = opened(at_noon(knock))
  for (lines, holders) in [
    (after_a(["11:45, B"]), "B"),
    (after_a(["11:45:01, B"]), "A or B"),
    (after_a(["12:15, B"]), "A or B"),
    (after_a(["13:00+01:00, B"]), "A or B"),
    (after_a(["12:15:01, B"]), "A"),
    (after_a(["12:00, a"]), "A"),
    (after_a(["11:55, B", "12:05, A"]), "A or B"),
    ("2026-12-03 12:10, B", "Not stated or B"),
  ] {
    hand_over(tab, lines)
    expect who(tab) == [holders]
  }
}

test "a holder has one row, however often and in whatever case they're named" {
  tab = opened(at_noon(knock))
  hand_over(tab, after_a(["12:00, a"]))
  expect table(tab) == ["A | 4 h | Never | Never | 0 | 0 | 1 | 0 | none | 8.1 g"]
  hand_over(tab, after_a(["11:55, B", "12:05, A"]))
  expect table(tab) == [
    "A | 3 h 50 min | Never | Never | 0 | 0 | 0 | 1 | none | none",
    "B | 10 min | Never | Never | 0 | 0 | 0 | 1 | none | none",
  ]
}

test "Not stated has a row with no time if a margin reaches back before the first handover" {
  tab = opened(at_noon(knock))
  hand_over(tab, after_a([]), "121")
  expect table(tab) == [
    "Not stated | Never | Never | Never | 0 | 0 | 0 | 1 | not recorded | not recorded",
    "A | 4 h | Never | Never | 0 | 0 | 0 | 1 | none | none",
  ]
}

test "a drop that spans a handover is one drop, and neither holder's" {
  tab = opened(at_noon([air(400), feeling(20, z: 20), air(200), feeling(20, z: 8)], early_ms: 500))
  hand_over(tab, after_a(["12:00, B"]), "0")
  expect tab.texts(css(".report tbody tr > *"))[4..]
    == ["78 cm", "20.0 g", "1", "upright", "A or B"]
  expect tab.texts(css(".totals dd"))[0] == "1"
  expect table(tab) == [
    "A | 2 h | Never | Never | 0 | 0 | 0 | 1 | none | none",
    "B | 2 h | Never | Never | 0 | 0 | 0 | 1 | none | none",
  ]
}

test "a highest figure is a minimum if even a lesser one is" {
  two_drops: List<Stretch> = [
    air(400),
    feeling(20, x: 11, y: 11, z: 11),
    standing(9000),
    no_samples(5000),
    air(200),
    feeling(20, z: 16),
  ]

  tab = opened(at_noon(two_drops, range: 16))
  hand_over(tab, after_a([]))
  cells = tab.texts(css(".report tbody tr > *"))
  expect cells[4..6] + cells[13..15] == ["at least 19 cm", "at least 16.0 g", "78 cm", "19.1 g"]
  expect table(tab)
    == ["A | 4 h | Never | Never | 2 | 0 | 0 | 0 | at least 78 cm | at least 19.0 g"]
  set_range(tab, "50")
  expect table(tab) == ["A | 4 h | Never | Never | 2 | 0 | 0 | 0 | at least 78 cm | 19.1 g"]
}

const woken: List<Stretch> = [feeling(20, x: 3, z: 1), no_samples(800), feeling(20, z: 40)]

test "a holder whose own knock may have been a fall isn't cleared of a drop" {
  tab = opened(at_noon(woken))
  hand_over(tab, after_a([]))
  expect tab.texts(css(".report tbody tr > *"))[4..6] == ["can't tell", "40.0 g"]
  expect table(tab) == ["A | 4 h | Never | Never | 0 | 0 | 1 | 0 | can't tell | 40.0 g"]
}

test "a knock that may hide a fall makes only its own holder's highest drop a minimum" {
  dropped: List<Stretch> = [standing(5000), air(400), feeling(20, z: 20)]
  tab = opened(at_noon(woken + dropped + dropped))
  hand_over(tab, after_a(["12:00:09, B"]), "0")
  expect table(tab) == [
    "A | 2 h | Never | Never | 1 | 0 | 1 | 0 | at least 78 cm | 40.0 g",
    "B | 1 h 59 min | Never | Never | 1 | 0 | 0 | 0 | 78 cm | 20.0 g",
  ]
}

test "refusing handovers gives the line and the reason, keeps the typing, and changes nothing" {
  set_time_limit(120s)
  tab = opened(at_noon(knock))
  lines = after_a(["11:45, B"])
  hand_over(tab, lines)
  for (third, margin, reason) in [
    ("2026-02-30 09:00, C", "60", "Line 3 has a date that doesn't exist."),
    ("2026-12-03 13:00,", "60", "Line 3 has no name."),
    ("Day 1, 13:00, C", "60", "Line 3 gives a day's number, but this log has dates."),
    ("2026-12-03 12:45+01:00, C", "60", "Line 3 has the same time as line 2."),
    ("2026-12-03 12:00, C", "721", "The margin has to be a whole number"),
    ("2026-12-03 12:00, C", "2.5", "The margin has to be a whole number"),
  ] {
    hand_over(tab, "{lines}\n{third}", margin)
    expect tab.texts(role(:alert))[0].starts_with(reason)
    expect tab.value(handovers_box) == "{lines}\n{third}" and tab.value(margin_box) == margin
    tab.click("Cancel")
    expect who(tab) == ["B"]
  }

  tab.click(role(:button, "Handovers"))
  expect tab.value(handovers_box) == lines and tab.value(margin_box) == "15"
}

test "handovers outlast Change and a file that's refused, but not another log" {
  set_time_limit(120s)
  tab = opened(at_noon(knock))
  hand_over(tab, after_a(["13:00, Crates, Inc."]), "60")
  set_range(tab, "16")
  open_log(tab, "nonsense")
  tab.click("Cancel")
  expect who(tab) == ["A or Crates, Inc."] and account_text(tab).ends_with(": A or Crates, Inc.")

  if each(true, false) {
    open_log(tab, "0,0,0,1\n1,0,0,1\n")
  } else {
    tab.type("Example", "Dented, but never dropped")
  }

  expect not tab.screen().contains("Who had")
  tab.click(role(:button, "Handovers"))
  expect tab.value(handovers_box) == "" and tab.value(margin_box) == "15"
}

test "50 holders with the longest names are all listed, and fit a phone and a sheet of paper" {
  set_time_limit(120s)
  tab = open_tab("/")
  names = List.filled_by(50, i => "{i.zero_pad(2)}{"W".repeat(38)}")
  lines = List.filled_by(50, i => "2026-11-12 02:{i.zero_pad(2)}, {names[i]}")
  hand_over(tab, lines.join("\n"))
  expect tab.texts(css(".custody tbody b"))[1..] == names and tab.texts(css(".custody li")) == lines
  expect who(tab)[0] == names[2..33].join(" or ")

  // These are a phone, upright and on its side, and what an A4 sheet has room for.
  for (width, is_printing) in [(360, false), (844, false), (718, true)] {
    tab.resize(width, 800)
    tab.set_printing(is_printing)
    expect not tab.overflows_horizontally(css("html"))
    for table in [css(".report table"), css(".custody table")] {
      bounds = tab.bounding_box(table)
      expect bounds.x + bounds.width <= F64(width)
    }
  }

  expect tab.count(css(".custody tbody tr")) == 51
    and tab.has_text(css(".custody"), "The margin is")
}

test "a spreadsheet gets a name's accents, and doesn't run it as a formula" {
  tab = opened(at_noon(knock))
  hand_over(tab, after_a(["11:00, =Müller"]))
  text = downloaded(tab)
  expect tab.downloads()[0].body.starts_with("\u{feff}Rank,") and text.contains("'=Müller")
}
