// What the page says of the shock rating.
import csv
import test_tabs { BrowserTab, css, open_tab, role }
import ./testing/logs { Stretch, air, feeling, four_hours_with }
import ./testing/page {
  after_a, downloaded, hand_over, open_log, opened, rate, rating_box, set_range, turned_unseen,
}

with test_tabs

// A knock of 8.1 g at 11:00, a drop at 20.0 g with one bounce at noon, and a knock of 30.0 g at
// 13:00.
fn three_blows(range: Int = 50) -> BrowserTab {
  knock: List<Stretch> = [feeling(20, x: 8, z: 1)]
  drop: List<Stretch> = [air(400), feeling(20, z: 20), air(200), feeling(20, z: 8)]
  shove: List<Stretch> = [feeling(20, y: 30, z: 1)]
  opened(four_hours_with([(3_600_000, knock), (7_200_000, drop), (10_800_000, shove)], range))
}

// The report's column after Peak, which has to be the same in the download.
fn against(tab: BrowserTab) -> List<Text> {
  shown = tab.texts(css(".report tr > :nth-child(7)"))
  expect shown == csv.rows(downloaded(tab), ',').map(cells => cells[5])
  expect shown[0] == "Against rating" and tab.texts(css(".report thead th"))[5] == "Peak"
  shown[1..]
}

fn line(tab: BrowserTab) -> List<Text> { tab.texts(css(".verdict .rated")) }

const against_15: List<Text> = ["15.0 g over", "5.0 g over", "6.9 g under"]

test "the report and its download hold each peak against the rating, and the line sums up" {
  set_time_limit(120s)
  tab = three_blows()
  for (typed, cells, summary) in [
    ("15", "15.0 g over | 5.0 g over | 6.9 g under", "2 events were over the 15.0 g rating."),
    (
      "30",
      "at the rating | 10.0 g under | 21.9 g under",
      "Every recorded blow was within the 30.0 g rating.",
    ),
    ("29.9", "0.1 g over | 9.9 g under | 21.8 g under", "1 event was over the 29.9 g rating."),
    ("8.1", "21.9 g over | 11.9 g over | at the rating", "2 events were over the 8.1 g rating."),
    ("8", "22.0 g over | 12.0 g over | 0.1 g over", "3 events were over the 8.0 g rating."),
    ("3", "27.0 g over | 17.0 g over | 5.1 g over", "3 events were over the 3.0 g rating."),
    (
      "1000",
      "970.0 g under | 980.0 g under | 991.9 g under",
      "Every recorded blow was within the 1000.0 g rating.",
    ),
  ] {
    rate(tab, typed)
    expect against(tab).join(" | ") == cells and line(tab) == [summary]
  }

  expect downloaded(tab).lines()[0]
    == "Rank,Event,When,Drop height,Peak,Against rating,Hit first,Bounces,Ended up"
}

test "refusing a rating gives the reason, keeps the typing, and changes nothing" {
  set_time_limit(120s)
  tab = three_blows()
  rate(tab, "15")
  for (typed, reason) in [
    ("2.9", "The rating has to be from 3 to 1,000 g."),
    ("1000.1", "The rating has to be from 3 to 1,000 g."),
    ("12.25", "The rating can have at most one decimal."),
    ("-15", "The rating has to be from 3 to 1,000 g."),
    ("lots", "The rating has to be a number from 3 to 1,000, such as 15 or 12.5."),
  ] {
    rate(tab, typed)
    expect tab.texts(role(:alert)) == [reason] and tab.value(rating_box) == typed
    tab.click("Cancel")
    expect against(tab) == against_15
  }

  tab.click(role(:button, "Shock rating"))
  expect tab.value(rating_box) == "15"
}

// This is what the page gave before it took a rating.
const plain_download = [
  "Rank,Event,When,Drop height,Peak,Hit first,Bounces,Ended up\r\n",
  "1,Knock,2026-12-03 13:00:00.010 UTC,no free fall,30.0 g,front face,,upright\r\n",
  "2,Drop,2026-12-03 12:00:00.410 UTC,78 cm,20.0 g,bottom face,1,upright\r\n",
  "3,Knock,2026-12-03 11:00:00.010 UTC,no free fall,8.1 g,left face,,upright\r\n",
].join("")

fn says_nothing_of_rating(tab: BrowserTab) -> Bool { not tab.has_text(css("main"), "rating") }

test "a blank rating, as it is at first, leaves the page and the download as they were" {
  set_time_limit(120s)
  tab = three_blows()
  page = tab.texts(css("main"))
  expect says_nothing_of_rating(tab) and downloaded(tab) == plain_download
  rate(tab, "15")
  expect not says_nothing_of_rating(tab)
  rate(tab, "")
  expect tab.texts(css("main")) == page and downloaded(tab) == plain_download
  expect tab.downloads().last()?.body == plain_download.bytes
}

test "the rating outlasts Change, Handovers and a file that's refused, but not another log" {
  set_time_limit(120s)
  tab = three_blows()
  rate(tab, "15")
  set_range(tab, "100")
  expect against(tab) == against_15
  hand_over(tab, after_a([]))
  open_log(tab, "nonsense")
  tab.click("Cancel")
  expect against(tab) == against_15

  if each(true, false) {
    open_log(tab, "0,0,0,1\n1,0,0,9\n2,0,0,1\n")
  } else {
    tab.type("Example", "Dented, but never dropped")
  }

  expect says_nothing_of_rating(tab)
  tab.click(role(:button, "Shock rating"))
  expect tab.value(rating_box) == ""
}

test "an event with no peak has an empty cell, and a log with no blow has no line" {
  tab = turned_unseen()
  rate(tab, "15")
  expect against(tab) == [""] and not tab.has_text(css(".verdict"), "rating")
}

const unmeasured = "the sensor reached its limit, so the log can't tell"

test "a blow that reached the sensor's limit is never under the rating, or at it" {
  set_time_limit(120s)
  tab = three_blows(range: 30)
  for (typed, cell, summary) in [
    ("29.9", "at least 0.1 g over", "1 event was over the 29.9 g rating."),
    ("30", "can't tell", "For 1 event, {unmeasured} whether the 30.0 g rating was exceeded."),
    ("40", "can't tell", "For 1 event, {unmeasured} whether the 40.0 g rating was exceeded."),
  ] {
    rate(tab, typed)
    expect against(tab)[0] == cell and line(tab) == [summary]
  }

  set_range(tab, "50")
  expect against(tab)[0] == "10.0 g under"
  expect line(tab) == ["Every recorded blow was within the 40.0 g rating."]
}

// The sensor's range is 16 g. It measures 19.1 g across three directions at 11:00, and is at its
// limit in one at 13:00.
fn measured_and_clipped() -> BrowserTab {
  (slanted, straight): (List<Stretch>, List<Stretch>) =
    ([feeling(20, x: 11, y: 11, z: 11)], [feeling(20, x: 16)])
  opened(four_hours_with([(3_600_000, slanted), (10_800_000, straight)], range: 16))
}

test "the count of events over the rating is a minimum if another may have been over too" {
  tab = measured_and_clipped()
  rate(tab, "18")
  expect against(tab) == ["can't tell", "1.1 g over"]
  expect line(tab) == ["At least 1 event was over the 18.0 g rating. For 1 more, {unmeasured}."]
}

test "the rating's column sorts as numbers, and the worst is first again once it's gone" {
  tab = open_tab("/")
  ranks = css(".report tbody .rank")
  rate(tab, "15")
  tab.click("Against rating")
  expect tab.texts(ranks).join(" ") == "7 6 5 4 3 2 1 8"
  rate(tab, "")
  expect tab.texts(ranks).join(" ") == "1 2 3 4 5 6 7 8"
}

// Each holder, and the table's last column.
fn over_rating(tab: BrowserTab) -> List<Text> {
  cells = tab.texts(css(".custody tr > :is(:first-child, :last-child)"))
  rows = cells.chunks(2).map(row => row.join(": "))
  expect rows[0] == "Holder: Over rating"
  rows[1..]
}

test "a holder's count has just their own events, and the line has the disputed ones too" {
  set_time_limit(120s)
  tab = three_blows()
  rate(tab, "15")
  hand_over(tab, after_a(["12:05, B"]))
  expect tab.texts(css(".report .holders")) == ["B", "A or B", "A"]
  expect over_rating(tab) == ["A: 0", "B: 1"]
  expect line(tab) == ["2 events were over the 15.0 g rating."]
  hand_over(tab, margin: "0")
  expect over_rating(tab) == ["A: 1", "B: 1"]
  expect line(tab) == ["2 events were over the 15.0 g rating."]
}

test "a holder isn't cleared if a blow of their own reached the sensor's limit" {
  set_time_limit(120s)
  tab = measured_and_clipped()
  rate(tab, "18")
  hand_over(tab, after_a([]))
  expect over_rating(tab) == ["A: at least 1"]
  hand_over(tab, after_a(["12:00, B"]))
  expect over_rating(tab) == ["A: 1", "B: can't tell"]
  rate(tab, "15")
  expect over_rating(tab) == ["A: 1", "B: 1"]
}

test "a blow that a lone sample caught in a gap is counted, as it is in the report" {
  tab = opened(
    "# Range: 50 g\ntime,x,y,z\n0,0,0,1\n3600,0,0,1\n7200,0,0,20\n10800,0,0,1\n14400,0,0,1\n"
  )
  hand_over(tab, "Day 1, 00:00, A")
  rate(tab, "15")
  expect tab.has_text(css(".custody"), "not recorded")
  expect against(tab) == ["5.0 g over"] and over_rating(tab) == ["A: 1"]
}

test "on the first example, a rating adds its columns and its line, and changes nothing else" {
  tab = open_tab("/")
  rest = css("h1, .finding:not(.rated), .totals, .bench, .custody li")
  (before, saved) = (tab.texts(rest), csv.rows(downloaded(tab), ','))
  (events, holders) = (tab.texts(css(".report tr > *")), tab.texts(css(".custody tr > *")))
  rate(tab, "20")
  expect against(tab) == [
    "at least 45.8 g over",
    "11.6 g over",
    "6.2 g over",
    "4.5 g under",
    "8.5 g under",
    "14.0 g under",
    "15.3 g under",
    "",
  ]

  expect line(tab) == ["3 events were over the 20.0 g rating."]
  expect over_rating(tab)
    == ["Not stated: 0", "Road carrier: 0", "Warehouse: 1", "Delivery firm: 1", "Customer: 0"]
  expect tab.texts(rest) == before
  expect tab.texts(css(".report tr > :not(:nth-child(7))")) == events
  expect tab.texts(css(".custody tr > :not(:last-child)")) == holders
  expect csv.rows(downloaded(tab), ',').map(row => (row[..5] + row[6..]).join("|"))
    == saved.map(row => row.join("|"))
  rate(tab, "")
  expect says_nothing_of_rating(tab)
}

// Whether the page, or the box around either table, has more in it than it has room for.
fn scrolls_sideways(tab: BrowserTab) -> Bool {
  tab.overflows_horizontally(css("html, .panel :has(> table)"))
}

// What an A4 sheet has room for.
const paper_width = 718

test "the first example fits a laptop, a tablet, a phone and paper, with or without a rating" {
  set_time_limit(120s)
  tab = open_tab("/")
  for typed in ["", "3", "1000"] {
    tab.set_printing(false)
    rate(tab, typed)
    for width in [1920, 1280, 1279, 1120, 844, 768, 360, paper_width] {
      tab.resize(width, 800)
      tab.set_printing(width == paper_width)
      expect not scrolls_sideways(tab)
    }
  }
}

test "the rating's line and columns are printed, and fit with no holders or the longest names" {
  set_time_limit(120s)
  tab = open_tab("/")
  rate(tab, "20")
  names = List.filled_by(each(0, 50), i => "{i.zero_pad(2)}{"W".repeat(38)}")
  hand_over(tab, names.map(name => "2026-11-12 02:{name[..2]}, {name}").join("\n"))
  for width in [1280, 1120, 844, 360, paper_width] {
    tab.resize(width, 800)
    tab.set_printing(width == paper_width)
    expect not scrolls_sideways(tab)
  }

  expect tab.is_visible("3 events were over the 20.0 g rating.")
  expect tab.is_visible("at least 45.8 g over") and not tab.is_visible("Shock rating")
  expect tab.is_visible("Over rating") == not names.is_empty()
}
