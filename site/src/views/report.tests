import csv
import test_tabs { BrowserTab, css, open_tab, wait }
import ../testing/logs { feeling, standing, usual_file }
import ../testing/page { caption, downloaded, opened }

with test_tabs

fn column(tab: BrowserTab, number: Int) -> List<Text> {
  tab.texts(css(".report tbody tr > :nth-child({number})"))
}

test "the report lists the cabinet's events with the worst first" {
  tab = open_tab("/")
  expect column(tab, 2)
    == ["Drop", "Tip", "Drop", "Drop", "Knock", "Road bump", "Road bump", "Gentle turn"]
  expect column(tab, 3)[..2] == ["Thu 12 Nov, 02:17:10", "Fri 6 Nov, 16:49:01"]
  expect column(tab, 4)[..5]
    == ["bottom front left corner", "left face", "bottom back edge", "bottom face", "back face"]
  expect column(tab, 5)[..5] == ["92 cm", "no free fall", "30 cm", "15 cm", "no free fall"]
  expect column(tab, 6).count(peak => peak.starts_with("at least")) == 1
  expect column(tab, 7)[..2] == ["3", ""]
  expect column(tab, 8)[..3] == ["upright", "on its left side", "upright"]
}

test "a row takes the chart to its event, however the table is sorted" {
  tab = open_tab("/")
  tab.click("When")
  expect column(tab, 1) == ["4", "6", "5", "2", "8", "7", "1", "3"]
  tab.click("Show 5: Struck on its back face")
  wait(2s)
  expect caption(tab) == "Hit on its back face"
  expect tab.texts(css("#view-start")) == ["Fri 6 Nov, 10:20:00"]
}

test "the download keeps each minimum a minimum" {
  tab = open_tab("/")
  tab.type("Example", "Parcel with a 16 g logger")
  lines = downloaded(tab).lines()
  expect lines[0].ends_with("Rank,Event,When,Drop height,Peak,Hit first,Bounces,Ended up")
  expect lines[1].starts_with("1,Drop,2026-11-02 18:03:")
  expect lines[1].contains(" UTC,125 cm,at least 27.7 g,top back right corner,")
  expect lines[1].ends_with(",on its back")
}

test "heights sort as numbers, with the events that have none at the end" {
  tab = open_tab("/")
  tab.click("Drop height")
  expect column(tab, 5)[..4] == ["15 cm", "30 cm", "92 cm", "no free fall"]
}

test "each row's little crate has its face, edge or corner marked" {
  tab = open_tab("/")
  expect [1, 2, 3].map(parts => tab.count(css("tbody .struck.parts-{parts}"))) == [5, 1, 1]
}

test "the report shows 25 events at a time, and its download has them all" {
  knocks = List.filled(30, 0).flat_map(_ => [feeling(20, x: 20, z: 1), standing(2000)])
  tab = opened(usual_file(knocks))
  expect tab.texts(css(".totals dd"))[2] == "30"
  expect column(tab, 1) == List.filled_by(25, i => "{i + 1}")
  expect tab.has_text(css(".report"), "1–25 of 30")

  // The knocks tie, so they're in order of time. Each crest is 2,020 ms after the one before.
  expect csv.rows(downloaded(tab), ',')[1..].map(cells => cells[2]) == List.filled_by(30, i => {
    ms = 2010 + 2020 * i
    "2026-12-03 10:{(ms / 60_000).zero_pad(2)}:{(ms / 1000 % 60).zero_pad(2)}.{(ms % 1000).zero_pad(3)} UTC"
  })
}
