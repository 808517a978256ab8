// The steps that page tests take, and the parts of the page that they read back.
import test_tabs { BrowserTab, css, open_tab, role, wait }
import ./logs { feeling, file_of, no_samples, standing }

pub const handovers_box = "Who took the crate, and when"
pub const margin_box = "Margin, in minutes"
pub const rating_box = "Shock rating, in g"
pub const range_box = "Range, in g"

// A new tab, in which this file has been opened.
pub fn opened(text: Str) -> BrowserTab {
  tab = open_tab("/")
  open_log(tab, text)
  tab
}

pub fn open_log(tab: BrowserTab, text: Str) {
  tab.add_file("log.csv", "text/csv", text.bytes)
  tab.click(role(:button, "Open a log"))
  tab.type("Choose a file", "log.csv")
  wait(100ms)
}

pub fn hand_over(tab: BrowserTab, lines: Str? = none, margin: Str? = none) {
  tab.click(role(:button, "Handovers"))
  if lines is some(text) {
    tab.type(handovers_box, "")
    tab.paste(handovers_box, text)
  }

  if margin is some(text) { tab.type(margin_box, text) }
  tab.click("Apply")
}

// A has the crate from the start of the log, and then come these lines, which are on the same day.
pub fn after_a(lines: [Str]) -> Text {
  (["10:00, A"] + lines).map(line => "2026-12-03 {line}").join("\n")
}

pub fn rate(tab: BrowserTab, typed: Str) {
  tab.click(role(:button, "Shock rating"))
  tab.type(rating_box, typed)
  tab.click("Apply")
}

pub fn set_range(tab: BrowserTab, typed: Str) {
  tab.click("Change")
  tab.type(range_box, typed)
  tab.click("Apply")
}

pub fn downloaded(tab: BrowserTab) -> Text {
  tab.click("Download report")
  tab.downloads().last()?.text() else panic("it was just saved")
}

// What's told of the event that's selected.
pub fn account_text(tab: BrowserTab) -> Text { tab.texts(css(".story p"))[0] }

// The words under the diagram of the crate.
pub fn caption(tab: BrowserTab) -> Text {
  [only] = tab.texts(css("#caption")) else panic("there's one caption")
  only
}

pub fn warnings(tab: BrowserTab) -> List<Text> { tab.texts(css(".verdict .warning")) }

// A log with no dates, in which the crate stands for an hour and is on its side six hours later.
// A, B and C each have it for some of that gap.
pub fn turned_unseen() -> BrowserTab {
  (stood, lay) = (standing(3_600_000).every(1000), feeling(60_000, x: -1).every(1000))
  tab = opened(file_of([stood, no_samples(21_600_000), lay], start: none))
  hand_over(tab, "Day 1, 04:00, C\nDay 1, 00:00, A\nDay 1, 02:00, B\nDay 1, 09:00, D")
  tab
}
