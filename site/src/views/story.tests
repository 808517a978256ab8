import test_tabs { BrowserTab, becomes_true, css, open_tab, wait }
import ../testing/page { caption }

with test_tabs

fn title(tab: BrowserTab) -> Text { tab.texts(css(".story h2"))[0] }

test "the pins are in order of time, and numbered by how bad they were" {
  tab = open_tab("/")
  expect tab.texts(css(".pin button")) == ["4", "6", "2", "8", "7", "1", "3"]
}

test "close up, the fall has a height and its bounces have none" {
  tab = open_tab("/")
  tab.click("Event 1: Dropped 92 cm onto its bottom front left corner")
  wait(2s)

  expect tab.texts(css(".flight b"))[..2] == ["Free fall", "Bounce 1"]

  // The fall takes 433.2 ms, and the first sample of the blow still reads nothing.
  expect tab.has_text(css(".flight"), "434 ms, so 92 cm")
  expect tab.count(css(".flight"), showing: "cm") == 1
  expect tab.texts(css(".peak"))[0] == "at least 65.8 g"
  expect tab.count(css(".pin")) == 1
}

test "a replay shows the fall, the blow and the bounce, and ends at the blow" {
  set_time_limit(120s)
  tab = open_tab("/")
  tab.set_frame_rate(10)
  tab.click(each("Replay slowly", "Watch it happen"))
  for stage in [
    "About to fall",
    "In free fall",
    "Hit on its bottom front left corner",
    "In the air, on bounce 1",
  ] {
    expect becomes_true(5s, () => caption(tab) == stage)
  }

  expect becomes_true(10s, () => tab.is_visible("Replay slowly"))
  expect tab.texts(css("#cursor-time")) == ["Thu 12 Nov, 02:17:10.239"]
}

test "a replay stops where it is, for Stop or for anything else that moves the cursor" {
  tab = open_tab("/")
  tab.set_frame_rate(10)
  tab.click("Replay slowly")
  expect becomes_true(5s, () => caption(tab) == "In free fall")
  tab.click(each("Stop", "Second"))
  wait(10s)
  expect caption(tab) == "In free fall" and tab.is_visible("Replay slowly")
}

test "the arrows step through the events in order, even in mid-flight" {
  tab = open_tab("/")
  tab.set_frame_rate(10)
  tab.click("Later event")
  expect title(tab).starts_with("Dropped 30 cm onto its bottom back edge")
  expect tab.is_disabled("Later event")
  for _ in 0..4 { tab.click("Earlier event") }
  wait(4s)
  expect title(tab).starts_with("Tipped over onto its left face")
  expect tab.has_text(
    css(".story p"),
    "The log shows no free fall before it, so there's no drop height.",
  )
  expect caption(tab) == "Hit on its left face"
  tab.type("Cursor", "500")
  expect caption(tab) == "Going over"
}
