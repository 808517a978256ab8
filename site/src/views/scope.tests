import test_tabs { BrowserTab, css, open_blank_tab, open_tab, wait }

with test_tabs

const tracks = css("#tracks")

fn in_view(tab: BrowserTab) -> Text {
  "{tab.texts(css("#in-view"))[0]} from {tab.texts(css("#view-start"))[0]}"
}

fn cursor(tab: BrowserTab) -> Text { tab.attribute("Cursor", "aria-valuetext") else "" }

fn point_across(tab: BrowserTab, place: F64) {
  tab.point_at(tracks, place * tab.bounding_box(tracks).width, 60.0)
}

test "the zoom buttons dive from two weeks into the worst blow, and come back" {
  tab = open_tab("/")
  expect in_view(tab) == "14 d from Mon 2 Nov, 06:00:00"
  tab.click("40 ms")
  wait(2s)

  // The carrying ends at 02:17:09, and the crate is held for 800 ms and falls for 433.
  expect in_view(tab) == "40 ms from Thu 12 Nov, 02:17:10"
  expect cursor(tab) == "Thu 12 Nov, 02:17:10.239"
  tab.click("All")
  wait(2s)
  expect in_view(tab) == "14 d from Mon 2 Nov, 06:00:00"
}

test "the wheel holds on to an event that it started beside" {
  tab = open_tab("/")

  // The middle of the log is at 06:00, an hour before the crate is stood up again.
  for _ in 0..16 { tab.scroll_by(tracks, 0.0, -100.0) }
  expect cursor(tab).starts_with("Mon 9 Nov, 07:05:03")
  expect in_view(tab).contains("from Mon 9 Nov, 07:0")
}

test "the cursor follows the pointer, goes back when it leaves, and stays after a click" {
  tab = open_tab("/")
  point_across(tab, 0.4)
  expect cursor(tab).starts_with("Sat 7 Nov, 20:")
  tab.hover(css("h1"))
  expect cursor(tab) == "Thu 12 Nov, 02:17:10.239"
  point_across(tab, 0.4)
  tab.pointer_down()
  tab.pointer_up()
  tab.hover(css("h1"))
  expect cursor(tab).starts_with("Sat 7 Nov, 20:")
}

test "dragging moves the view with the pointer" {
  tab = open_tab("/")
  tab.type("Cursor", "500")
  tab.click("Day")
  wait(2s)
  expect in_view(tab) == "1 d from Sun 8 Nov, 18:00:00"
  point_across(tab, 0.8)
  tab.pointer_down()
  point_across(tab, 0.2)
  tab.pointer_up()

  // That's six tenths of a day, and it pushes the cursor along.
  expect in_view(tab).starts_with("1 d from Mon 9 Nov, 08:2")
  expect cursor(tab).starts_with("Mon 9 Nov, 08:2")
}

test "the keys zoom and move the chart" {
  tab = open_tab("/")
  tab.type("Cursor", "0")
  tab.press_in(tracks, "+")
  tab.press_in(tracks, "right")
  expect not in_view(tab).starts_with("14 d") and not in_view(tab).contains("06:00:00")
  tab.press_in(tracks, "0")
  expect in_view(tab) == "14 d from Mon 2 Nov, 06:00:00"
}

test "opening another shipment in the middle of a dive starts afresh" {
  tab = open_tab("/")
  tab.click("Second")
  wait(500ms)
  tab.type("Example", "Dented, but never dropped")
  wait(2s)
  expect in_view(tab) == "2 d 7 h from Mon 2 Nov, 06:00:00"
  expect cursor(tab) == "Tue 3 Nov, 15:31:00.504"
}

test "on a phone, two fingers that spread to three times as far apart zoom in threefold" {
  tab = open_blank_tab()
  tab.add_touch_screen()
  tab.resize(390, 900)
  tab.visit("/")
  tab.finger_down(tracks, 120.0, 60.0)
  tab.finger_down(tracks, 180.0, 60.0, finger: 2)
  tab.finger_move(tracks, 60.0, 60.0)
  tab.finger_move(tracks, 240.0, 60.0, finger: 2)
  tab.finger_up()
  tab.finger_up(finger: 2)
  expect in_view(tab).starts_with("4 d 1")
  expect not tab.overflows_horizontally(css("html"))
}

test "a zoom button jumps straight to its view for someone who has asked for less motion" {
  tab = open_tab("/")
  tab.set_reduced_motion(true)
  tab.click("Hour")
  expect in_view(tab) == "1 h from Thu 12 Nov, 01:47:10"
}

// How far across the chart the middle of something is drawn.
fn place_of(tab: BrowserTab, target: Str) -> F64 {
  (box, chart) = (tab.bounding_box(target), tab.bounding_box(tracks))
  (box.x + box.width / 2.0 - chart.x) / chart.width
}

test "pins, bands and the cursor are drawn at their times" {
  tab = open_tab("/")

  // Of 336 hours, the drop is at 236.3, and the crate is on its side from 106.8 to 169.1.
  expect place_of(tab, css(".pin button", text: "1")).is_near(0.703, 0.002)
  expect place_of(tab, css("#sides .wrong")).is_near(0.411, 0.002)
  expect place_of(tab, css(".cursor")).is_near(0.703, 0.002)
  point_across(tab, 0.4)
  expect place_of(tab, css(".cursor")).is_near(0.4, 0.002)
}
