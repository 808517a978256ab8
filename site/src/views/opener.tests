import random
import test_tabs { BrowserTab, css, open_tab, role, wait }
import ../files/log_file { write_log }
import ../testing/cabinet { going_over, toppled }
import ../testing/logs { air, feeling, file_of, standing }
import ../testing/page { caption, opened, range_box, set_range }

with test_tabs

// A fall of 300 ms is 44 cm, and the two parts of the blow make 15 g.
const dropped = file_of(
  [standing(1500), air(300), feeling(10, x: 9, z: 12), standing(1500)],
  notes: "",
  start: none,
)

fn drop_file(tab: BrowserTab, target: Str, text: Str) {
  tab.add_file("mine.csv", "text/csv", text.bytes)
  tab.drop_files(target, ["mine.csv"])
  wait(100ms)
}

fn verdict(tab: BrowserTab) -> List<Text> { tab.texts(css("h1, .finding strong")) }

test "a dropped file is studied, and its largest reading is a minimum until its range is given" {
  tab = open_tab("/")
  drop_file(tab, css(".page"), dropped)
  expect verdict(tab) == ["Dropped 44 cm onto its bottom left edge", "at least 15.0 g"]
  expect tab.texts(css(".shipment")) == ["mine.csv · Timed from the start of the log"]
  for (range, peak) in [
    ("16", "15.0 g"), ("12", "at least 15.0 g"), ("50", "15.0 g"), ("", "at least 15.0 g"),
  ] {
    set_range(tab, range)
    expect verdict(tab)[1] == peak
  }
}

// It falls for 100 ms, glances off a step, and falls for 450 ms more onto a blow that's clipped.
const glanced = file_of(
  [standing(1500), air(100), feeling(10, z: 8), air(450), feeling(10, z: 16), standing(1500)],
  notes: "# Range: 16 g",
  start: none,
)

test "a height and a peak that are minimums say so everywhere on the page" {
  tab = opened(glanced)
  said = "Dropped at least 4 cm onto its bottom face"
  expect verdict(tab) == [said, "at least 16.0 g"]
  expect tab.texts(css("tbody tr > *"))[4..7] == ["at least 4 cm", "at least 16.0 g", "1"]
  expect tab.texts(css(".story h2"))[0].starts_with(said)
  expect tab.texts(css(".story p"))[0].starts_with(
    "It was weightless for 100 ms, which is a fall of at least 4 cm. The sensor reached its limit, so the peak was at least 16.0 g,"
  )
  expect tab.attribute("Event 1: {said}", "data-tip") == said

  // A fall is labeled once it's wide enough.
  tab.click("Second")
  wait(2s)
  expect tab.has_text(css(".flight"), "100 ms, so at least 4 cm")
  expect tab.texts(css(".peak")) == ["8.0 g", "at least 16.0 g"]
  expect tab.texts(css(".peak.clipped")) == ["at least 16.0 g"]

  // The cursor starts at the first blow, in the middle of the view, and the second is 460 ms later.
  expect tab.texts(css(".witness dd")) == ["8.00 g", "0.00 g", "0.00 g", "8.00 g"]
  tab.type("Cursor", "960")
  expect tab.texts(css(".witness dd"))
    == ["at least 16.00 g", "0.00 g", "0.00 g", "at least 16.00 g"]
}

test "saying how the logger was mounted renames the part that was struck" {
  tab = opened(dropped)
  tab.click("Change")
  tab.type("Axis that points at the front", "−X")
  tab.click("Apply")
  expect verdict(tab)[0] == "Dropped 44 cm onto its bottom front edge"

  // The front can't stay along the axis that's now the top's.
  tab.click("Change")
  tab.type("Axis that points at the top", "−X")
  expect tab.value("Axis that points at the front") == "minus_y"
  tab.click("Apply")
  expect verdict(tab)[0] == "Dropped 44 cm onto its top left edge"
}

test "the top is taken from the first sample that shows a side, though the log starts in the air" {
  lying = feeling(2000, y: -1)
  tab = opened(file_of([air(100), lying, air(400), feeling(20, y: -20), lying]))
  expect tab.texts(css(".assumptions"))[0]
    .starts_with("The logger's −Y is taken to point at the crate's top, and its +Z at the front.")
  expect verdict(tab) == ["Dropped 78 cm onto its bottom face", "20.0 g"]
  expect tab.texts(css(".report tbody tr > :last-child")) == ["upright"]
}

test "a form that's abandoned, or has an impossible range, changes nothing" {
  tab = opened(dropped)
  tab.click("Change")
  tab.type("Axis that points at the top", "+X")
  tab.type(range_box, each("1", "lots"))
  tab.click("Apply")
  tab.click("Cancel")
  expect verdict(tab) == ["Dropped 44 cm onto its bottom left edge", "at least 15.0 g"]
  tab.click("Change")
  expect tab.value("Axis that points at the top") == "plus_z" and tab.value(range_box) == ""
}

test "a bad file is explained, and leaves the open log alone" {
  tab = open_tab("/")
  drop_file(tab, css(".page"), "time,x,y,z\n0,0,0,1\n1,0,?,1\n")
  expect tab.texts(role(:alert))
    == ["mine.csv wasn't opened. Line 3 doesn't have a number for each of x, y and z."]
  tab.click("Cancel")
  expect verdict(tab)[0] == "Dropped 92 cm onto its bottom front left corner"
  tab.click("Open a log")
  expect tab.count(css(".alert")) == 0
}

test "the example that's downloaded opens as the same shipment" {
  tab = open_tab("/")
  tab.type("Example", "Parcel with a 16 g logger")
  report = tab.texts(css("tbody tr"))
  tab.click("Open a log")
  tab.click("Download an example")
  tab.add_file("parcel.csv", "text/csv", tab.downloads()[0].body)
  tab.type("Choose a file", "parcel.csv")
  wait(100ms)
  expect tab.texts(css(".shipment"))[0].starts_with("parcel.csv")
  expect tab.texts(css("tbody tr")) == report
  tab.type("Example", "Parcel with a 16 g logger")
  expect tab.count(css(".assumptions")) == 0
}

test "a log in which nothing happened says so" {
  tab = opened(each("0,0,0,1\n0,0,0,1", "0,0,0,1\n60,0,0,1\n120,0,0,1"))
  expect verdict(tab) == ["No blow was recorded"] and tab.count(css(".story")) == 0
  expect tab.has_text(css(".report"), "The log shows no blows")
  tab.type("Cursor", "1000")
  expect caption(tab) == "Rest, upright"
}

test "in a gap, the page doesn't pretend to know what the crate was doing" {
  tab = opened("0,0,0,1\n1,0,0,1\n2,0,0,1\n7200,0,0,1\n")
  expect tab.is_visible("The log has nothing for 1 h 59 min of this time.")
  tab.type("Cursor", "500")
  expect caption(tab) == "Nothing was recorded"
  expect tab.texts(css(".witness dd")) == ["–", "–", "–", "–"]
}

test "a file can be dropped on the dialog that asks for one" {
  tab = open_tab("/")
  tab.click("Open a log")
  drop_file(tab, css("dialog"), dropped)
  expect verdict(tab)[0] == "Dropped 44 cm onto its bottom left edge"
    and tab.count(css("dialog")) == 0
}

// Where a channel's line is highest, in thousandths across and down its chart.
fn summit(tab: BrowserTab, channel: Str) -> (F64, F64) {
  path = tab.attribute(css("svg.channel-{channel} .line"), "d") else panic("there's a line")
  points = path[1..].split('L').list().map(pair => {
    (x, y) = pair.cut(' ')
    (x.to_float() else panic("not a number"), y?.to_float() else panic("not a number"))
  })

  points.min_by(point => point.1) else panic("there are points")
}

test "each line is drawn from its own channel, at the right time and height" {
  tab = opened(dropped)

  // The blow is 1,800 ms into 3,309. A height goes by ln(1 + g / 0.4), and the total's chart runs
  // from -0.06 g to 33 g, so 15 g is 170 down. The other runs from -19.2 g to 19.2 g.
  (across, down) = summit(tab, "total")
  expect across.is_near(544.0, 2.0) and down == 170.0
  expect ["x", "y", "z"].map(channel => summit(tab, channel).1) == [94.0, 500.0, 59.0]
  expect tab.texts(css("#activities .band")) == ["Rest", "Handling", "Rest"]
  expect tab.texts(css(".totals dd")) == ["1", "0", "0", "Never", "310 ms", "Never"]
}

test "a cabinet that toppled is shown as a tip onto the face that it lies on" {
  tab = opened(write_log(going_over(toppled), 0))
  expect verdict(tab) == ["Tipped over onto its right face", "18.8 g"]
  expect tab.texts(css(".totals dd"))[..3] == ["0", "1", "0"]
  expect tab.texts(css("tbody tr > *"))[3..]
    == ["right face", "no free fall", "18.8 g", "", "on its right side"]
  expect caption(tab) == "Hit on its right face"
  expect tab.count(css("#crate .struck.parts-1")) == 1
  tab.click("Second")
  wait(2s)
  tab.type("Cursor", "400")
  expect caption(tab) == "Going over" and tab.count(css(".flight")) == 0
}

test "a crate that stood for an hour with a noisy sensor never rode and was never handled" {
  var rng = random.new(1), text = "time (s),x,y,z\n"
  for time in 0..3600 {
    cells = [0.0, 0.0, 1.0].map(felt => (felt + 0.03 * rng.normal()).to_fixed(3))
    text.add("{time},{cells.join(",")}\n")
  }

  tab = opened(text)
  expect tab.texts(css(".totals dd")) == ["0", "0", "0", "Never", "Never", "Never"]
  expect tab.texts(css("#activities .band")) == ["Rest"]
}

test "a sensor that has died isn't a crate at rest" {
  rows = List.filled_by(61, i => "{60 * i},0,0,{if i < 10 { 1 } else { 0 }}")
  tab = opened(rows.join("\n"))
  expect tab.texts(css("#activities .band")) == ["Rest", "No record"]
  expect tab.is_visible("The log has nothing for 50 min of this time.")
}
