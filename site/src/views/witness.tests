import test_tabs { BrowserTab, css, open_tab, wait }
import ../testing/page { caption }

with test_tabs

fn readings(tab: BrowserTab) -> List<Text> { tab.texts(css(".witness dd")) }

test "at the worst blow, the corner is marked and every clipped reading is a minimum" {
  tab = open_tab("/")
  expect caption(tab) == "Hit on its bottom front left corner"
  expect tab.count(css("#crate .struck.parts-3")) == 1

  // The true peak is 79.4 g, of which 33.7 is sideways, and the other two parts are over 40.
  [total, x, y, z] = readings(tab) else panic("there are four readings")
  expect total.starts_with("at least 65.8") and x.starts_with("33.")
  expect y == "at least 40.00 g" and z == "at least 40.00 g"
}

test "a reading at the negative limit is a minimum too" {
  tab = open_tab("/")
  tab.type("Example", "Parcel with a 16 g logger")
  expect readings(tab)[1..] == List<Text>.filled(3, "at least 16.00 g, negative")
}

test "over the weekend the crate is drawn on its side, with gravity along another axis" {
  tab = open_tab("/")
  tab.type("Cursor", "400")
  expect tab.texts(css("#cursor-time")) == ["Sat 7 Nov, 20:24:00.000"]
  expect caption(tab) == "Rest, on its left side"
  expect tab.texts(css("#crate text")).map(name => name.lower_ascii()) == ["top", "front", "right"]
  expect tab.count(css("#crate .struck")) == 0
  sizes = readings(tab)
    .map(text => (text.replace("−", "").replace(" g", "").to_float() else -1.0).round_to(1))
  expect sizes == [1.0, 1.0, 0.0, 0.0]
}

test "a quarter of a second before the blow, the crate is in the air" {
  tab = open_tab("/")
  tab.click("Second")
  wait(2s)
  tab.type("Cursor", "250")
  expect caption(tab) == "In free fall" and readings(tab)[0].starts_with("0.0")
}

test "the crate is drawn off the ground until it's let go" {
  tab = open_tab("/")
  tab.click("Second")
  wait(2s)

  // Its middle is 54 units up, and 92 cm adds 83. The camera's angle shortens both by 0.961.
  tab.type("Cursor", "0")
  expect tab.attribute(css("#crate"), "transform")?.starts_with("translate(0 -131.") == true
  tab.click("All")
  wait(2s)
  tab.type("Cursor", "0")
  expect tab.attribute(css("#crate"), "transform")?.starts_with("translate(0 -52.") == true
}

test "the z reading at the cursor is negative while the crate is upside down" {
  tab = open_tab("/")
  tab.type("Example", "Parcel with a 16 g logger")
  tab.type("Cursor", "990")
  expect caption(tab) == "Rest, upside down"
  expect ["−0.99 g", "−1.00 g", "−1.01 g"].has(readings(tab)[3])
}
