// What the page makes of a file that tells of more than one sensor, or more than one range.
import test_tabs { css, role }
import ./testing/logs { Stretch, air, feeling, file_of, noting, standing, study_of, usual_file }
import ./testing/page { opened, rate }
import ./words/report { lines_of }

with test_tabs

// A sensor's name, and what it reads.
data Sensor { label: Text, stretches: List<Stretch> }

fn dropped(label: Str, peak: F64) -> Sensor {
  Sensor { label, stretches: [standing(2000), air(400), feeling(20, z: peak), standing(2000)] }
}

// A file that has the second sensor's columns after the first's.
fn side_by_side(a: Sensor, b: Sensor) -> Text {
  names = [a, b].flat_map(sensor => ["x", "y", "z"].map(axis => "{sensor.label} {axis}"))
  (left, right) = (file_of(a.stretches, notes: ""), file_of(b.stretches, notes: ""))
  readings = right.lines().map(row => row.cut(',').1 else "")
  var text = "# Range: 200 g\ntime,{names.join(",")}\n"
  for i, row in left.lines() {
    if i > 0 { text.add("{row},{readings[i]}\n") }
  }

  text
}

test "a file with two sets of x, y and z is refused, and the reason names them" {
  (low, high) = (dropped("low", 16), dropped("high", 60))
  (a, b) = each((low, high), (high, low))
  tab = opened(side_by_side(a, b))
  names = ["x", "y", "z"].map(axis => "“{a.label} {axis}” and “{b.label} {axis}” for {axis}")
  expect tab.texts(role(:alert)) == [
    "log.csv wasn't opened. More than one column could be the acceleration: {names.join("; ")}. Keep one set of x, y and z, and remove the rest.",
  ]

  tab.click("Cancel")
  expect tab.texts(css("h1")) == ["Dropped 92 cm onto its bottom front left corner"]
}

test "a compass is passed over, whether it comes first or last" {
  compass = Sensor { label: "compass", stretches: [feeling(4420, x: 0.1, y: 0.2, z: 0.95)] }
  accel = dropped("accel", 25)
  study = study_of(each(side_by_side(compass, accel), side_by_side(accel, compass)))
  expect lines_of(study).map(line => "{line.kind}, {line.height_text}, {line.peak_text}")
    == ["Drop, 78 cm, 25.0 g"]
}

// What the page says of the range, and then of the peak against a rating of 20 g.
fn rated(notes: Str, among_samples: [Stretch], landing: F64) -> List<Text> {
  tab = opened(usual_file(among_samples + [air(400), feeling(20, z: landing)], notes: notes))
  rate(tab, "20")
  range = tab.texts(css(".assumptions"))[0].cut_text("Its range ").1 else ""
  [Text(range.cut(',').0.cut('.').0)] + tab.texts(css(".report tbody tr > *"))[5..7]
}

test "a blow that clipped at the lower of two ranges is a minimum, and isn't cleared" {
  set_time_limit(120s)
  restarted: List<Stretch> = [noting("# Range: 16 g")]
  for said in [
    rated("# Sensor range: 200 g\n# Selected range: 16 g", [], 16),
    rated("# Range: 200 g\n# Z range: 16 g", [], 16),
    rated("# Range: 200 g\n# Range: 16000 mg", [], 16),
    rated("# Range: 200 g", restarted, 16),
  ] {
    expect said == ["isn't known", "at least 16.0 g", "can't tell"]
  }
}

test "a higher range of something else leaves the sensor's known" {
  expect rated("# Weight range: 900 g\n# Range: 16 g\n# Gyro range: 2000 dps", [], 12)
    == ["is ±16 g", "12.0 g", "8.0 g under"]
}
