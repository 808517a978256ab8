// What the page makes of a file that tells of more than one sensor, or more than one range.
import test_tabs { css, role }
import ./testing/page { opened, rate }
import ./words/report { lines_of }
import ./written { Piece, file_of, standing, study_of }

with test_tabs

// A sensor's columns, and its readings as the crate stands, falls and lands.
data Sensor { label: Text, stands: Text = "0,0,1", falls: Text = "0,0,0", lands: Text }

fn drop_seen_by(a: Sensor, b: Sensor) -> Text {
  stands = Piece.stay(2000, "{a.stands},{b.stands}")
  names = [a, b].flat_map(sensor => ["x", "y", "z"].map(axis => "{sensor.label} {axis}"))
  file_of(
    [stands, :stay(400, "{a.falls},{b.falls}"), :stay(20, "{a.lands},{b.lands}"), stands],
    notes: "# Range: 200 g",
    names: "time,{names.join(",")}",
  )
}

test "a file with two sets of x, y and z is refused, and the reason names them" {
  (low, high) =
    (Sensor { label: "low", lands: "0,0,16" }, Sensor { label: "high", lands: "0,0,60" })
  (a, b) = each((low, high), (high, low))
  tab = opened(drop_seen_by(a, b))
  names = ["x", "y", "z"].map(axis => "“{a.label} {axis}” and “{b.label} {axis}” for {axis}")
  expect tab.texts(role(:alert)) == [
    "log.csv wasn't opened. More than one column could be the acceleration: {names.join("; ")}. Keep one set of x, y and z, and remove the rest.",
  ]

  tab.click("Cancel")
  expect tab.texts(css("h1")) == ["Dropped 92 cm onto its bottom front left corner"]
}

test "a compass is passed over, whether it comes first or last" {
  north = "0.1,0.2,0.95"
  compass = Sensor { label: "compass", stands: north, falls: north, lands: north }
  accel = Sensor { label: "accel", lands: "0,0,25" }
  study = study_of(each(drop_seen_by(compass, accel), drop_seen_by(accel, compass)))
  expect lines_of(study).map(line => "{line.kind}, {line.height_text}, {line.peak_text}")
    == ["Drop, 78 cm, 25.0 g"]
}

// What the page says of the range, and then of the peak against a rating of 20 g.
fn rated(notes: Str, among_samples: List<Piece>, landing: Int) -> List<Text> {
  drop: List<Piece> = [:stay(400, "0,0,0"), :stay(20, "0,0,{landing}"), standing]
  tab = opened(file_of([standing] + among_samples + drop, notes: notes))
  rate(tab, "20")
  range = tab.texts(css(".assumptions"))[0].cut_text("Its range ").1 else ""
  [Text(range.cut(',').0.cut('.').0)] + tab.texts(css(".report tbody tr > *"))[5..7]
}

test "a blow that clipped at the lower of two ranges is a minimum, and isn't cleared" {
  set_time_limit(120s)
  restarted: List<Piece> = [:note("# Range: 16 g")]
  for said in [
    rated("# Sensor range: 200 g\n# Selected range: 16 g", [], 16),
    rated("# Range: 200 g\n# Z range: 16 g", [], 16),
    rated("# Range: 200 g\n# Range: 16000 mg", [], 16),
    rated("# Range: 200 g", restarted, 16),
  ] {
    expect said == ["isn't known", "at least 16.0 g", "can't tell"]
  }
}

test "a higher range of something else leaves the sensor's known" {
  expect rated("# Weight range: 900 g\n# Range: 16 g\n# Gyro range: 2000 dps", [], 12)
    == ["is ±16 g", "12.0 g", "8.0 g under"]
}
