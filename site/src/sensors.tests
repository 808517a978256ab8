// What the page makes of a file that tells of more than one sensor, or more than one range.
import test_tabs { css, role }
import ./holders { opened }
import ./words/report { lines_of }
import ./written { Piece, file_of, study_of }

with test_tabs

// A sensor's columns, and its readings as the crate stands, falls and lands.
data Sensor { label: Text, stands: Text = "0,0,1", falls: Text = "0,0,0", lands: Text }

fn drop_seen_by(a: Sensor, b: Sensor) -> Text {
  stands = Piece.stay(2000, "{a.stands},{b.stands}")
  names = [a, b].flat_map(sensor => ["x", "y", "z"].map(axis => "{sensor.label} {axis}"))
  file_of(
    [stands, :stay(400, "{a.falls},{b.falls}"), :stay(20, "{a.lands},{b.lands}"), stands],
    notes: "# Range: 200 g",
    names: "time,{names.join(",")}",
  )
}

test "a file with two sets of x, y and z is refused, and the reason names them" {
  (low, high) =
    (Sensor { label: "low", lands: "0,0,16" }, Sensor { label: "high", lands: "0,0,60" })
  (a, b) = each((low, high), (high, low))
  tab = opened(drop_seen_by(a, b))
  names = ["x", "y", "z"].map(axis => "“{a.label} {axis}” and “{b.label} {axis}” for {axis}")
  expect tab.texts(role(:alert)) == [
    "log.csv wasn't opened. More than one column could be the acceleration: {names.join("; ")}. Keep one set of x, y and z, and remove the rest.",
  ]

  tab.click("Cancel")
  expect tab.texts(css("h1")) == ["Dropped 92 cm onto its bottom front left corner"]
}

test "a compass is passed over, whether it comes first or last" {
  north = "0.1,0.2,0.95"
  compass = Sensor { label: "compass", stands: north, falls: north, lands: north }
  accel = Sensor { label: "accel", lands: "0,0,25" }
  study = study_of(each(drop_seen_by(compass, accel), drop_seen_by(accel, compass)))
  expect lines_of(study).map(line => "{line.kind}, {line.height_text}, {line.peak_text}")
    == ["Drop, 78 cm, 25.0 g"]
}
