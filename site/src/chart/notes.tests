import ../testing/logs { Stretch, air, feeling, log_of, standing }
import ./span { whole }

fn flight_labels(stretches: [Stretch]) -> List<Text> {
  study = Study(log_of(stretches))
  flights(study, whole(study.log.end())).map(band => "{band.what.0}: {band.what.1}")
}

test "a fall's label has the drop's height, and says when that's a minimum" {
  expect flight_labels([standing(100), air(400), feeling(10, z: 9)])
    == ["Free fall: 400 ms, so 78 cm"]
  expect flight_labels([air(401), feeling(10, z: 9)]) == ["Free fall: 400 ms, so at least 78 cm"]
  expect flight_labels([standing(100), air(100), feeling(10, z: 8), air(450), feeling(10, z: 9)])
    == ["Free fall: 100 ms, so at least 4 cm", "Bounce 1: 450 ms"]
}

test "a flight that a pothole caused has no height" {
  expect flight_labels([standing(100), feeling(10, z: 8), air(150), feeling(10, z: 6)])
    == ["In the air: 150 ms"]
}

test "each blow's label is at its crest, and only the one that was clipped is a minimum" {
  study = Study(log_of([
    standing(100),
    air(400),
    feeling(10, z: 30),
    air(240),
    feeling(10, z: 70),
    standing(241),
  ]))
  expect peaks(study, whole(study.log.end())).map(peak => (peak.label, peak.place))
    == [("30.0 g", 0.505), ("at least 50.0 g", 0.755)]
}
