import ../rules/sketch { Stretch, sketch }
import ./span { whole }

fn flight_labels(stretches: [Stretch]) -> List<Text> {
  study = Study(sketch(stretches))
  flights(study, whole(study.log.end())).map(band => "{band.what.0}: {band.what.1}")
}

test "a fall's label has the drop's height, and says when that's a minimum" {
  expect flight_labels([:held(100), :falling(400), :hit(10, 9000)])
    == ["Free fall: 400 ms, so 78 cm"]
  expect flight_labels([:falling(401), :hit(10, 9000)]) == ["Free fall: 400 ms, so at least 78 cm"]
  expect flight_labels([:held(100), :falling(100), :hit(10, 8000), :falling(450), :hit(10, 9000)])
    == ["Free fall: 100 ms, so at least 4 cm", "Bounce 1: 450 ms"]
}

test "a flight that a pothole caused has no height" {
  expect flight_labels([:held(100), :hit(10, 8000), :falling(150), :hit(10, 6000)])
    == ["In the air: 150 ms"]
}

test "each blow's label is at its crest, and only the one that was clipped is a minimum" {
  study = Study(sketch([
    :held(100), :falling(400), :hit(10, 30_000), :falling(240), :hit(10, 70_000), :held(241),
  ]))
  expect peaks(study, whole(study.log.end())).map(peak => (peak.label, peak.place))
    == [("30.0 g", 0.505), ("at least 50.0 g", 0.755)]
}
