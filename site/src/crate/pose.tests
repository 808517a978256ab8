import ../examples/recorder { Recorder }
import ../rules/face { Face }

const corner = Vector { x: -1.0, y: -1.0, z: -1.0 }

// The crate is let go at 800 ms, lands at 1,200 ms, and bounces for 400 ms.
fn dropped() -> Study {
  var crate = Recorder(100_000, 1)
  crate.drop(0.7845, corner, 10, springiness: 0.5)
  Study(crate.finish())
}

test "the crate is held, falls faster and faster, and bounces to a quarter of its height" {
  study = dropped()
  lifts = [500, 1000, 1205, 1410].map(ms => pose_at(study, ms * millisecond).lift.round_to(1))
  expect lifts == [0.8, 0.6, 0.0, 0.2]
  stages = [500, 1000, 1410].map(ms => pose_at(study, ms * millisecond).stage)
  expect stages == [Stage.held, :airborne(0), :airborne(1)]
}

test "a dropped crate is drawn landing on the corner that was struck, and ends up upright" {
  study = dropped()
  landing = pose_at(study, 1205 * millisecond)
  expect landing.stage is :striking(0, on) and on.text() == "bottom front left corner"
  expect landing.up.degrees_from(-corner) < 2.0
  expect pose_at(study, study.log.end()).up.degrees_from(Face.top.outward()) < 2.0
}

test "a knock from the side neither lifts the crate nor leans it" {
  var crate = Recorder(100_000, 1)
  crate.knock(Face.left.outward(), 2.0, 10)
  pose = pose_at(Study(crate.finish()), 505 * millisecond)
  expect pose.lift == 0.0 and pose.up.degrees_from(Face.top.outward()) < 2.0
  expect pose.stage is :striking(0, _)
}
