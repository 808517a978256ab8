import ./blow { find_blows }
import ./log { Sample }

fn struck(x: F64, y: F64, z: F64) -> Text { contact_for(Vector { x, y, z }).text() }

test "the part that's struck is opposite the push" {
  expect struck(0.0, 0.0, 30.0) == "bottom face"
  expect struck(-30.0, 0.0, 0.0) == "right face"
  expect struck(0.0, 20.0, 20.0) == "bottom front edge"
  expect struck(20.0, -20.0, 0.0) == "back left edge"
  expect struck(15.0, 15.0, -20.0) == "top front left corner"
}

test "a slight lean is still a flat landing" {
  expect struck(3.9, 0.0, 10.0) == "bottom face"
  expect struck(4.1, 0.0, 10.0) == "bottom left edge"
}

test "each of the 26 parts is found from its own direction" {
  push = Vector { x: F64(each(-1..2)), y: F64(each(-1..2)), z: F64(each(-1..2)) }
  if push.length() > 0.0 {
    expect contact_for(push).outward().degrees_from(-push) < 0.01
  }
}

// The crate stands upright for 100 ms, and then feels each of these for a millisecond.
fn first_contact(pulses: [(Int, Int, Int)]) -> Text {
  felt = List.filled(100, (0, 0, 1000)) + pulses
  samples = List.filled_by(felt.size, i => {
    Sample { time: i * millisecond, x: felt[i].0, y: felt[i].1, z: felt[i].2 }
  })

  log = Log(samples, 50_000)
  contact_of(log, find_blows(log)[0]).text()
}

test "a corner that hits before the base slaps down is what hit first" {
  expect first_contact([(5000, 5000, 6000), (0, 0, 1000), (0, 0, 40_000)])
    == "bottom front left corner"
}

test "ringing doesn't cancel the push" {
  expect first_contact([(9000, 0, 1000), (-9500, 0, 1000)]) == "left face"
}

test "the crate's weight isn't mistaken for part of a knock" {
  expect first_contact([(2400, 0, 1000)]) == "left face"
}

test "a flat landing isn't bent into an edge by clipping" {
  clipped = List.filled(8, (40_000, 0, 50_000))
  expect first_contact([(5000, 0, 21_000)] + clipped) == "bottom face"
  expect first_contact(clipped) == "bottom left edge"
}
