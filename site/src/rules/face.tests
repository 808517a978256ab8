import ../testing/logs { Stretch, feeling, log_of, standing }
import ./blow { find_blows }

fn struck(x: F64, y: F64, z: F64) -> Text { contact_for(Vector { x, y, z }).text() }

test "the part that's struck is opposite the push" {
  expect struck(0.0, 0.0, 30.0) == "bottom face"
  expect struck(-30.0, 0.0, 0.0) == "right face"
  expect struck(0.0, 20.0, 20.0) == "bottom front edge"
  expect struck(20.0, -20.0, 0.0) == "back left edge"
  expect struck(15.0, 15.0, -20.0) == "top front left corner"
}

test "a slight lean is still a flat landing" {
  expect struck(3.9, 0.0, 10.0) == "bottom face"
  expect struck(4.1, 0.0, 10.0) == "bottom left edge"
}

test "each of the 26 faces, edges and corners is found from its own direction" {
  push = Vector { x: F64(each(-1..2)), y: F64(each(-1..2)), z: F64(each(-1..2)) }
  if push.length() > 0.0 {
    expect contact_for(push).outward().degrees_from(-push) < 0.01
  }
}

fn first_contact(blow: [Stretch]) -> Text {
  log = log_of([standing(100)] + blow)
  contact_of(log, find_blows(log)[0]).text()
}

test "a corner that hits before the base slaps down is what hit first" {
  expect first_contact([feeling(1, x: 5, y: 5, z: 6), standing(1), feeling(1, z: 40)])
    == "bottom front left corner"
}

test "ringing doesn't cancel the push" {
  expect first_contact([feeling(1, x: 9, z: 1), feeling(1, x: -9.5, z: 1)]) == "left face"
}

test "the crate's weight isn't mistaken for part of a knock" {
  expect first_contact([feeling(1, x: 2.4, z: 1)]) == "left face"
}

test "a flat landing isn't bent into an edge by clipping" {
  clipped = feeling(8, x: 40, z: 50)
  expect first_contact([feeling(1, x: 5, z: 21), clipped]) == "bottom face"
  expect first_contact([clipped]) == "bottom left edge"
}
