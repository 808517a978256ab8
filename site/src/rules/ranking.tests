import ../testing/logs { Stretch, air, feeling, log_of, standing }
import ./study { Study }

// Each blow is the milliseconds of free fall before it and its size in g, and has five seconds to
// itself. The sensor's limit is 50 g.
fn ranking_of(blows: [(Int, Int)]) -> List<Int> {
  var stretches: List<Stretch> = [standing(1)]
  for (fall_ms, g) in blows {
    stretches.extend([standing(5000), air(fall_ms), feeling(10, z: F64(g))])
  }

  Study(log_of(stretches)).ranking
}

test "the peak outranks the height, until the sensor's limit is reached" {
  expect ranking_of([(500, 10), (0, 11), (100, 11), (0, 50), (100, 49)]) == [4, 3, 2, 1, 0]
}

test "events that tie are ranked in the order that they happened" {
  expect ranking_of([(0, 9), (200, 50), (0, 9), (200, 50)]) == [1, 3, 0, 2]
  expect ranking_of([]).is_empty()
}
