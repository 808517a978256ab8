// Which events were worst.
import ./event { Event }

// A blow at the sensor's limit could have been any size, so it comes before all that were measured.
// Between two of those, a higher fall says more than a clipped peak does.
pub fn severity(event: Event) -> (Bool, Int, Int) {
  peak = event.peak() else return (false, 0, 0)
  height = event.height()?.amount else 0
  if peak.is_minimum { (true, height, peak.amount) } else { (false, peak.amount, height) }
}

// The README's order, which is written apart from `severity` so that one slip can't change both.
pub spec fn is_worse(event: Event, other: Event) -> Bool {
  (peak, other_peak) = (event.peak()?.amount else 0, other.peak()?.amount else 0)
  (height, other_height) = (event.height()?.amount else 0, other.height()?.amount else 0)
  match (reached_limit(event), reached_limit(other)) {
    (true, false) => true
    (false, true) => false
    (true, true) => height > other_height or (height == other_height and peak > other_peak)
    (false, false) => peak > other_peak or (peak == other_peak and height > other_height)
  }
}

pub spec fn reached_limit(event: Event) -> Bool { event.peak()?.is_minimum else false }

// Every event is listed once, and none comes after a milder one.
pub spec fn is_ranking_of(events: [Event], positions: [Int]) -> Bool {
  positions.size == events.size
    and (every position in positions { 0 <= position < events.size })
    and (every i in 0..events.size { positions.has(i) })
    and every later in 0..positions.size {
      every earlier in 0..later {
        not is_worse(events[positions[later]], events[positions[earlier]])
      }
    }
}

// Returns each event's position, from the worst to the mildest.
pub fn worst_first(events: [Event]) -> List<Int> {
  claim is_ranking_of(events, result)

  var positions = List.filled_by(events.size, i => i)
  severities = events.map(severity)
  positions.sort_with((a, b) => severities[a] > severities[b])
  positions
}
