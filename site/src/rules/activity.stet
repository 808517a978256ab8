// Telling rests, rides and handling apart.
import ./log { Log, Sample, Time, minute, second, seconds }
import ./timeline { Timeline }
import ./vector { Vector }

// Nothing can be said of a longer time than this between two samples.
pub const longest_silence = 30 * minute

// A resting crate stays within this many g of where it was. A briefer pause, as at a traffic light,
// is part of the movement around it.
const stillness = 0.05
const shortest_rest = 2 * minute

// Movement is judged in windows, which have to be long enough to see a lean come and go.
const window_length = 30 * second
const window_samples = 12
const shortest_ride = 3 * minute

pub fn find_phases(log: Log) -> Timeline {
  var timeline = Timeline(), first = 0
  for i in 1..log.samples.size {
    if log.samples[i].time - log.samples[i - 1].time <= longest_silence { continue }
    add_recorded(edit timeline, log.samples[first..i])
    timeline.extend(:gap, log.samples[i].time)
    first = i
  }

  add_recorded(edit timeline, log.samples[first..])
  timeline
}

// Picks out the rests, and hands on what lies between them.
fn add_recorded(edit timeline: Timeline, samples: [Sample]) {
  var moving_from = 0, first = 0
  while first < samples.size {
    after = end_of_stillness(samples, first)
    if is_rest(samples, first, after) {
      add_movement(edit timeline, samples[moving_from..first + 1])
      moving_from = min(after, samples.size - 1)
      timeline.extend(:rest, samples[moving_from].time)
    }

    first = after
  }

  add_movement(edit timeline, samples[moving_from..])
}

fn end_of_stillness(samples: [Sample], first: Size) -> Size {
  anchor = samples[first].in_g()
  for i in first + 1..samples.size {
    if (samples[i].in_g() - anchor).length() > stillness { return i }
  }

  samples.size
}

// Stillness at either end of the record may have gone on for any time, so a second of it will do.
fn is_rest(samples: [Sample], first: Size, after: Size) -> Bool {
  is_at_edge = first == 0 or after == samples.size
  length = samples[after - 1].time - samples[first].time
  after - first >= 3 and length >= (if is_at_edge { second } else { shortest_rest })
}

type Window { end: Time, is_road: Bool }

// A ride is minutes of road vibration. Any other movement is handling.
fn add_movement(edit timeline: Timeline, samples: [Sample]) {
  windows = windows_of(samples)
  var road_until = timeline.end
  for i, window in windows {
    // One odd window in the middle of a ride is a corner or a hard stop.
    is_bridged = 0 < i < windows.size - 1 and windows[i - 1].is_road and windows[i + 1].is_road
    if not (window.is_road or is_bridged) {
      add_road(edit timeline, road_until)
      timeline.extend(:handling, window.end)
    }

    road_until = window.end
  }

  add_road(edit timeline, road_until)
}

fn add_road(edit timeline: Timeline, until: Time) {
  timeline.extend(if until - timeline.end >= shortest_ride { :ride } else { :handling }, until)
}

// A remainder that's too small to judge by itself joins the last window.
fn windows_of(samples: [Sample]) -> List<Window> {
  var windows = List<Window>(), first = 0
  end = samples.size - 1
  for last in 1..samples.size {
    if last == end or (fills_window(samples, first, last) and fills_window(samples, last, end)) {
      windows.push(Window { end: samples[last].time, is_road: is_road(samples[first..last + 1]) })
      first = last
    }
  }

  windows
}

fn fills_window(samples: [Sample], first: Int, last: Int) -> Bool {
  last - first >= window_samples and samples[last].time - samples[first].time >= window_length
}

// A road shakes a crate up and down and keeps it level. People lean it, and swing it sideways.
fn is_road(samples: [Sample]) -> Bool {
  mean = mean_of(samples)
  up = mean.unit()
  var vertical = 0.0, overall = 0.0
  for i in 1..samples.size {
    stray = samples[i - 1].in_g() - mean
    weight = seconds(samples[i].time - samples[i - 1].time)
    vertical += weight * stray.dot(up) * stray.dot(up)
    overall += weight * stray.dot(stray)
  }

  overall - vertical < 2.0 * vertical
}

// Each sample counts for the time until the next, or a burst of fast ones would drown out the rest.
fn mean_of(samples: [Sample]) -> Vector {
  var total = Vector {}
  for i in 1..samples.size {
    total += samples[i - 1].in_g() * seconds(samples[i].time - samples[i - 1].time)
  }

  total / seconds(max(samples[samples.size - 1].time - samples[0].time, 1))
}
