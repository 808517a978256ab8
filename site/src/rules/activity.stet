// Telling rests, rides and handling apart. For a moment of lying still, see glimpse.stet.
import ./fall { longest_fall }
import ./log { Log, Sample, Time, minute, second, seconds }
import ./noise { Lull, lull_from, noise_of }
import ./timeline { Activity, Timeline }
import ./vector { Vector }
import ./weightless { is_weightless }

// Nothing can be said of a longer time than this between two samples.
pub const longest_silence = 30 * minute

// A resting crate stays within this many g of where it was, or within the sensor's noise. A briefer
// pause, as at a traffic light, is part of the movement around it.
const resting_within = 0.05
const shortest_rest = 2 * minute

// A lull that starts on a movement's last sample can run on into the rest that follows before it's
// given up on. So its doubtful samples are looked at again, up to this many.
const second_look = 50

// Movement is judged in windows, which have to be long enough to see a lean come and go.
const window_length = 30 * second
const window_samples = 12
const shortest_ride = 3 * minute

// A window has no movement to judge unless its variance is this many times the noise's.
const least_movement = 1.5

pub fn find_phases(log: Log) -> Timeline {
  claim result.end >= log.end()

  noise = noise_of(log.samples)
  var timeline = Timeline(), first = 0
  for i in 1..log.samples.size {
    if log.samples[i].time - log.samples[i - 1].time <= longest_silence { continue }
    add_recorded(edit timeline, log.samples[first..i], noise)
    timeline.extend(:gap, log.samples[i].time)
    first = i
  }

  add_recorded(edit timeline, log.samples[first..], noise)
  timeline
}

// Picks out the rests, and hands on what lies between them.
fn add_recorded(edit timeline: Timeline, samples: [Sample], noise: F64) {
  var moving_from = 0, first = 0
  while first < samples.size {
    lull = quiet_from(samples, first, noise)
    if is_rest(samples, first, lull) {
      add_movement(edit timeline, samples[moving_from..first + 1], noise)
      moving_from = min(lull.after, samples.size - 1)
      activity: Activity = if is_dead(samples[first..lull.calm]) { :gap } else { :rest }
      timeline.extend(activity, samples[moving_from].time)
      first = lull.after
    } else {
      first = max(lull.calm, lull.after - second_look)
    }
  }

  add_movement(edit timeline, samples[moving_from..], noise)
}

// The crate is quiet for as long as it stays near where it was, or within the sensor's noise.
fn quiet_from(samples: [Sample], first: Size, noise: F64) -> Lull {
  (end, lull) = (first_stray(samples, first), lull_from(samples, first, noise))
  Lull { calm: max(lull.calm, end), after: max(lull.after, end) }
}

// The first sample that's too far from this one for a resting crate.
fn first_stray(samples: [Sample], first: Size) -> Size {
  anchor = samples[first].in_g()
  for i in first + 1..samples.size {
    if (samples[i].in_g() - anchor).length() > resting_within { return i }
  }

  samples.size
}

// A quiet spell at either end of the record may have gone on for any time, so a second of it will
// do. Any length will if it's the whole record.
fn is_rest(samples: [Sample], first: Size, lull: Lull) -> Bool {
  if first == 0 and lull.after == samples.size { return true }
  is_at_edge = first == 0 or lull.after == samples.size
  length = samples[lull.calm - 1].time - samples[first].time
  lull.calm - first >= 3 and length >= (if is_at_edge { second } else { shortest_rest })
}

// A quiet sensor that feels nothing, for longer than any fall, isn't recording.
fn is_dead(quiet: [Sample]) -> Bool {
  is_weightless(quiet[0]) and quiet[quiet.size - 1].time - quiet[0].time > longest_fall
}

type Motion = pause | road | other
type Window { length: Int, end: Time, motion: Motion }

// A ride is minutes of road vibration. Any other movement is handling. A pause goes with whatever
// comes next, and isn't among those minutes.
fn add_movement(edit timeline: Timeline, samples: [Sample], noise: F64) {
  windows = windows_of(samples, noise).filter(window => window.motion != :pause)
  var road_until = timeline.end, shaken = 0
  for i, window in windows {
    // One odd window in the middle of a ride is a corner or a hard stop.
    is_bridged =
      0 < i < windows.size - 1 and windows[i - 1].motion == :road and windows[i + 1].motion == :road
    if window.motion == :road or is_bridged {
      shaken += window.length
    } else {
      add_road(edit timeline, road_until, shaken)
      timeline.extend(:handling, window.end)
      shaken = 0
    }

    road_until = window.end
  }

  add_road(edit timeline, samples[samples.size - 1].time, shaken)
}

fn add_road(edit timeline: Timeline, until: Time, shaken: Int) {
  timeline.extend(if shaken >= shortest_ride { :ride } else { :handling }, until)
}

// A remainder that's too small to judge by itself joins the last window.
fn windows_of(samples: [Sample], noise: F64) -> List<Window> {
  var windows = List<Window>(), first = 0
  end = samples.size - 1
  for last in 1..samples.size {
    if last == end or (fills_window(samples, first, last) and fills_window(samples, last, end)) {
      length = samples[last].time - samples[first].time
      motion = motion_in(samples[first..last + 1], noise)
      windows.push(Window { length, end: samples[last].time, motion })
      first = last
    }
  }

  windows
}

fn fills_window(samples: [Sample], first: Int, last: Int) -> Bool {
  last - first >= window_samples and samples[last].time - samples[first].time >= window_length
}

// A road shakes a crate up and down and keeps it level. People lean it, and swing it sideways.
fn motion_in(samples: [Sample], noise: F64) -> Motion {
  mean = mean_by_time(samples)
  up = mean.unit()
  var vertical = 0.0, overall = 0.0
  for i in 1..samples.size {
    stray = samples[i - 1].in_g() - mean
    weight = seconds(samples[i].time - samples[i - 1].time)
    vertical += weight * stray.dot(up) * stray.dot(up)
    overall += weight * stray.dot(stray)
  }

  sideways = (overall - vertical) / 2.0
  flicker = noise * noise * seconds(samples[samples.size - 1].time - samples[0].time)
  if max(vertical, sideways) <= least_movement * flicker { return :pause }
  if sideways < vertical { :road } else { :other }
}

// Each sample counts for the time until the next, or a burst of fast ones would drown out the rest.
fn mean_by_time(samples: [Sample]) -> Vector {
  var total = Vector {}
  for i in 1..samples.size {
    total += samples[i - 1].in_g() * seconds(samples[i].time - samples[i - 1].time)
  }

  total / seconds(max(samples[samples.size - 1].time - samples[0].time, 1))
}
