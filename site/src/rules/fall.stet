// Free fall, which is the only thing that a height is ever worked out from.
import ./log { Sample, Time, follows_closely, is_in_order, millisecond, second }
import ./reading { Reading }
import ./swing { is_swing }
import ./toss { climb_of_throw, was_pushed }
import ./weightless {
  Run, is_run, is_weightless, is_whole_run, misses_start, runs_before, shortest_run,
}

// Anything longer is a dead sensor, since three seconds would be a fall of 44 m.
pub const longest_fall = 3 * second

// Padding takes a moment to bite, so the impact may be felt this long after the weight returns.
const longest_landing = 40 * millisecond

// A run of weightless samples, from the time of the first to the time of the last. It's partial if
// the log doesn't show the crate being let go, so the fall may have begun earlier. `climb` is
// how much of it was spent going up, if the crate was thrown. `was_held` is whether the log shows
// it bearing its weight since the previous blow. If it was weightless again before the impact,
// `broken_at` is the time of the sample that broke the run.
pub data Fall {
  first: Size,
  last: Size,
  start: Time,
  end: Time,
  is_partial: Bool,
  was_held: Bool,
  climb: Int,
  broken_at: Time?,
}
  where first < last
    and shortest_run <= end - start <= longest_fall
    and 0 <= 2 * climb <= end - start
    and end <= (broken_at else end)

// What it means for free fall to have come before the impact at this position.
pub spec fn leads_to(samples: [Sample], first: Int, last: Int, impact: Int) -> Bool {
  is_run(samples, first, last, impact, 40 * millisecond)
}

// It's all of the weightlessness, and not just a part of it.
pub spec fn is_whole_fall(samples: [Sample], first: Int, last: Int, impact: Int) -> Bool {
  is_whole_run(samples, first, last, impact, 40 * millisecond)
}

pub spec fn is_weightless_between(samples: [Sample], last: Int, impact: Int) -> Bool {
  any i, sample in samples { last < i < impact and is_weightless(sample) }
}

// For over 100 ms no sample is weightless, and none is more than 25 ms from the next.
pub spec fn bears_weight(samples: [Sample], from: Int, to: Int) -> Bool {
  0 <= from < to < samples.size
    and (every i in from..=to { not is_weightless(samples[i]) })
    and (every i in from..to { samples[i + 1].time - samples[i].time <= 25 * millisecond })
    and samples[to].time - samples[from].time > 100 * millisecond
}

// Finds the fall that ended in this impact, looking no further back than `floor`, which is where
// the previous blow ended.
pub fn fall_before(samples: [Sample], impact: Size, floor: Size) -> Fall? {
  require impact < samples.size
  proved require is_in_order(samples)
  claim if result is some(fall) {
    is_whole_fall(samples, fall.first, fall.last, impact)
      and floor <= fall.last
      and fall.start == samples[fall.first].time
      and fall.end == samples[fall.last].time
  }

  // A run is the fall unless it's a dead sensor or a swing, and nothing else can set it aside.
  claim every last in floor..impact {
    every first in 0..last {
      if is_whole_fall(samples, first, last, impact) {
        is_dead = samples[last].time - samples[first].time > 3 * second
        if is_dead or is_swing(samples, min(floor, first), first, last) {
          result is none
        } else {
          result is some(fall) and fall.first == first and fall.last == last
        }
      }
    }
  }

  // It's partial just if the log misses its start, or it was weightless a moment before that too.
  claim if result is some(fall) {
    fall.is_partial
      == (misses_start(samples, fall.first) or any i in floor..fall.first {
        is_weightless(samples[i]) and fall.start - samples[i + 1].time <= 250 * millisecond
      })
  }

  claim if result is some(fall) {
    fall.was_held == any to in floor..fall.first {
      any from in floor..to { bears_weight(samples, from, to) }
    }
  }

  claim if result is some(fall) { fall.climb == 0 or was_pushed(samples, fall.first) }
  claim if result is some(fall) {
    (fall.broken_at is not none) == is_weightless_between(samples, fall.last, impact)
  }

  Run { first, last } = try runs_before(samples, impact, longest_landing, floor: floor).first()
  (start, end) = (samples[first].time, samples[last].time)
  if end - start > longest_fall { return none }
  from = min(floor, first)
  if is_swing(samples, from, first, last) { return none }
  is_partial = not shows_release(samples, first, floor)
  climb = climb_of_throw(samples, from, first).clamp(0, (end - start) / 2)
  Fall {
    first,
    last,
    start,
    end,
    is_partial,
    was_held: shows_support(samples, floor, first),
    climb,
    broken_at: break_after(samples, last, impact),
  }
}

// When the run that ends at `last` was broken, if the crate was weightless again before the impact.
fn break_after(samples: [Sample], last: Size, impact: Size) -> Time? {
  require last < impact < samples.size
  proved require is_in_order(samples)
  claim (result is not none) == is_weightless_between(samples, last, impact)
  claim if result is some(time) { samples[last].time <= time }

  if samples[last + 1..impact].any(is_weightless) { samples[last + 1].time } else { none }
}

// A crate that was weightless this recently may not have been stopped since.
pub const longest_scrape = 250 * millisecond

// The log has to show the crate being held just before the fall. A rattle or a scrape on the way
// down isn't that, and nor is a logger that only woke up once it was falling.
fn shows_release(samples: [Sample], first: Size, floor: Size) -> Bool {
  require first < samples.size
  proved require is_in_order(samples)
  proved require misses_start(samples, first) or not is_weightless(samples[first - 1])
  claim result
    == not (misses_start(samples, first) or any i in floor..first {
      is_weightless(samples[i]) and samples[first].time - samples[i + 1].time <= 250 * millisecond
    })

  if not follows_closely(samples, first) { return false }
  var held = first - 1
  while held > floor and not is_weightless(samples[held - 1]) {
    invariant 0 <= held < first and samples[first].time - samples[held].time <= longest_scrape
    invariant every i in held..first { not is_weightless(samples[i]) }

    if samples[first].time - samples[held - 1].time > longest_scrape { return true }
    held -= 1
  }

  held <= floor
}

// A rebound leaves the ground within this long of the blow that caused it.
pub const springing = 100 * millisecond

fn shows_support(samples: [Sample], floor: Size, first: Size) -> Bool {
  require first < samples.size
  proved require is_in_order(samples)
  claim result == any to in floor..first {
    any from in floor..to { bears_weight(samples, from, to) }
  }

  var since = floor
  for i in floor..first {
    // `since` starts the latest stretch of weight, and no earlier one was long enough.
    invariant floor <= since <= i
      and (since == floor or is_weightless(samples[since - 1]) or misses_start(samples, since))
    invariant every to in floor..i {
      every from in floor..to { not bears_weight(samples, from, to) }
    }

    if is_weightless(samples[i]) {
      since = i + 1
    } else if not follows_closely(samples, i) {
      since = i
    } else if samples[i].time - samples[since].time > springing {
      prove bears_weight(samples, since, i)
      return true
    }
  }

  false
}

// On average, a fall begins half a step before its first sample and ends half a step after its
// last. A partial one gets no such allowance, so that its height is a true minimum.
pub fn Fall.duration(self) -> Int {
  claim if @is_partial { result == @end - @start }
  claim @end - @start <= result and (result - (@end - @start)) * (@last - @first) <= @end - @start

  seen = @end - @start
  if @is_partial { seen } else { seen + seen / (@last - @first) }
}

// That allowance never runs past the sample that broke a fall, since its height is a minimum too.
pub fn Fall.descent(self) -> Int {
  claim @end - @start <= result + @climb <= @duration()
  claim match @broken_at {
    some(time) => result + @climb <= time - @start
    none => result + @climb == @duration()
  }

  until = @broken_at else return @duration() - @climb
  min(@duration(), until - @start) - @climb
}

// Half of g times the square of the time coming down, in millimeters.
pub fn Fall.height(self) -> Reading {
  claim result.is_minimum == (@is_partial or @broken_at is not none)
  spec exact_trillionths = 4903 * @descent() * @descent()
  claim 0 <= exact_trillionths - result.amount * 1_000_000_000_000 < 2_000_000_000_000

  time = @descent()
  Reading {
    amount: time * time / 1000 * 4903 / 1_000_000_000,
    is_minimum: @is_partial or @broken_at is not none,
  }
}
