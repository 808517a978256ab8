// Turning any number of samples into a line of a bounded size, without losing a single peak.
import ../rules/activity { longest_silence }
import ../rules/log { Log, Sample }
import ./span { Span }

pub const columns = 800
const block = 64

pub table Channel | label: Str {
  total           | "Total"
  x               | "Left to right"
  y               | "Front to back"
  z               | "Bottom to top"
}

pub fn Channel.of(self, sample: Sample) -> Int {
  match self {
    :total => sample.strength_squared().isqrt()
    :x => sample.x
    :y => sample.y
    :z => sample.z
  }
}

// One channel's values, with the least and the most of each block, so that a view of the whole log
// needn't look at every sample.
pub type Series { values: List<i32>, lows: List<i32>, highs: List<i32> }

pub fn Series.new(log: Log, channel: Channel) -> Series {
  values = log.samples.map(sample => i32(channel.of(sample)))
  var lows = List<i32>(), highs = List<i32>()
  for chunk in values.chunks(block) {
    lows.push(chunk.min() else panic("no chunk is empty"))
    highs.push(chunk.max() else panic("no chunk is empty"))
  }

  Series { values, lows, highs }
}

fn Series.extremes(self, first: Int, after: Int) -> (Int, Int) {
  var low = @values[first], high = @values[first], i = first
  while i < after {
    if i % block == 0 and i + block <= after {
      (low, high) = (min(low, @lows[i / block]), max(high, @highs[i / block]))
      i += block
    } else {
      (low, high) = (min(low, @values[i]), max(high, @values[i]))
      i += 1
    }
  }

  (low, high)
}

// `place` runs from 0 to 1 across the view, and `value` is in thousandths of a g.
pub data Point { place: F64, value: F64, starts_line: Bool = false }

// Samples that share a column are drawn as their first, least, most and last.
pub fn Series.points(self, log: Log, span: Span) -> List<Point> {
  var points = List<Point>(), first = log.index_at(span.start)
  while first < log.samples.size {
    time = log.samples[first].time
    after = end_of_column(log, span, first)
    (low, high) = @extremes(first, after)
    starts_line = points.is_empty() or time - log.samples[first - 1].time > longest_silence
    place = span.place(time)
    points.push(Point { place, value: F64(@values[first]), starts_line })
    if after > first + 1 {
      for value in [low, high, @values[after - 1]] {
        points.push(Point { place, value: F64(value) })
      }
    }

    if time >= span.end() { break }
    first = after
  }

  points
}

// The samples just outside the view are drawn by themselves, so that the line runs to its edges.
fn end_of_column(log: Log, span: Span, first: Int) -> Int {
  time = log.samples[first].time
  if not span.has(time) { return first + 1 }
  width = span.length.ceil_div(columns)

  // Columns are fixed in time and not to the view, so the line doesn't shimmer as it's dragged.
  last_time = min(time.round_down(width) + width - 1, span.end())
  log.index_at(last_time) + 1
}
