// The sensor's readings at the cursor, in words.
import ../chart/trace { Channel }
import ../rules/log { Limit, Sample, axis_reading }

// "At least" and a minus sign read badly together, so a clipped value gives its sign in words.
pub fn reading_text(sample: Sample, channel: Channel, limit: Limit) -> Text {
  // A direction is a minimum if it's within 2% of the limit, and the total is if any direction is.
  spec size = match channel {
    :total => max(sample.x.abs(), max(sample.y.abs(), sample.z.abs()))
    :x => sample.x.abs()
    :y => sample.y.abs()
    :z => sample.z.abs()
  }

  claim result.starts_with("at least ") == (100 * size >= 98 * limit)

  if channel == :total { return sample.strength(limit).text(:fine_g) }
  value = channel.of(sample)
  reading = axis_reading(value, limit)
  if value > -5 { return reading.text(:fine_g) }
  if reading.is_minimum { "{reading.text(:fine_g)}, negative" } else { "−{reading.text(:fine_g)}" }
}
