// The charts' heights. They're logarithmic away from zero, so that 0 g, 1 g and 50 g can all be
// told apart on one scale that never changes with the zoom.
import ../rules/log { one_g }
import ./trace { Point }

// Every chart is drawn in a square of this size, and stretched to fit.
pub const size = 1000.0

// The least and the most that a chart shows, in thousandths of a g.
pub data Scale { low: F64, high: F64 }

fn stretched(value: F64) -> F64 { (value.abs() / 400.0).log1p().copysign(value) }

// How far down the chart a value is, from 0 at the top to 1 at the bottom.
pub fn Scale.depth(self, value: F64) -> F64 {
  (stretched(@high) - stretched(value)) / (stretched(@high) - stretched(@low))
}

// Those of these numbers of g that are on the chart.
pub fn Scale.marks(self, candidates: [Int]) -> List<Int> {
  candidates.filter(g => 0.8 * @low <= F64(g * one_g) <= 0.8 * @high)
}

// A browser draws badly to a point that's millions of pixels away.
fn coordinates(point: Point, scale: Scale) -> Text {
  x = point.place.clamp(-50.0, 50.0) * size
  "{x.to_fixed(1)} {(scale.depth(point.value) * size).to_fixed(0)}"
}

pub fn Scale.line(self, points: [Point]) -> Text {
  points
    .map(point => "{if point.starts_line { "M" } else { "L" }}{coordinates(point, self)}")
    .join("")
}

// A path of no length at each point, which a round cap turns into a dot.
pub fn Scale.dots(self, points: [Point]) -> Text {
  points.map(point => "M{coordinates(point, self)}h0").join("")
}
