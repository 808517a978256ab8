// The part of the log that's in view.
import ../rules/log { Time, longest_log, millisecond }

pub const narrowest = 10 * millisecond

pub data Span { start: Time, length: Time } where length >= narrowest

pub fn Span.end(self) -> Int { @start + @length }
pub fn Span.has(self, time: Int) -> Bool { @start <= time <= @end() }

// The nearest span to the one that's asked for, in a log that ends at `end`.
pub fn fitted(start: Int, length: Int, end: Time) -> Span {
  claim result.end() <= max(end, narrowest)
  claim if 0 <= start and narrowest <= length and start + length <= end {
    result.start == start and result.length == length
  }

  whole = max(end, narrowest)
  kept = length.clamp(narrowest, whole)
  Span { start: start.clamp(0, whole - kept), length: kept }
}

pub fn whole(end: Time) -> Span { fitted(0, end, end) }

pub fn centered(middle: Int, length: Int, end: Time) -> Span {
  fitted(middle - length / 2, length, end)
}

// How far across the view a time is, from 0 at the left to 1 at the right.
pub fn Span.place(self, time: Int) -> F64 { F64(time - @start) / F64(@length) }

pub fn Span.time_at(self, place: F64) -> Int { @start + rounded(place * F64(@length)) }

// Makes everything `scale` times as wide, and moves what was at the place `from` to the place `to`.
pub fn Span.moved(self, from: F64, to: F64, scale: F64, end: Time) -> Span {
  length = fitted(0, rounded(F64(@length) / scale), end).length
  fitted(@time_at(from) - rounded(to * F64(length)), length, end)
}

// The smallest span that holds both.
pub fn Span.joined(self, other: Span, end: Time) -> Span {
  start = min(@start, other.start)
  fitted(start, max(@end(), other.end()) - start, end)
}

// How many doublings of the zoom lie between two spans.
pub fn Span.octaves_from(self, other: Span) -> F64 {
  (F64(@length) / F64(other.length)).log2().abs()
}

// A step on the way to a span that's inside or around this one. The zoom changes at an even rate,
// about the one time that's at the same place in both, so the smaller span never leaves the view.
pub fn Span.toward(self, goal: Span, part: F64, end: Time) -> Span {
  length = F64(@length) * (F64(goal.length) / F64(@length)).pow(part)
  change = F64(goal.length - @length)
  progress = if change == 0.0 { part } else { (length - F64(@length)) / change }
  fitted(@start + rounded(F64(goal.start - @start) * progress), rounded(length), end)
}

fn rounded(time: F64) -> Int {
  time.round().to_int_clamped(-2 * longest_log, 2 * longest_log)
}
