// Who had the crate, and so whose each event is.
import unicode
import ./event { Event }
import ./log { Time, day, minute }

// Whoever had the crate before the first handover.
pub const not_stated = "Not stated"

// A handover may be outside the log. This is 100 years, which keeps every sum of times within a
// page's 53 bits.
pub const farthest = 36_525 * day

pub type Instant = Int where -farthest <= it <= farthest

// The minutes by which the papers and the logger's clock may disagree.
pub type Margin = Int where 0 <= it <= 720

pub const usual_margin: Margin = 15

pub data Handover { time: Instant, holder: Text }

// Each holder is spelled in one way here, so that names can be compared as they are.
pub type Custody { pub readonly handovers: List<Handover>, pub readonly margin: Margin }
  claim every later in 0..@handovers.size {
    every earlier in 0..later { @handovers[earlier].time < @handovers[later].time }
  }

pub spec fn are_at_different_times(handovers: [Handover]) -> Bool {
  every later in 0..handovers.size {
    every earlier in 0..later { handovers[earlier].time != handovers[later].time }
  }
}

pub fn Custody.new(given: [Handover], margin: Margin) -> Custody {
  proved require are_at_different_times(given)
  claim result.margin == margin and result.handovers.size == given.size

  // No handover is lost, or moved, or given to someone else.
  claim every handover in given {
    any kept in result.handovers {
      kept.time == handover.time
        and unicode.name_key(kept.holder) == unicode.name_key(handover.holder)
    }
  }

  in_order = given.sorted_by(handover => handover.time)
  names = [Text(not_stated)] + in_order.map(handover => handover.holder)
  handovers = in_order.map(handover => {
    Handover { ..handover, holder: first_spelling(names, handover.holder) }
  })

  Custody { handovers, margin }
}

fn first_spelling(names: [Text], name: Str) -> Text {
  key = unicode.name_key(name)
  names.first_where(other => unicode.name_key(other) == key) else panic("it's one of them")
}

pub const no_handovers = Custody { handovers: [], margin: usual_margin }

pub fn Custody.is_stated(self) -> Bool { not @handovers.is_empty() }

// The ticket's rule: a holder has the crate from the instant of a handover until the next.
pub spec fn has_crate(custody: Custody, holder: Str, time: Int) -> Bool {
  handovers = custody.handovers
  (holder == not_stated and every handover in handovers { time < handover.time })
    or any i, handover in handovers {
      handover.holder == holder
        and handover.time <= time
        and (i == handovers.size - 1 or time < handovers[i + 1].time)
    }
}

fn Custody.holder_at(self, time: Int) -> Text {
  claim has_crate(self, result, time)
  claim every other: Text {
    if has_crate(self, other, time) { other == result }
  }

  @handovers.last_where(handover => handover.time <= time)?.holder else not_stated
}

// Everyone who ever has the crate, in order of first having it.
pub fn Custody.holders(self) -> List<Text> { @holders_between(-farthest - 1, farthest) }

// Everyone who had the crate from one time to another, with both included.
fn Custody.holders_between(self, from: Int, to: Int) -> List<Text> {
  var holders: List<Text> = [@holder_at(from)]
  for handover in @handovers {
    if from < handover.time <= to and not holders.has(handover.holder) {
      holders.push(handover.holder)
    }
  }

  holders
}

// The event is disputed if there's more than one.
pub fn Custody.holders_of(self, event: Event) -> List<Text> {
  @holders_between(event.start() - @margin * minute, event.end() + @margin * minute)
}

// A stretch of time with the same holder.
pub data Stint { holder: Text, start: Int, end: Int }

// The first stint starts with the log, and the last ends with it, at `end`. So either may be empty.
pub fn Custody.stints(self, end: Time) -> List<Stint> {
  var stints = List<Stint>(), holder: Text = not_stated, start = 0
  for handover in @handovers {
    if handover.holder == holder { continue }
    stints.push(Stint { holder, start: min(start, handover.time), end: handover.time })
    (holder, start) = (handover.holder, handover.time)
  }

  stints + [Stint { holder, start, end: max(start, end) }]
}
