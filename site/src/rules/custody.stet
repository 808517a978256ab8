// Who had the crate, and so whose each event is.
import unicode
import ./event { Event }
import ./log { Time, day, minute }

// Whoever had the crate before the first handover.
pub const not_stated = "Not stated"

// A handover may be outside the log. This is 100 years, which keeps every sum of times within a
// page's 53 bits.
pub const farthest = 36_525 * day

pub type Instant = Int where -farthest <= it <= farthest

// The minutes by which the papers and the logger's clock may disagree.
pub type Margin = Int where 0 <= it <= 720

pub const usual_margin: Margin = 15

pub data Handover { time: Instant, holder: Text }

// Each holder is spelled in one way here, so that names can be compared as they are.
pub type Custody { pub readonly handovers: List<Handover>, pub readonly margin: Margin }
  claim every later in 0..@handovers.size {
    every earlier in 0..later { @handovers[earlier].time < @handovers[later].time }
  }

pub spec fn are_at_different_times(handovers: [Handover]) -> Bool {
  every later in 0..handovers.size {
    every earlier in 0..later { handovers[earlier].time != handovers[later].time }
  }
}

pub fn Custody.new(given: [Handover], margin: Margin) -> Custody {
  proved require are_at_different_times(given)
  claim result.margin == margin and result.handovers.size == given.size

  // No handover is lost, or moved, or given to someone else.
  claim every handover in given {
    any kept in result.handovers {
      kept.time == handover.time
        and unicode.name_key(kept.holder) == unicode.name_key(handover.holder)
    }
  }

  // Names that differ only in case or outer spaces are one holder.
  claim every a in result.handovers {
    every b in result.handovers {
      (a.holder == b.holder) == (unicode.name_key(a.holder) == unicode.name_key(b.holder))
    }
  }

  in_order = given.sorted_by(handover => handover.time)
  names = [Text(not_stated)] + in_order.map(handover => handover.holder)
  handovers = in_order.map(handover => {
    Handover { ..handover, holder: first_spelling(names, handover.holder) }
  })

  Custody { handovers, margin }
}

fn first_spelling(names: [Text], name: Str) -> Text {
  key = unicode.name_key(name)
  names.first_where(other => unicode.name_key(other) == key) else panic("it's one of them")
}

pub const no_handovers = Custody { handovers: [], margin: usual_margin }

pub fn Custody.is_stated(self) -> Bool { not @handovers.is_empty() }

// A holder has the crate from the instant of a handover until the next.
pub spec fn has_crate(custody: Custody, holder: Str, time: Int) -> Bool {
  handovers = custody.handovers
  (holder == not_stated and every handover in handovers { time < handover.time })
    or any i, handover in handovers {
      handover.holder == holder
        and handover.time <= time
        and (i == handovers.size - 1 or time < handovers[i + 1].time)
    }
}

fn Custody.holder_at(self, time: Int) -> Text {
  claim has_crate(self, result, time)
  claim every other: Text {
    if has_crate(self, other, time) { other == result }
  }

  @handovers.last_where(handover => handover.time <= time)?.holder else not_stated
}

// Everyone who ever has the crate, in order of first having it.
pub fn Custody.holders(self) -> List<Text> {
  claim has_no_repeats(result)
  claim result.has(not_stated) and every handover in @handovers { result.has(handover.holder) }

  @holders_between(-farthest - 1, farthest)
}

pub spec fn Custody.ever_has(self, holder: Str) -> Bool {
  holder == not_stated or any handover in @handovers { handover.holder == holder }
}

pub spec fn has_no_repeats(names: [Text]) -> Bool {
  every later in 0..names.size {
    every earlier in 0..later { names[earlier] != names[later] }
  }
}

// Everyone who had the crate from one time to another, with both included.
fn Custody.holders_between(self, from: Int, to: Int) -> List<Text> {
  claim result.size >= 1 and has_no_repeats(result)
  claim every name: Text {
    result.has(name) == any time in from..=max(from, to) { has_crate(self, name, time) }
  }

  var holders: List<Text> = [@holder_at(from)]
  for at, handover in @handovers {
    invariant every name in holders {
      any time in from..=max(from, to) { has_crate(self, name, time) }
    }

    invariant every i in 0..at {
      if from < @handovers[i].time <= to { holders.has(@handovers[i].holder) }
    }

    prove has_crate(self, handover.holder, handover.time)
    if from < handover.time <= to and not holders.has(handover.holder) {
      holders.push(handover.holder)
    }
  }

  holders
}

// The event is disputed if there's more than one.
pub fn Custody.holders_of(self, event: Event) -> List<Text> {
  spec from = runs_from(event) - @margin * 60_000_000
  spec to = runs_to(event) + @margin * 60_000_000

  // It names everyone who had the crate within the margin, once each, and nobody else.
  claim result.size >= 1 and has_no_repeats(result)
  claim every name: Text {
    result.has(name) == any time in from..=max(from, to) { has_crate(self, name, time) }
  }

  // Nobody is blamed alone for what may have happened in someone else's hands.
  claim if result.size == 1 {
    every time in from..=to {
      every other: Text { has_crate(self, other, time) == (other == result[0]) }
    }
  }

  prove every time in from..=to {
    any name: Text { has_crate(self, name, time) }
  } by {
    prove has_crate(self, @holder_at(time), time)
  }

  @holders_between(event.start() - @margin * minute, event.end() + @margin * minute)
}

// These are written apart from `Event.start` and `Event.end`, so that one slip can't change both.
spec fn runs_from(event: Event) -> Int {
  impact = event.impact else return event.turn?.start else 0
  impact.incident.landing.fall?.start else impact.incident.landing.start
}

spec fn runs_to(event: Event) -> Int {
  impact = event.impact else return event.turn?.end else 0
  impact.incident.bounces.last()?.end else impact.incident.landing.end
}

// A stretch of time with the same holder.
pub data Stint { holder: Text, start: Int, end: Int }

pub spec fn is_chain(stints: [Stint]) -> Bool {
  (every stint in stints { stint.start <= stint.end })
    and every i in 1..stints.size { stints[i - 1].end == stints[i].start }
}

// The first stint starts with the log, and the last ends with it, at `end`. So either may be empty.
pub fn Custody.stints(self, end: Time) -> List<Stint> {
  claim result.size >= 1 and is_chain(result)
  claim result[0].start <= 0 and end <= result[result.size - 1].end
  claim every stint in result { @ever_has(stint.holder) }

  // Time is split exactly at handovers.
  claim every stint in result {
    every time in stint.start..stint.end { has_crate(self, stint.holder, time) }
  }

  var stints = List<Stint>(), holder: Text = not_stated, start = 0
  for at, handover in @handovers {
    invariant holder == if at == 0 { not_stated } else { @handovers[at - 1].holder }
    invariant at == 0
      or every time in start..@handovers[at - 1].time { has_crate(self, holder, time) }

    if handover.holder == holder { continue }
    stints.push(Stint { holder, start: min(start, handover.time), end: handover.time })
    (holder, start) = (handover.holder, handover.time)
  }

  stints + [Stint { holder, start, end: max(start, end) }]
}
