// Which side was up.
import ./blow { is_hard }
import ./face { Face, face_toward }
import ./flat { flat_side, is_within }
import ./glimpse { holds_still, is_full_look }
import ./log { Log, Sample, Time, millisecond, minute }
import ./timeline { Timeline }

// A new side has to stay up for this long, so a tumble through it doesn't count.
pub const holding = 500 * millisecond

// A logger that takes no sample for this long has gone to sleep.
const shortest_sleep = minute

// The crate was last seen with `from` up at `start`, and first seen with `to` up at `end`.
pub data Turn { from: Face, to: Face, start: Time, end: Time }

pub data Sides { first: Face, turns: List<Turn> }

pub fn Sides.up_at(self, time: Int) -> Face {
  @turns.last_where(turn => turn.end <= time)?.to else @first
}

// A stretch of time with the same side up.
pub data Spell { up: Face, start: Time, end: Time }

pub fn Sides.spells(self, end: Time) -> List<Spell> {
  var spells = List<Spell>(), up = @first, start: Time = 0
  for turn in @turns {
    spells.push(Spell { up, start, end: turn.end })
    (up, start) = (turn.to, turn.end)
  }

  spells + [Spell { up, start, end }]
}

// A sample shows which side is up only if it's mostly gravity, and within 35 degrees of that side.
// So a crate that's leaning on a hand truck keeps the side that it had.
fn side_shown(sample: Sample) -> Face? {
  felt = sample.in_g()
  strength = felt.length()
  if not (0.7 <= strength <= 1.3) { return none }
  face = face_toward(felt)
  if face.outward().dot(felt) >= 0.82 * strength { face } else { none }
}

// The crate lies flat with this side up, to within 0.2 g, at the last sample before a minute or
// more with none.
pub spec fn is_left_with(log: Log, index: Int, up: Face) -> Bool {
  0 <= index < log.samples.size - 1
    and log.samples[index + 1].time - log.samples[index].time >= 60_000_000
    and is_within(log.samples[index], up, 200)
}

// The side that's up, if the crate lies flat and the logger then goes to sleep.
pub fn side_left_up(log: Log, index: Size) -> Face? {
  require index < log.samples.size
  claim every up: Face { (result == up) == is_left_with(log, index, up) }

  (sample, next) = (log.samples[index], try log.samples.get(index + 1))
  if next.time - sample.time >= shortest_sleep { flat_side(sample) } else { none }
}

// The first sample that shows a side decides. If none does, it's the nearest to the very first.
pub fn first_side(samples: [Sample]) -> Face {
  first = samples.first_where(sample => side_shown(sample) is not none)
  face_toward((first else samples[0]).in_g())
}

pub fn find_sides(log: Log, timeline: Timeline) -> Sides {
  // However the crate was lying when the logger slept, that's how it's said to have been.
  claim every i, sample in log.samples {
    every up: Face {
      if is_left_with(log, i, up) { result.up_at(sample.time) == up }
    }
  }

  var sides = Sides { first: first_side(log.samples), turns: [] }
  var up = sides.first, last_seen: Time = 0, pending: Turn? = none
  for i, sample in log.samples {
    // A later turn ends after any sleep so far, so it can't change what was up then.
    invariant up == (sides.turns.last()?.to else sides.first)
    invariant every turn in sides.turns { i > 0 and turn.end <= log.samples[i - 1].time }
    invariant if pending is some(turn) { i > 0 and turn.end <= log.samples[i - 1].time }
    invariant every j in 0..i {
      every left: Face {
        if is_left_with(log, j, left) {
          sides.up_at(log.samples[j].time) == left
            and if pending is some(turn) { turn.end > log.samples[j].time } else { true }
        }
      }
    }

    Sighting { shown, must_hold } = sighting_at(log, timeline, i, pending) else continue
    if shown == up {
      (last_seen, pending) = (sample.time, none)
      continue
    }

    turn = match pending {
      some(begun) if begun.to == shown => begun
      else => Turn { from: up, to: shown, start: last_seen, end: sample.time }
    }

    if sample.time - turn.end < must_hold {
      pending = turn
    } else {
      sides.turns.push(turn)
      (up, last_seen, pending) = (shown, sample.time, none)
    }
  }

  sides
}

// A side that's seen to be up, and how long it has to have been up for that to be a turn.
data Sighting { shown: Face, must_hold: Int }

// What this sample says about the sides, if anything. `pending` is a turn that's yet to hold.
fn sighting_at(log: Log, timeline: Timeline, index: Size, pending: Turn?) -> Sighting? {
  require index < log.samples.size
  claim every up: Face {
    if is_left_with(log, index, up) { result == Sighting { shown: up, must_hold: 0 } }
  }

  // A side that the crate lies flat on as the logger goes to sleep counts, however briefly it's
  // seen.
  if side_left_up(log, index) is some(shown) { return Sighting { shown, must_hold: 0 } }
  shown = try side_shown(log.samples[index])
  if pending is some(turn) and turn.to != shown and is_flash(log, timeline, turn, index) {
    return none
  }

  Sighting { shown, must_hold: holding }
}

// A frame that's ringing from a blow can show any side for an instant, for up to this long.
pub const ringing_on = 100 * millisecond

// That mustn't hide that the crate was found lying on a new side after a gap, and is still there.
fn is_flash(log: Log, timeline: Timeline, turn: Turn, index: Size) -> Bool {
  time = log.samples[index].time
  from = log.samples.partition_point(sample => sample.time < time - ringing_on)
  near = log.samples[from..log.index_at(time + ringing_on) + 1]
  next = log.samples[index..log.index_at(time + holding) + 1]
  turn.shows_lying_before(log, index)
    and near.any(sample => is_hard(sample, log.limit))
    and next.any(sample => side_shown(sample) == turn.to)
    and timeline.has_gap(turn.start, turn.end)
}

// Whether the crate is seen lying still on its new side before this sample, flat or leaning.
pub fn Turn.shows_lying_before(self, log: Log, index: Size) -> Bool {
  from = log.samples.partition_point(sample => sample.time < @end)
  var first = from
  for i in from..=index {
    goes_on = i < index and side_shown(log.samples[i]) == @to
    if goes_on and not is_full_look(log.samples, first, i) { continue }
    if holds_still(log.samples, first, i) { return true }
    first = if goes_on { i } else { i + 1 }
  }

  false
}
