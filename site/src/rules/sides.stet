// Which side was up.
import ./face { Face, face_toward }
import ./log { Log, Sample, Time, millisecond }

// A new side has to stay up for this long, so a tumble through it doesn't count.
pub const holding = 500 * millisecond

// The crate was last seen with `from` up at `start`, and first seen with `to` up at `end`.
pub data Turn { from: Face, to: Face, start: Time, end: Time }

pub data Sides { first: Face, turns: List<Turn> }

pub fn Sides.up_at(self, time: Int) -> Face {
  @turns.last_where(turn => turn.end <= time)?.to else @first
}

// A stretch of time with the same side up.
pub data Spell { up: Face, start: Time, end: Time }

pub fn Sides.spells(self, end: Time) -> List<Spell> {
  var spells = List<Spell>(), up = @first, start: Time = 0
  for turn in @turns {
    spells.push(Spell { up, start, end: turn.end })
    (up, start) = (turn.to, turn.end)
  }

  spells + [Spell { up, start, end }]
}

// A sample shows which side is up only if it's mostly gravity, and within 35 degrees of that side.
// So a crate that's leaning on a hand truck keeps the side that it had.
fn side_shown(sample: Sample) -> Face? {
  felt = sample.in_g()
  strength = felt.length()
  if not (0.7 <= strength <= 1.3) { return none }
  face = face_toward(felt)
  if face.outward().dot(felt) >= 0.82 * strength { face } else { none }
}

pub fn find_sides(log: Log) -> Sides {
  first = log.samples.first_where(sample => side_shown(sample) is not none)
  var sides = Sides { first: face_toward((first else log.samples[0]).in_g()), turns: [] }
  var up = sides.first, last_seen: Time = 0, pending: Turn? = none
  for sample in log.samples {
    shown = side_shown(sample) else continue
    if shown == up {
      (last_seen, pending) = (sample.time, none)
    } else if pending is some(turn) and turn.to == shown {
      if sample.time - turn.end < holding { continue }
      sides.turns.push(turn)
      (up, last_seen, pending) = (shown, sample.time, none)
    } else {
      pending = Turn { from: up, to: shown, start: last_seen, end: sample.time }
    }
  }

  sides
}

// This is the cosine of 10 degrees.
const flat_from = 0.985

// When the crate settled flat with its new side up, unless it turned again before it did.
pub fn came_flat(log: Log, turn: Turn, next: Turn?) -> Time? {
  var since: Time? = none
  for sample in log.samples[log.index_at(turn.end)..log.index_at(next?.end else log.end()) + 1] {
    is_flat = sample.in_g().unit().dot(turn.to.outward()) >= flat_from
    since = if is_flat { since else sample.time } else { none }
    if since is some(time) and sample.time - time >= holding { break }
  }

  since
}
