// Which blows sent a crate over, and which were its landing.
import ./blow { Blow }
import ./face { Contact, Face, contact_of, felt_before, push_of }
import ./incident { Incident }
import ./log { Log, millisecond }
import ./sides { Turn }

// The first `shoves` of its blows sent it over, which is all of them if it then landed softly. Only
// a quarter turn shows that, and which face it landed on.
pub data Tip { turn: Turn, shoves: Size = 0, landed_on: Face? = none }

pub fn Tip.new(log: Log, incident: Incident, turn: Turn) -> Tip {
  if turn.to == turn.from or turn.to == turn.from.opposite() { return Tip { turn } }
  blows = incident.blows()
  landing = blows.find_where(blow => not is_shove(log, incident, blow, turn))
  Tip { turn, shoves: landing else blows.size, landed_on: turn.to.opposite() }
}

// No crate goes from standing to lying more quickly than this.
const quickest_tip = 200 * millisecond

// The floor stops a swing by pushing toward the new top, the old bottom or both. A push that's far
// from those is a shove. So is one that tripped the crate, by stopping it while it was still
// standing.
fn is_shove(log: Log, incident: Incident, blow: Blow, turn: Turn) -> Bool {
  push = push_of(log, blow)
  to_new_top = max(push.dot(turn.to.outward()), 0.0)
  to_old_bottom = max(-push.dot(turn.from.outward()), 0.0)
  was_standing = felt_before(log, blow).dot(turn.from.outward()) > 0.5
  is_trip = was_standing and to_old_bottom < 0.3 and incident.end() - blow.end > quickest_tip
  to_new_top.hypot(to_old_bottom) < 0.8 or is_trip
}

// Blows are numbered from 0.
pub fn Tip.face_at(self, number: Int) -> Face? {
  if number < @shoves { none } else { @landed_on }
}

// The part that one of an incident's blows struck. A tip's landing isn't judged by its push, since
// a logger that swings about an edge isn't moving straight down when it stops.
pub fn part_struck(log: Log, incident: Incident, tip: Tip?, number: Int) -> Contact {
  face = tip?.face_at(number) else return contact_of(log, incident.blows()[number])
  Contact { faces: [face] }
}
