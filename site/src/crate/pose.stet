// How the crate was lying at a given moment, and whether it was in the air.
import ../rules/blow { Blow }
import ../rules/event { Event, Impact }
import ../rules/face { Contact, push_of }
import ../rules/incident { Incident, takeoff }
import ../rules/log { millisecond, seconds }
import ../rules/study { Study }
import ../rules/tip { Tip, part_struck }
import ../rules/vector { Vector }

const gravity = 9.806

// An event is acted out from a little before it until a little after.
const lead_in = 900 * millisecond
const settling = 300 * millisecond

// Blows are numbered from 0, which is the landing.
pub type Stage = steady | held | toppling | airborne(blow: Int) | striking(blow: Int, on: Contact)

// `up` points at the sky, and `lift` is how far the crate is off the ground, in meters. `ceiling`
// is the greatest lift in this event.
pub data Pose { up: Vector, stage: Stage = :steady, lift: F64 = 0.0, ceiling: F64 = 0.0 }

pub fn pose_at(study: Study, time: Int) -> Pose {
  event = event_at(study, time) else return Pose { up: steady_up(study, time) }
  impact = event.impact else panic("only events with blows are acted out")
  incident = impact.incident
  blows = incident.blows()
  Pose {
    up: between_keys(keys_of(study, impact), time),
    stage: stage_at(study, impact, time),
    lift: blows.map(blow => lift_at(incident, blow, time)).max() else 0.0,
    ceiling: blows.map(blow => apex(incident, blow)).max() else 0.0,
  }
}

fn event_at(study: Study, time: Int) -> read Event? {
  event = study.events[try study.nearest_event(time)]
  is_acted = event.impact is not none and event.start() - lead_in <= time <= event.end() + settling
  if is_acted { event } else { none }
}

fn stage_at(study: Study, impact: Impact, time: Int) -> Stage {
  incident = impact.incident
  for i, blow in incident.blows() {
    if blow.fall is some(fall) and fall.start <= time < blow.start { return :airborne(i) }
    if blow.start <= time <= blow.end {
      return :striking(i, part_struck(study.log, incident, impact.tip, i))
    }
  }

  if incident.is_drop() and time < incident.start() { return :held }
  if impact.tip is some(tip) and is_going_over(incident, tip, time) { :toppling } else { :steady }
}

// A crate that's shoved over was standing until then.
fn is_going_over(incident: Incident, tip: Tip, time: Int) -> Bool {
  landing = incident.blows().get(tip.shoves)?.start else tip.turn.end
  time < landing and (tip.shoves == 0 or time > incident.start())
}

// A bounce spends half its time going up, where a drop spends none unless it was thrown.
fn descent_time(incident: Incident, blow: Blow) -> F64 {
  fall = blow.fall else return 0.0
  flight = seconds(blow.start - fall.start)
  if blow == incident.landing { flight - seconds(fall.climb) } else { flight / 2.0 }
}

fn apex(incident: Incident, blow: Blow) -> F64 {
  gravity * descent_time(incident, blow).powi(2) / 2.0
}

// Before a drop, the crate is shown at the height that it was let go from.
fn lift_at(incident: Incident, blow: Blow, time: Int) -> F64 {
  left = seconds(blow.start - time.clamp(min(takeoff(blow), blow.start), blow.start))
  gravity * left * (descent_time(incident, blow) - left / 2.0)
}

// Gravity is what's left once the shaking is averaged out.
fn steady_up(study: Study, time: Int) -> Vector {
  (first, last) =
    (study.log.index_at(time - 100 * millisecond), study.log.index_at(time + 100 * millisecond))
  var total = Vector {}
  for sample in study.log.samples[first..last + 1] {
    if 0.6 < sample.in_g().length() < 1.4 { total += sample.in_g() }
  }

  if total.length() > 0.0 { total.unit() } else { study.sides.up_at(time).outward() }
}

data Key { time: Int, up: Vector }

// In the air the sensor can't feel which way is up. But the ground pushes straight up, so each
// landing shows it again, and the crate is drawn turning from one to the next.
fn keys_of(study: Study, impact: Impact) -> List<Key> {
  (incident, tip) = (impact.incident, impact.tip)
  start = if tip?.shoves == 0 { incident.start() - lead_in } else { incident.start() }
  var keys: List<Key> = [Key { time: start, up: steady_up(study, start - 100 * millisecond) }]
  for i, blow in incident.blows() {
    if blow.fall is not none or tip?.shoves == i {
      up = tip?.face_at(i)?.opposite().outward() else push_of(study.log, blow)
      keys.extend([Key { time: blow.start, up }, Key { time: blow.end, up }])
    }
  }

  end = incident.end() + settling
  keys + [Key { time: end, up: steady_up(study, end) }]
}

// A crate that's going over starts slowly and gathers speed.
fn between_keys(keys: [Key], time: Int) -> Vector {
  next = keys.find_where(key => key.time > time) else return keys[keys.size - 1].up
  if next == 0 { return keys[0].up }
  (from, to) = (keys[next - 1], keys[next])
  part = (F64(time - from.time) / F64(to.time - from.time)).powi(2)
  (from.up * (1.0 - part) + to.up * part).unit()
}
