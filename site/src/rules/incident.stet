// Grouping blows, so that a drop and all its bounces count once.
import ./blow { Blow, comes_after, ends_fall, find_blows, is_hard, is_plain_fall, is_true_to }
import ./fall { Fall, leads_to, springing }
import ./flat { stays_flat, stays_flat_between }
import ./log { Log, Time, millisecond, second }
import ./reading { Reading, larger }
import ./toss { climb_before_fall, is_no_toss, longest_hop }

// A crate that has been struck has settled after this long without another blow.
const settling = 1 * second

// A blow, and the ones that followed from it. Only this file can make one.
pub type Incident { pub readonly landing: Blow, pub readonly bounces: List<Blow> }

pub fn Incident.blows(self) -> List<Blow> { [@landing] + @bounces }
pub fn Incident.is_drop(self) -> Bool { @landing.fall is not none }

pub fn Incident.start(self) -> Time {
  claim result == if @landing.fall is some(fall) { fall.start } else { @landing.start }

  takeoff(@landing)
}

pub fn Incident.end(self) -> Time {
  claim result == @blows()[@bounces.size].end

  @latest().end
}

fn Incident.latest(self) -> read Blow { @bounces.last() else @landing }

// Only the first fall counts. If the crate seems to have fallen again, that makes it a minimum.
pub fn Incident.height(self) -> Reading? {
  claim result?.amount == @landing.fall?.height().amount
  claim if result is some(height) { height.is_minimum == may_have_fallen_further(self) }

  height = (try @landing.fall).height()
  Reading { ..height, is_minimum: height.is_minimum or @overlong_flight() is not none }
}

// The log misses the start of the fall, or the crate was weightless again before it landed, or it
// then flew for longer than it could bounce.
pub spec fn may_have_fallen_further(incident: Incident) -> Bool {
  incident.landing.fall is some(fall)
    and (fall.is_partial or fall.broken_at is not none or any bounce in incident.bounces {
      bounce.fall is some(flight) and flight.duration() > 2 * (fall.end - fall.start)
    })
}

// A crate that glances off a step on its way down stays in the air for longer than it could bounce.
pub fn Incident.overlong_flight(self) -> Int? {
  longest = try @bounces.filter_map(blow => blow.fall?.duration()).max()
  if longest > (if @is_drop() { @longest_bounce() } else { longest_hop }) { longest } else { none }
}

pub fn Incident.peak(self) -> Reading {
  claim result.is_minimum == @blows().any(blow => blow.peak.is_minimum)
  claim every blow in @blows() { blow.peak.amount <= result.amount }
  claim @blows().any(blow => blow.peak.amount == result.amount)

  var peak = @landing.peak
  for bounce in @bounces { peak = larger(peak, bounce.peak) }
  peak
}

// When the crate left the ground on its way to this blow, or the blow itself if it never did.
pub fn takeoff(blow: Blow) -> Time { blow.fall?.start else blow.start }

// The longest that a bounce can stay in the air, which is to go up as far as the crate fell and
// come down again.
pub fn Incident.longest_bounce(self) -> Int {
  if @landing.fall is some(fall) { 2 * (fall.end - fall.start) } else { 0 }
}

fn Incident.caused(self, log: Log, blow: Blow) -> Bool {
  pause = takeoff(blow) - @end()

  // A crate that's knocked, stays supported and then falls has been pushed off something.
  if not @is_drop() and blow.fall is some(fall) and (fall.was_held or not fall.is_partial) {
    return pause <= springing
  }

  // The logger may have slept through a bounce, or the crate may have spun too fast to feel
  // weightless, so there's time allowed for a flight that wasn't seen.
  if pause > settling + @longest_bounce() { return false }

  // Nothing bounces from a standstill.
  not (@is_drop()
    and blow.fall is some(fall)
    and stays_flat_between(log.samples, @latest().last, fall.first))
}

// The blow as the first of a new incident, or none if it's a part of this one.
fn Incident.next_landing(self, log: Log, blow: Blow) -> Blow? {
  proved require is_true_to(log, blow) and is_true_to(log, @latest())
  proved require comes_after(blow, @latest())
  claim match result {
    some(landing) =>
      is_same(landing, blow) and is_true_to(log, landing) and is_apart(log, self, landing)
    none => follows_from(log, @landing, @latest(), blow)
  }

  claim if takeoff(blow) - @latest().end > 7 * second { result == some(blow) }

  if not @caused(log, blow) { return blow }

  // A crate that's knocked and falls at once has had a drop, unless the knock may have tossed it.
  flight = try blow.fall
  if @is_drop() or flight.start - @end() > springing { return none }
  climb = try climb_before_fall(log, @landing, @bounces, flight)
  Blow { ..blow, fall: Fall { ..flight, climb } }
}

// It's the same blow, though its climb may have been measured from the knock before it.
spec fn is_same(blow: Blow, other: Blow) -> Bool {
  (blow.first, blow.last, blow.end, blow.peak) == (other.first, other.last, other.end, other.peak)
    and (blow.fall?.first, blow.fall?.last) == (other.fall?.first, other.fall?.last)
    and without_climb(blow) == without_climb(other)
}

fn without_climb(blow: Blow) -> Blow {
  Blow { ..blow, fall: blow.fall.map(fall => Fall { ..fall, climb: 0 }) }
}

spec fn has_blow(incident: Incident, blow: Blow) -> Bool {
  is_same(incident.landing, blow) or incident.bounces.has(blow)
}

pub fn group(log: Log, blows: [Blow]) -> List<Incident> {
  proved require every blow in blows { is_true_to(log, blow) }
  proved require every i in 1..blows.size { comes_after(blows[i], blows[i - 1]) }

  // Every blow is in just one incident, in order.
  claim result.flat_map(incident => incident.blows()).map(without_climb) == blows.map(without_climb)

  claim every incident in result { incident.bounces.size < blows.size }
  claim every blow in blows {
    any incident in result { has_blow(incident, blow) }
  }

  claim every incident in result {
    is_true_to(log, incident.landing) and every blow in incident.bounces { is_true_to(log, blow) }
  }

  // Nothing is a new incident if it may be a toss, or came while a drop was still bouncing.
  claim every i in 1..result.size { is_apart(log, result[i - 1], result[i].landing) }

  // A blow that came after the crate had settled isn't hidden among the bounces.
  claim every incident in result { is_unbroken(log, incident) }
  claim every i, blow in blows {
    if i == 0 or takeoff(blow) - blows[i - 1].end > 7 * second {
      any incident in result { incident.landing == blow }
    }
  }

  var incidents = List<Incident>()
  for at, blow in blows {
    invariant incidents.flat_map(incident => incident.blows()).map(without_climb)
      == blows[..at].map(without_climb)
    invariant every i in 0..at {
      any incident in incidents { has_blow(incident, blows[i]) }
    }

    invariant every incident in incidents { incident.bounces.size < at }
    invariant match incidents.last() {
      some(latest) => at > 0 and is_same(latest.latest(), blows[at - 1])
      none => at == 0
    }

    next = if incidents.last() is some(latest) {
      latest.next_landing(log, blow)
    } else {
      some(blow)
    }

    if next is some(landing) {
      incidents.push(Incident { landing, bounces: [] })
    } else {
      var bouncing = incidents.pop() else panic("it was just read")
      bouncing.bounces.push(blow)
      incidents.push(bouncing)
    }
  }

  incidents
}

spec fn is_apart(log: Log, earlier: Incident, landing: Blow) -> Bool {
  opaque
  pause = takeoff(landing) - earlier.latest().end
  match (earlier.landing.fall, landing.fall) {
    (some(fall), _) => pause > 100 * millisecond
      and (pause > 1 * second + 2 * (fall.end - fall.start)
        or fell_from_standing(log, earlier.latest(), landing))
    (none, some(flight)) if pause <= 100 * millisecond =>
      is_no_toss(log, earlier.landing, earlier.bounces, flight, flight.climb)
    else => pause > 100 * millisecond
  }
}

// The log shows the crate staying flat between one blow and the fall that led to the next.
spec fn fell_from_standing(log: Log, before: Blow, blow: Blow) -> Bool {
  blow.fall is some(fall) and any to in before.last + 1..fall.first {
    any from in before.last + 1..to { stays_flat(log.samples, from, to) }
  }
}

spec fn is_unbroken(log: Log, incident: Incident) -> Bool {
  every i, bounce in incident.bounces {
    before = if i == 0 { incident.landing } else { incident.bounces[i - 1] }
    follows_from(log, incident.landing, before, bounce)
  }
}

spec fn follows_from(log: Log, landing: Blow, before: Blow, bounce: Blow) -> Bool {
  opaque
  pause = takeoff(bounce) - before.end
  match (landing.fall, bounce.fall) {
    (some(fall), _) => pause <= 1 * second + 2 * (fall.end - fall.start)
      and not fell_from_standing(log, before, bounce)
    (none, some(flight)) if flight.was_held or not flight.is_partial => pause <= 100 * millisecond
    else => pause <= 1 * second
  }
}

// The brief's three rules, stated against the samples themselves.
pub fn find_incidents(log: Log) -> List<Incident> {
  // A height is given only when free fall came before the impact.
  claim every incident in result {
    if incident.height() is not none {
      incident.landing.fall is some(fall)
        and leads_to(log.samples, fall.first, fall.last, incident.landing.first)
        and is_hard(log.samples[incident.landing.first], log.limit)
    }
  }

  // A bounce or a toss is never a new drop.
  claim every i in 1..result.size { is_apart(log, result[i - 1], result[i].landing) }

  // Every sample at the sensor's limit is in an incident whose peak is a minimum.
  claim every i, sample in log.samples {
    if sample.is_clipped(log.limit) {
      result.any(incident => incident.peak().is_minimum and covers(incident, i))
    }
  }

  // Nor is any other hard sample left out.
  claim every i, sample in log.samples {
    if is_hard(sample, log.limit) {
      result.any(incident => incident.peak().amount > 0 and covers(incident, i))
    }
  }

  // Every blow is as the samples show it, so a missed start or a clipped sample makes a minimum.
  claim every incident in result {
    every blow in incident.blows() { is_true_to(log, blow) }
  }

  // No plain fall is lost. It's a drop, unless it came soon enough after a blow to be a bounce.
  claim every incident in result { is_unbroken(log, incident) }
  claim every first: Size, last: Size, impact: Size {
    if is_plain_fall(log, first, last, impact) {
      any incident in result {
        any blow in incident.blows() { ends_fall(blow, first, last, impact) }
      }
    }
  }

  claim every first: Size, last: Size, impact: Size {
    if is_plain_drop(log, first, last, impact) {
      any incident in result {
        ends_fall(incident.landing, first, last, impact) and incident.height() is not none
      }
    }
  }

  blows = find_blows(log)
  incidents = group(log, blows)

  // The incidents leave out none of the blows that were found.
  prove every blow in blows {
    any incident in incidents { incident.blows().any(own => is_same(own, blow)) }
  } by {
    blow_is_kept(incidents, blow)
  }

  // A clipped sample makes its own blow's peak a minimum, and so its incident's.
  prove every i, sample in log.samples {
    if sample.is_clipped(log.limit) {
      blows.any(blow => blow.peak.is_minimum and blow.first <= i <= blow.last)
    }
  }

  prove every blow in blows { blow.peak.amount > 0 } by { hard_blow_has_peak(log, blow) }

  incidents
}

proof fn blow_is_kept(incidents: [Incident], blow: Blow) {
  require every incident in incidents { incident.blows() returns _ }
  require any incident in incidents { has_blow(incident, blow) }
  claim any incident in incidents { incident.blows().any(own => is_same(own, blow)) }
}

proof fn hard_blow_has_peak(log: Log, blow: Blow) {
  require is_true_to(log, blow)
  claim blow.peak.amount > 0
}

spec fn covers(incident: Incident, index: Int) -> Bool {
  incident.blows().any(blow => blow.first <= index <= blow.last)
}

// Nothing hit the crate in the 7 s before this fall, which is longer than any drop takes to bounce.
pub spec fn is_plain_drop(log: Log, first: Int, last: Int, impact: Int) -> Bool {
  is_plain_fall(log, first, last, impact) and every i in 0..first {
    if is_hard(log.samples[i], log.limit) {
      log.samples[first].time - log.samples[i].time > 7 * second
    }
  }
}
