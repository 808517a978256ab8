// Why the log can't rule out a fall, for an incident that isn't a drop.
import ./fall { NearFall, follows_weightlessness, near_fall_before }
import ./incident { Incident }
import ./log { Log, is_closely_recorded, millisecond, shows_approach }

// If there are several reasons, the first of these is the one that's given.
pub type Doubt = first_blow_unwatched | near_fall(NearFall) | long_flight | later_blow_unwatched

// A blow wasn't closely recorded, or the first came just after weightlessness, or the crate then
// flew for over 300 ms.
pub spec fn leaves_fall_in_doubt(log: Log, incident: Incident) -> Bool {
  incident.landing.fall is none
    and (not was_watched(log, incident)
      or follows_weightlessness(log, incident.landing.first)
      or holds_long_flight(incident))
}

spec fn was_watched(log: Log, incident: Incident) -> Bool {
  every blow in incident.blows() { is_closely_recorded(log.samples, blow.first) }
}

spec fn holds_long_flight(incident: Incident) -> Bool {
  any bounce in incident.bounces {
    bounce.fall is some(flight) and flight.duration() > 300 * millisecond
  }
}

pub fn doubt_about(log: Log, incident: Incident) -> Doubt? {
  claim (result is not none) == leaves_fall_in_doubt(log, incident)

  // The reason that's given is true.
  claim match result {
    some(:first_blow_unwatched) => not is_closely_recorded(log.samples, incident.landing.first)
    some(:near_fall(_)) => follows_weightlessness(log, incident.landing.first)
    some(:long_flight) => holds_long_flight(incident)
    some(:later_blow_unwatched) => any blow in incident.bounces { not is_closely_recorded(log.samples, blow.first) }
    none => true
  }

  if incident.is_drop() { return none }
  if not shows_approach(log.samples, incident.landing.first) { return :first_blow_unwatched }
  if near_fall_before(log, incident.landing.first) is some(near) { return :near_fall(near) }
  if incident.overlong_flight() is not none { return :long_flight }
  is_watched = incident.bounces.all(blow => shows_approach(log.samples, blow.first))
  if is_watched { none } else { :later_blow_unwatched }
}
