// Why the log can't rule out a fall, for an incident that isn't a drop.
import ./fall { longest_fall, longest_scrape }
import ./incident { Incident }
import ./log { Log, is_closely_recorded, millisecond, second, shows_approach }
import ./swing { is_swing }
import ./weightless { is_whole_run, runs_before }

// If there are several reasons, the first of these is the one that's given.
pub type Doubt = first_blow_unwatched | near_fall(NearFall) | long_flight | later_blow_unwatched

// Weightlessness that came too long before a blow to be its free fall, or lasted too long. `lead`
// is the time from its end to the blow.
pub data NearFall { length: Int, lead: Int }

// A blow wasn't closely recorded, or the first came just after weightlessness, or the crate then
// flew for over 300 ms.
pub spec fn leaves_fall_in_doubt(log: Log, incident: Incident) -> Bool {
  incident.landing.fall is none
    and (not was_watched(log, incident)
      or follows_weightlessness(log, incident.landing.first)
      or holds_long_flight(incident))
}

spec fn was_watched(log: Log, incident: Incident) -> Bool {
  every blow in incident.blows() { is_closely_recorded(log.samples, blow.first) }
}

// Some weightlessness, other than a swing, ended in the 250 ms before the impact. None that lasts
// over 3 s is a swing.
pub spec fn follows_weightlessness(log: Log, impact: Int) -> Bool {
  any last in 0..impact {
    any first in 0..last {
      is_whole_run(log.samples, first, last, impact, 250 * millisecond)
        and (log.samples[last].time - log.samples[first].time > 3 * second
          or not is_swing(log.samples, 0, first, last))
    }
  }
}

spec fn holds_long_flight(incident: Incident) -> Bool {
  any bounce in incident.bounces {
    bounce.fall is some(flight) and flight.duration() > 300 * millisecond
  }
}

pub fn doubt_about(log: Log, incident: Incident) -> Doubt? {
  claim (result is not none) == leaves_fall_in_doubt(log, incident)

  // The reason that's given is true.
  claim match result {
    some(:first_blow_unwatched) => not is_closely_recorded(log.samples, incident.landing.first)
    some(:near_fall(_)) => follows_weightlessness(log, incident.landing.first)
    some(:long_flight) => holds_long_flight(incident)
    some(:later_blow_unwatched) => any blow in incident.bounces {
      not is_closely_recorded(log.samples, blow.first)
    }
    none => true
  }

  if incident.is_drop() { return none }
  if not shows_approach(log.samples, incident.landing.first) { return :first_blow_unwatched }
  if near_fall_before(log, incident.landing.first) is some(near) { return :near_fall(near) }
  if incident.overlong_flight() is not none { return :long_flight }
  is_watched = incident.bounces.all(blow => shows_approach(log.samples, blow.first))
  if is_watched { none } else { :later_blow_unwatched }
}

// Returns the latest run that may have been a fall, if a rattle, a scrape or padding came after it.
fn near_fall_before(log: Log, impact: Size) -> NearFall? {
  require impact < log.samples.size
  claim (result is not none) == follows_weightlessness(log, impact)

  samples = log.samples
  for run in runs_before(samples, impact, longest_scrape) {
    length = samples[run.last].time - samples[run.first].time
    if length > longest_fall or not is_swing(samples, 0, run.first, run.last) {
      return NearFall { length, lead: samples[impact].time - samples[run.last].time }
    }
  }

  none
}
