// What's true of an incident is true of its event, and so of the worst.
part of study

proof fn drop_is_told(events: [Event], incidents: [Incident], first: Int, last: Int, impact: Int) {
  require tells_of(events, incidents)
  claim every incident in incidents {
    if ends_fall(incident.landing, first, last, impact) { has_drop(events, first, last, impact) }
  }
}

proof fn worst_is_no_milder(events: [Event], ranking: [Int], incidents: [Incident]) {
  require tells_of(events, incidents) and is_ranking_of(events, ranking)
  claim every incident in incidents {
    ranking.size > 0
      and (incident.peak().amount == 0 or events[ranking[0]].peak() is not none)
      and (not incident.peak().is_minimum or reached_limit(events[ranking[0]]))
  }

  // No event is worse than the first in the ranking, and each incident has an event.
  prove every event in events { ranking.size > 0 and not is_worse(event, events[ranking[0]]) }
}

// Cutting a stretch of the log in two loses no time, and counts none twice.
pub proof fn recorded_joins(study: Study, from: Int, cut: Int, to: Int) {
  require from <= cut <= to
  claim recorded_in(study, from, to) == recorded_in(study, from, cut) + recorded_in(study, cut, to)
}

pub proof fn not_upright_joins(study: Study, spells: [Spell], from: Int, cut: Int, to: Int) {
  require from <= cut <= to
  claim not_upright_in(study, spells, from, to)
    == not_upright_in(study, spells, from, cut) + not_upright_in(study, spells, cut, to)

  if spells.size > 0 {
    not_upright_joins(study, spells[1..], from, cut, to)
    (start, end) = (max(from, spells[0].start), min(to, spells[0].end))
    if start < cut < end { recorded_joins(study, start, cut, end) }
  }
}

pub proof fn none_is_outside(study: Study, spells: [Spell], from: Int, to: Int) {
  claim if from <= 0 and study.log.end() <= to {
    not_upright_in(study, spells, from, to) == not_upright_in(study, spells, 0, study.log.end())
  }

  claim if to <= from { not_upright_in(study, spells, from, to) == 0 }

  if spells.size > 0 { none_is_outside(study, spells[1..], from, to) }
}
