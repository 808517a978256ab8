// What's true of an incident is true of its event, and so of the worst.
part of study

proof fn drop_is_told(events: [Event], incidents: [Incident], first: Int, last: Int, impact: Int) {
  require tells_of(events, incidents)
  claim every incident in incidents {
    if ends_fall(incident.landing, first, last, impact) { has_drop(events, first, last, impact) }
  }
}

proof fn worst_is_no_milder(events: [Event], ranking: [Int], incidents: [Incident]) {
  require tells_of(events, incidents) and is_ranking_of(events, ranking)
  claim every incident in incidents {
    ranking.size > 0
      and (incident.peak().amount == 0 or events[ranking[0]].peak() is not none)
      and (not incident.peak().is_minimum or reached_limit(events[ranking[0]]))
  }

  prove every event in events { ranking.size > 0 and not is_worse(event, events[ranking[0]]) }
}
