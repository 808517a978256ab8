// Everything that's worked out from one log.
import ./activity { find_phases }
import ./blow { ends_fall, is_hard }
import ./event { Event, Kind, find_events, is_recorded_in, tells_of }
import ./face { Face }
import ./incident { Incident, find_incidents, is_plain_drop }
import ./log { Log }
import ./ranking { is_ranking_of, is_worse, reached_limit, worst_first }
import ./sides { Sides, Spell, find_sides }
import ./timeline { Phase, Timeline }

part proofs/study

// `events` are in order of time, and `ranking` has their positions with the worst first.
pub type Study {
  pub readonly log: Log,
  pub readonly timeline: Timeline,
  pub readonly sides: Sides,
  pub readonly events: List<Event>,
  pub readonly ranking: List<Int>,
}
  claim is_ranking_of(@events, @ranking)
  claim every event in @events { is_recorded_in(@log, event) }

pub fn Study.new(take log: Log) -> Study {
  claim identical(result.log, old log) and tells_of(result.events, find_incidents(old log))

  // The phases go on to the last sample.
  claim result.timeline.end >= result.log.end()

  // A plain drop is reported as one.
  claim every first: Size, last: Size, impact: Size {
    if is_plain_drop(result.log, first, last, impact) {
      has_drop(result.events, first, last, impact)
    }
  }

  // The top of the page never says that there was no blow if there was one, nor gives an exact peak
  // if the sensor reached its limit anywhere.
  claim every sample in result.log.samples {
    if is_hard(sample, result.log.limit) { result.worst()?.peak() is not none }
  }

  claim every sample in result.log.samples {
    if sample.is_clipped(result.log.limit) {
      result.worst() is some(worst) and reached_limit(worst)
    }
  }

  timeline = find_phases(log)
  sides = find_sides(log, timeline)
  incidents = find_incidents(log)
  events = find_events(log, incidents, sides.turns, timeline)
  ranking = worst_first(events)
  prove every first: Size, last: Size, impact: Size {
    if is_plain_drop(log, first, last, impact) { has_drop(events, first, last, impact) }
  } by {
    drop_is_told(events, incidents, first, last, impact)
  }

  proof worst_is_no_milder(events, ranking, incidents)
  Study { log, timeline, sides, events, ranking }
}

spec fn has_drop(events: [Event], first: Int, last: Int, impact: Int) -> Bool {
  any event in events {
    event.kind == :drop
      and event.impact is some(struck)
      and ends_fall(struck.incident.landing, first, last, impact)
  }
}

pub fn Study.count(self, kind: Kind) -> Int { @events.count(event => event.kind == kind) }

// The page's headline is about this event.
pub fn Study.worst(self) -> read Event? {
  claim (result is none) == @events.is_empty()
  claim if result is some(worst) {
    @events.any(event => identical(event, worst))
      and every event in @events { not is_worse(event, worst) }
  }

  @events[try @ranking.first()]
}

pub fn Study.spells(self) -> List<Spell> { @sides.spells(@log.end()) }

// The worst event's rank is 1.
pub fn Study.rank_of(self, position: Int) -> Int {
  1 + (@ranking.find(position) else panic("every event is ranked"))
}

pub fn Study.nearest_event(self, time: Int) -> Int? {
  @ranking.min_by(position => @events[position].distance_from(time))
}

// How much of this time is in the log, and not in a gap.
pub fn Study.recorded_between(self, from: Int, to: Int) -> Int {
  claim result == recorded_in(self, from, to)

  time_outside(@gaps(), max(from, 0), min(to, @log.end()))
}

pub fn Study.time_not_upright(self) -> Int {
  claim result == not_upright_in(self, @spells(), 0, @log.end())

  @not_upright_between(0, @log.end())
}

// Time that wasn't recorded isn't held against anyone.
pub fn Study.not_upright_between(self, from: Int, to: Int) -> Int {
  claim result == not_upright_in(self, @spells(), from, to)

  (gaps, until) = (@gaps(), min(to, @log.end()))
  @spells().sum(spell => {
    if spell.up == Face.top {
      0
    } else {
      time_outside(gaps, max(from, spell.start), min(until, spell.end))
    }
  })
}

fn Study.gaps(self) -> List<Phase> { @timeline.phases.filter(phase => phase.activity == :gap) }

fn time_outside(gaps: [Phase], from: Int, to: Int) -> Int {
  if to <= from { return 0 }
  to - from - gaps.sum(gap => max(0, min(gap.end, to) - max(gap.start, from)))
}

pub spec fn recorded_in(study: Study, from: Int, to: Int) -> Int {
  (start, end) = (max(from, 0), min(to, study.log.end()))
  gaps = study.timeline.phases.filter(phase => phase.activity == :gap)
  if end <= start { 0 } else { end - start - gaps.sum(gap => overlap(gap, start, end)) }
}

spec fn overlap(phase: Phase, from: Int, to: Int) -> Int {
  max(0, min(phase.end, to) - max(phase.start, from))
}

pub spec fn not_upright_in(study: Study, spells: [Spell], from: Int, to: Int) -> Int {
  spells.sum(spell => not_upright_during(study, spell, from, to))
}

spec fn not_upright_during(study: Study, spell: Spell, from: Int, to: Int) -> Int {
  if spell.up == Face.top {
    0
  } else {
    recorded_in(study, max(from, spell.start), min(to, spell.end))
  }
}
