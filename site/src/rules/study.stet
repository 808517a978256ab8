// Everything that's worked out from one log.
import ./activity { find_phases }
import ./event { Event, Kind, find_events, is_ranking_of, is_worse, worst_first }
import ./face { Face }
import ./incident { find_incidents }
import ./log { Log }
import ./sides { Sides, Spell, find_sides }
import ./timeline { Timeline }

// `events` are in order of time, and `ranking` has their positions with the worst first.
pub type Study {
  pub readonly log: Log,
  pub readonly timeline: Timeline,
  pub readonly sides: Sides,
  pub readonly events: List<Event>,
  pub readonly ranking: List<Int>,
}
  claim is_ranking_of(@events, @ranking)

pub fn Study.new(take log: Log) -> Study {
  timeline = find_phases(log)
  sides = find_sides(log)
  events = find_events(log, find_incidents(log), sides.turns, timeline)
  ranking = worst_first(events)
  Study { log, timeline, sides, events, ranking }
}

pub fn Study.count(self, kind: Kind) -> Int { @events.count(event => event.kind == kind) }

// The page's headline is about this event.
pub fn Study.worst(self) -> read Event? {
  claim (result is none) == @events.is_empty()
  claim if result is some(worst) {
    @events.any(event => identical(event, worst))
      and every event in @events { not is_worse(event, worst) }
  }

  @events[try @ranking.first()]
}

pub fn Study.spells(self) -> List<Spell> { @sides.spells(@log.end()) }

// The worst event's rank is 1.
pub fn Study.rank_of(self, position: Int) -> Int {
  1 + (@ranking.find(position) else panic("every event is ranked"))
}

pub fn Study.nearest_event(self, time: Int) -> Int? {
  @ranking.min_by(position => @events[position].distance_from(time))
}

// Time that wasn't recorded isn't held against anyone.
pub fn Study.time_not_upright(self) -> Int {
  gaps = @timeline.phases.filter(phase => phase.activity == :gap)
  @spells().filter(spell => spell.up != Face.top).sum(spell => {
    unseen = gaps.sum(gap => max(0, min(gap.end, spell.end) - max(gap.start, spell.start)))
    spell.end - spell.start - unseen
  })
}
