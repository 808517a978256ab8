// The things that happened to the crate.
import ./blow { Blow, crest_of, is_true_to }
import ./cause { find_causes }
import ./doubt { Doubt, doubt_about, leaves_fall_in_doubt }
import ./face { Contact }
import ./fall { is_weightless_between }
import ./incident { Incident }
import ./log { Log, Time, millisecond }
import ./reading { Reading }
import ./sides { Turn, holding }
import ./timeline { Activity, Timeline }
import ./tip { Tip, part_struck }

// A turn is a change of side that was too gentle to be a blow, unless it came in a gap.
pub table Kind | label: Str {
  drop         | "Drop"
  tip          | "Tip"
  knock        | "Knock"
  bump         | "Road bump"
  turn         | "Gentle turn"
  unseen       | "Unseen turn"
}

// `contact` is the part that was hit first. `ends_log` is whether the log stops too soon after the
// last blow to show a new side.
pub data Impact { incident: Incident, contact: Contact, tip: Tip?, doubt: Doubt?, ends_log: Bool }

// `time` is the crest of the first blow, or when a turn with no blow was over.
pub type Event {
  pub readonly kind: Kind,
  pub readonly time: Time,
  pub readonly impact: Impact?,
  pub readonly turn: Turn?,
}
  // Whatever has a height is called a drop, and nothing else is.
  claim (@kind == :drop) == (@height() is not none)
  claim if @kind == :drop { @impact?.doubt is none }
  claim if @kind == :tip { @impact is not none and @turn is not none }
  claim if @impact is none { @turn is some(turn) and turn.end == @time }

pub fn Event.height(self) -> Reading? {
  claim result == if @impact is some(impact) { impact.incident.height() } else { none }

  (try @impact).incident.height()
}

pub fn Event.peak(self) -> Reading? {
  claim result == if @impact is some(impact) { some(impact.incident.peak()) } else { none }

  @impact?.incident.peak()
}

// It has no height, but the log can't rule out a fall.
pub fn Event.may_hide_fall(self) -> Bool {
  claim result
    == (@kind != :drop and match @impact {
      some(impact) => impact.doubt is not none
      none => @kind == :unseen
    })

  impact = @impact else return @kind == :unseen
  impact.doubt is not none
}

// The log ends before it shows how the crate was left.
pub fn Event.is_cut_short(self) -> Bool { @turn is none and (@impact?.ends_log else false) }

// What an event says of its recording is what the samples show.
pub spec fn is_recorded_in(log: Log, event: Event) -> Bool {
  if event.impact is some(impact) {
    (impact.doubt is not none) == leaves_fall_in_doubt(log, impact.incident)
      and is_break_shown(log, impact.incident.landing)
      and impact.ends_log == (log.end() - impact.incident.end() <= 500 * millisecond)
  } else {
    true
  }
}

spec fn is_break_shown(log: Log, landing: Blow) -> Bool {
  fall = landing.fall else return true
  (fall.broken_at is not none) == is_weightless_between(log.samples, fall.last, landing.first)
}

pub fn Event.bounce_count(self) -> Int { @impact?.incident.bounces.size else 0 }
pub fn Event.start(self) -> Time { @impact?.incident.start() else @turn?.start else @time }
pub fn Event.end(self) -> Time { @impact?.incident.end() else @time }

// This is zero or less while the event is under way.
pub fn Event.distance_from(self, time: Int) -> Int { max(@start() - time, time - @end()) }

// Each incident has an event, and no event has blows that aren't an incident's.
pub spec fn tells_of(events: [Event], incidents: [Incident]) -> Bool {
  (every incident in incidents {
    any event in events { event.impact is some(impact) and impact.incident == incident }
  })
    and every event in events {
      if event.impact is some(impact) { incidents.has(impact.incident) }
    }
}

// Returns the events in the order that they happened.
pub fn find_events(
  log: Log,
  incidents: [Incident],
  turns: [Turn],
  timeline: Timeline,
) -> List<Event> {
  proved require every incident in incidents { is_true_to(log, incident.landing) }
  claim result.count(event => event.kind == :drop)
    == incidents.count(incident => incident.is_drop())
  claim tells_of(result, incidents)
  claim every event in result { is_recorded_in(log, event) }

  causes = find_causes(log, timeline, incidents, turns)
  var events = List<Event>()
  for i, incident in incidents {
    events.push(event_of(log, timeline, incident, causes.tumbles[i]))
  }

  for turn in causes.without_blow {
    kind: Kind = if timeline.has_gap(turn.start, turn.end) { :unseen } else { :turn }
    events.push(Event { kind, time: turn.end, impact: none, turn })
  }

  events.sort_by(event => event.time)
  events
}

fn event_of(log: Log, timeline: Timeline, incident: Incident, turn: Turn?) -> Event {
  proved require is_true_to(log, incident.landing)
  claim result.impact is some(impact) and impact.incident == incident
  claim (result.kind == :drop) == incident.is_drop() and is_recorded_in(log, result)

  kind = kind_of(incident, turn, timeline.activity_at(incident.landing.start))
  tip = if kind == :tip and turn is some(over) { Tip(log, incident, over) } else { none }
  impact = Impact {
    incident,
    contact: part_struck(log, incident, tip, 0),
    tip,
    doubt: doubt_about(log, incident),
    ends_log: log.end() - incident.end() <= holding,
  }

  Event { kind, time: crest_of(log, incident.landing), impact, turn }
}

fn kind_of(incident: Incident, turn: Turn?, activity: Activity) -> Kind {
  if incident.is_drop() { return :drop }
  if turn is not none { return :tip }
  if activity == :ride { :bump } else { :knock }
}
