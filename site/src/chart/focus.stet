// Helping a pointer find an event that's far narrower than a pixel.
import ../rules/event { Event }
import ../rules/log { Time, millisecond }
import ../rules/study { Study }
import ./span { Span, fitted }

// How near the pointer has to be, as a part of the view.
const reach = 0.012

// The time at this place in the view, or that of the worst event that's close by. Once an event is
// wide enough to point at, it lets the pointer go.
pub fn snapped(study: Study, span: Span, place: F64) -> Time {
  for position in study.ranking {
    event = study.events[position]
    is_small = F64(scene_of(event, study.log.end()).length) < 8.0 * reach * F64(span.length)
    is_near = (span.place(event.time) - place).abs() <= reach
    if is_small and is_near and span.has(event.time) { return event.time }
  }

  span.time_at(place.clamp(0.0, 1.0)).clamp(0, study.log.end())
}

// A view of the whole event, with a little before and after. A tip needs time to go over.
pub fn scene_of(event: Event, end: Time) -> Span {
  lead = if event.kind == :tip { 900 * millisecond } else { 0 }
  length = event.end() - event.start() + lead
  margin = if event.impact is none { 2 * length } else { length / 6 + 40 * millisecond }
  fitted(event.start() - lead - margin, length + 2 * margin, end)
}

// A part of a replay, which takes this long on the screen.
pub data Shot { from: Int, to: Int, milliseconds: F64 }

// A replay crosses the scene in a few seconds, and slows right down for each of the first blows.
pub fn shots_of(event: Event, scene: Span) -> List<Shot> {
  pace = 3500.0 / F64(scene.length)
  blows = event.impact?.incident.blows() else []
  var shots = List<Shot>(), from: Int = scene.start
  for i, blow in blows[..min(blows.size, 4)] {
    shots.push(Shot { from, to: blow.start, milliseconds: pace * F64(blow.start - from) })
    shots.push(Shot { from: blow.start, to: blow.end, milliseconds: 1000.0 / F64(i + 1) })
    from = blow.end
  }

  shots + [Shot { from, to: scene.end(), milliseconds: pace * F64(scene.end() - from) }]
}
