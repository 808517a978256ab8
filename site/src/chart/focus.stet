// Helping a pointer find an event that's far narrower than a pixel.
import ../rules/event { Event }
import ../rules/log { Time, millisecond }
import ../rules/study { Study }
import ./span { Span, fitted }

// How near the pointer has to be, as a part of the view.
const reach = 0.012

// The time at this place in the view, or that of the worst event that's close by. Once an event is
// wide enough to point at, it lets the pointer go.
pub fn snapped(study: Study, span: Span, place: F64) -> Time {
  for position in study.ranking {
    event = study.events[position]
    is_small = F64(scene_of(event, study.log.end()).length) < 8.0 * reach * F64(span.length)
    is_near = (span.place(event.time) - place).abs() <= reach
    if is_small and is_near and span.has(event.time) { return event.time }
  }

  span.time_at(place.clamp(0.0, 1.0)).clamp(0, study.log.end())
}

// A view of the whole event, with a little before and after. A tip needs time to go over.
pub fn scene_of(event: Event, end: Time) -> Span {
  lead = if event.kind == :tip { 900 * millisecond } else { 0 }
  length = event.end() - event.start() + lead
  margin = if event.kind == :turn { 2 * length } else { length / 6 + 40 * millisecond }
  fitted(event.start() - lead - margin, length + 2 * margin, end)
}
