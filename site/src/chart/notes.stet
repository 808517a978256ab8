// What's written on the chart. Where there's no room for everything, the worst events win.
import ../rules/blow { Blow, crest_of }
import ../rules/event { Event }
import ../rules/log { millisecond }
import ../rules/study { Study }
import ../words/calendar { duration_text }
import ./bands { Band }
import ./span { Span }

// These are parts of the view's width.
const pin_room = 0.028
const letter_room = 0.008
const peak_room = 0.1
const narrow_peak_room = 0.33
const least_detailed = 0.02

// `rank` is 1 for the worst event. A pin is named if there's room to its right.
pub data Pin { key position: Int, rank: Int, place: F64, is_named: Bool = false }

pub fn pins(study: Study, span: Span) -> List<Pin> {
  var found = List<Pin>()
  for i, position in study.ranking {
    time = study.events[position].time
    place = span.place(time)
    if span.has(time) and found.all(pin => (pin.place - place).abs() >= pin_room) {
      found.push(Pin { position, rank: i + 1, place })
    }
  }

  found.sort_by(pin => pin.position)
  for i in 0..found.size {
    room = (found.get(i + 1)?.place else 1.02) - found[i].place - pin_room
    found[i].is_named = room >= letter_room * F64(study.events[found[i].position].kind.label.size)
  }

  found
}

// Even the briefest knock gets its label in a view of a couple of seconds.
const margin = 50 * millisecond

fn is_detailed(event: Event, span: Span) -> Bool {
  event.start() <= span.end()
    and span.start <= event.end()
    and F64(event.end() - event.start() + margin) >= least_detailed * F64(span.length)
}

// Each stretch of weightlessness in the events that are large enough to see, with its name and its
// measure.
pub fn flights(study: Study, span: Span) -> List<Band<(Text, Text)>> {
  // Only a drop's own fall is labeled with a height, and that's the event's height.
  claim every band in result {
    if band.what.0 == "Free fall" {
      any event in study.events { gives_height_of(event, band) }
    } else {
      any time: Int { band.what.1 == duration_text(time) }
    }
  }

  var found = List<Band<(Text, Text)>>()
  for event in study.events {
    impact = event.impact else continue
    if not is_detailed(event, span) { continue }
    for i, blow in impact.incident.blows() {
      fall = blow.fall else continue
      time = duration_text(fall.duration())
      what = match event.height() {
        some(height) if i == 0 => ("Free fall", "{time}, so {height.text(:centimeters)}")
        some(_) => ("Bounce {i}", time)
        none => ("In the air", time)
      }

      found.push(Band { what, start: fall.start, end: fall.end })
    }
  }

  found
}

spec fn gives_height_of(event: Event, band: Band<(Text, Text)>) -> Bool {
  event.impact is some(impact)
    and impact.incident.landing.fall is some(fall)
    and (band.start, band.end) == (fall.start, fall.end)
    and event.height() is some(height)
    and band.what.1.ends_with(", so {height.text(:centimeters)}")
}

// A narrow screen leaves out each label that `is_crowded`.
pub data Peak { place: F64, blow: Blow, label: Text, is_crowded: Bool }

pub fn peaks(study: Study, span: Span) -> List<Peak> {
  // Each label is the peak of a blow that was found, and says "at least" if that's a minimum.
  claim every peak in result {
    peak.label == peak.blow.peak.text(:g)
      and peak.label.starts_with("at least ") == peak.blow.peak.is_minimum
      and any event in study.events {
        event.impact is some(impact) and impact.incident.blows().has(peak.blow)
      }
  }

  var found = List<Peak>()
  for position in study.ranking {
    event = study.events[position]
    impact = event.impact else continue
    if not is_detailed(event, span) { continue }
    for blow in impact.incident.blows() {
      crest = crest_of(study.log, blow)
      place = span.place(crest)
      if span.has(crest) and found.all(peak => (peak.place - place).abs() >= peak_room) {
        is_crowded =
          found.any(peak => not peak.is_crowded and (peak.place - place).abs() < narrow_peak_room)
        found.push(Peak { place, blow, label: blow.peak.text(:g), is_crowded })
      }
    }
  }

  found
}
