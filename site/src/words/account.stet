// Telling what happened, and how the log shows it.
import ../rules/blow { hard_from }
import ../rules/doubt { Doubt }
import ../rules/event { Event }
import ../rules/face { Face }
import ../rules/incident { Incident, may_have_fallen_further }
import ../rules/log { close_look }
import ../rules/reading { Reading }
import ../rules/study { Study }
import ./calendar { duration_text }

pub fn headline(event: Event) -> Text {
  claim result.starts_with("Dropped ") == (event.kind == :drop)
  claim if event.height() is some(height) {
    result.starts_with("Dropped {height.text(:centimeters)} onto ")
  }

  claim if event.impact is some(impact) and may_have_fallen_further(impact.incident) {
    result.starts_with("Dropped at least ")
  }

  // A tip's headline names the face that's left on the floor, and no other part.
  claim if event.kind == :tip and event.turn is some(turn) {
    any face: Face {
      (face.x, face.y, face.z) == (-turn.to.x, -turn.to.y, -turn.to.z)
        and result == "Tipped over onto its {face.name} face"
    }
  }

  lying = event.turn?.to.when_up else "as it was"
  if event.kind == :unseen { return "Found {lying} after a gap in the log" }
  impact = event.impact else return "Turned gently, and left {lying}"
  part = impact.contact.text()
  if event.height() is some(height) { return "Dropped {height.text(:centimeters)} onto its {part}" }
  match event.kind {
    :tip if event.turn is some(turn) => "Tipped over onto its {turn.to.opposite().name} face"
    :bump => "Jolted by the road, through its {part}"
    else => "Struck on its {part}"
  }
}

// The evidence, a sentence at a time.
pub fn evidence(event: Event) -> List<Text> {
  // It gives the event's own height and peak, so it can't disagree with the report.
  claim if event.height() is some(height) {
    figure = height.text(:centimeters)
    result.size >= 1
      and (result[0].ends_with("a fall of {figure}.") or result[0].ends_with("it fell {figure}."))
  }

  claim if event.peak() is some(peak) {
    opening = if peak.is_minimum { "The sensor reached its limit, so the" } else { "The" }
    result.size >= 2 and result[1].starts_with("{opening} peak was {peak.text(:g)}")
  }

  claim if event.impact is not none and event.kind != :drop {
    result.size >= 1 and result[0].ends_with("there's no drop height.")
  }

  // It's in doubt about a fall just when the report is.
  claim if event.impact is not none and event.kind != :drop {
    if event.may_hide_fall() {
      result[0].ends_with("a fall can't be ruled out, and there's no drop height.")
    } else {
      result[0].starts_with("The log shows no free fall before it")
    }
  }

  impact = event.impact else return [why_no_blow(event)] + outcome(event)
  incident = impact.incident
  opening = if impact.doubt is some(doubt) { why_in_doubt(doubt) } else { approach(incident) }
  [opening] + [force(incident)] + aftermath(incident) + outcome(event)
}

// The line under the page's headline, if the log leaves any fall in doubt.
pub fn caution(study: Study) -> Text? {
  claim (result is none)
    == (study.log.can_show_fall() and not study.events.any(event => event.may_hide_fall()))

  if not study.log.can_show_fall() {
    return "This log can't show a fall, since no {duration_text(close_look)} of it is closely recorded. The usual causes are a slow logger, rounded times, or times read in the wrong unit."
  }

  count = study.events.count(event => event.may_hide_fall())
  if count == 0 { return none }
  "For {count.with_noun("event")}, the log can't tell whether the crate fell."
}

fn why_in_doubt(doubt: Doubt) -> Text {
  reason: Text = match doubt {
    :first_blow_unwatched =>
      "The {duration_text(close_look)} before the blow weren't closely recorded"
    :near_fall(near) => "The log shows {duration_text(near.length)} of weightlessness that ended {duration_text(near.lead)} before the blow"
    :long_flight => "The log doesn't show whether its long flight was a toss, a bounce or a fall"
    :later_blow_unwatched =>
      "The {duration_text(close_look)} before a later blow weren't closely recorded"
  }

  "{reason}, so a fall can't be ruled out, and there's no drop height."
}

fn why_no_blow(event: Event) -> Text {
  if event.kind == :unseen {
    "The log doesn't show it going over, or how hard it landed. So a fall can't be ruled out."
  } else {
    no_blow()
  }
}

pub fn no_blow() -> Text {
  "Nothing reached {Reading { amount: hard_from, is_minimum: false }.text(:g)}, which is where a blow begins."
}

fn approach(incident: Incident) -> Text {
  (some(fall), some(reading)) = (incident.landing.fall, incident.height())
    else return "The log shows no free fall before it, so there's no drop height."
  weightless = duration_text(fall.duration())
  height = reading.text(:centimeters)
  if fall.is_partial {
    "The log misses the start of the fall, but shows {weightless} of it, so it fell {height}."
  } else if fall.climb > 0 {
    "It was thrown, and was weightless for {weightless}. Of that, {duration_text(fall.descent())} was on the way down, which is a fall of {height}."
  } else {
    "It was weightless for {weightless}, which is a fall of {height}."
  }
}

fn force(incident: Incident) -> Text {
  peak = incident.peak()
  if peak.is_minimum {
    return "The sensor reached its limit, so the peak was {peak.text(:g)}, and the part that's named is less certain."
  }

  is_glimpsed = incident.landing.last - incident.landing.first < 2
  caveat = if is_glimpsed {
    " The logger caught only a sample or two, and may have missed the top."
  } else {
    ""
  }

  "The peak was {peak.text(:g)}.{caveat}"
}

fn aftermath(incident: Incident) -> List<Text> {
  var sentences = List<Text>()
  if incident.landing.fall?.broken_at is not none {
    sentences.push("It was weightless again just before the blow, so it may have fallen further.")
  }

  count = incident.bounces.size
  if count > 0 {
    noun = if incident.is_drop() { count.with_noun("bounce") } else { count.with_noun("more blow") }
    sentences.push("{noun} followed, as part of the same event.")
  }

  if incident.overlong_flight() is some(flight) {
    sentences.push(
      "It was then in the air for {duration_text(flight)}, which is long for a bounce, so it may have fallen further."
    )
  }

  sentences
}

fn outcome(event: Event) -> List<Text> {
  if event.is_cut_short() {
    return ["The log ends there, so the crate may have gone over."]
  }

  turn = event.turn else return []
  ["It had been {turn.from.when_up}, and ended up {turn.to.when_up}."]
}
