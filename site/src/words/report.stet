// The report's rows. The table and the download both take their words from here.
import csv
import fields
import ../rules/custody { Custody, no_handovers }
import ../rules/doubt { follows_weightlessness }
import ../rules/event { Event }
import ../rules/fall { is_weightless_between }
import ../rules/log { is_closely_recorded, millisecond }
import ../rules/ranking { is_ranking_of }
import ../rules/rating { Rating, event_against }
import ../rules/study { Study }
import ./calendar { Calendar }
import ./holders { who_had_it }
import ./against { against_text }

// The numbers are for sorting by, and the texts are what's shown.
pub data Line {
  position: Int,
  rank: Int,
  kind: Text,
  time: Int,
  height: Int?,
  height_text: Text,
  peak: Int?,
  peak_text: Text,
  excess: Int?,
  against: Text,
  struck: Text,
  bounces: Int?,
  ended: Text,
  holders: Text,
}

pub Line is fields.Fields

pub fn lines_of(
  study: Study,
  custody: Custody = no_handovers,
  rating: Rating? = none,
) -> List<Line> {
  claim result.size == study.ranking.size
  claim every i, line in result {
    line.rank == i + 1
      and line.position == study.ranking[i]
      and is_true_to(study.events[line.position], line)
  }

  // An event is said to have had no free fall only if the log could have shown one before each
  // blow.
  claim every line in result {
    if line.height_text == "no free fall" and study.events[line.position].impact is some(impact) {
      every blow in impact.incident.blows() { is_closely_recorded(study.log.samples, blow.first) }
    }
  }

  // Nor if the crate was weightless just before the first of them.
  claim every line in result {
    if line.height_text == "no free fall" and study.events[line.position].impact is some(impact) {
      not follows_weightlessness(study.log, impact.incident.landing.first)
    }
  }

  // A height is exact only if it's timed to the last weightless sample before the blow.
  claim every line in result {
    if study.events[line.position].impact is some(impact)
        and impact.incident.landing.fall is some(fall)
        and is_weightless_between(study.log.samples, fall.last, impact.incident.landing.first) {
      line.height_text.starts_with("at least ")
    }
  }

  // A row names no side if the log ends too soon after its last blow to have shown a new one.
  claim every line in result {
    event = study.events[line.position]
    ends_soon = event.impact is not none and study.log.end() - event.end() <= 500 * millisecond
    (line.ended == "unknown") == (ends_soon and event.turn is none)
  }

  // A row names all of its event's holders.
  claim every line in result {
    line.holders == custody.holders_of(study.events[line.position]).join(" or ")
  }

  // A row holds its own event against the rating.
  claim every line in result {
    line.against == against_text(study.events[line.position], rating)
  }

  // The worst comes first.
  claim is_ranking_of(study.events, result.map(line => line.position))

  List.filled_by(study.ranking.size, i => line_for(study, custody, rating, study.ranking[i], i + 1))
}

// Whatever the handovers are, they change nothing in the report but its last column.
pub proof fn handovers_change_no_row(study: Study, custody: Custody, rating: Rating?) {
  claim every i, line in lines_of(study, custody, rating) {
    plain = lines_of(study, no_handovers, rating)[i]
    line == Line { ..plain, holders: line.holders }
  }
}

// Nor does a rating change anything but its own column.
pub proof fn rating_changes_no_row(study: Study, custody: Custody, rating: Rating?) {
  claim every i, line in lines_of(study, custody, rating) {
    plain = lines_of(study, custody, none)[i]
    line == Line { ..plain, excess: line.excess, against: line.against }
  }
}

// A row has its own event's height and peak, and each that's a minimum says so.
spec fn is_true_to(event: Event, line: Line) -> Bool {
  line.kind == event.kind.label
    and line.height == event.height()?.amount
    and line.peak == event.peak()?.amount
    and line.height_text
      == (event.height()?.text(:centimeters)
        else if event.may_hide_fall() { "can't tell" } else { "no free fall" })
    and line.peak_text == (event.peak()?.text(:g) else "")
    and line.height_text.starts_with("at least ") == (event.height()?.is_minimum else false)
    and line.peak_text.starts_with("at least ") == (event.peak()?.is_minimum else false)
}

fn line_for(study: Study, custody: Custody, rating: Rating?, position: Int, rank: Int) -> Line {
  event = study.events[position]
  Line {
    position,
    rank,
    kind: event.kind.label,
    time: event.time,
    height: event.height()?.amount,
    height_text: height_text(event),
    peak: event.peak()?.amount,
    peak_text: peak_text(event),
    excess: event_against(event, rating)?.excess(),
    against: against_text(event, rating),
    struck: event.impact?.contact.text() else "",
    bounces: if event.kind == :drop { event.bounce_count() } else { none },
    ended: ended_text(study, event),
    holders: who_had_it(custody, event),
  }
}

fn ended_text(study: Study, event: Event) -> Text {
  claim (result == "unknown") == event.is_cut_short()

  if event.is_cut_short() { return "unknown" }
  (event.turn?.to else study.sides.up_at(event.end())).when_up
}

fn height_text(event: Event) -> Text {
  claim if event.kind != :drop { result == "no free fall" or result == "can't tell" }

  if event.may_hide_fall() { return "can't tell" }
  event.height()?.text(:centimeters) else "no free fall"
}

fn peak_text(event: Event) -> Text {
  claim if event.peak() is some(peak) and peak.is_minimum { result.starts_with("at least ") }

  event.peak()?.text(:g) else ""
}

pub fn report_csv(
  study: Study,
  calendar: Calendar,
  custody: Custody = no_handovers,
  rating: Rating? = none,
) -> Text {
  var out = csv.Writer.for_people(',')
  var names: List<Text> = ["Rank", "Event", "When", "Drop height", "Peak"]
  if rating is not none { names.push("Against rating") }
  names.extend(["Hit first", "Bounces", "Ended up"])
  if custody.is_stated() { names.push("Who had it") }
  out.write_row(names)
  for line in lines_of(study, custody, rating) {
    var cells: List<Text> = [
      "{line.rank}",
      line.kind,
      calendar.stamp(line.time),
      line.height_text,
      line.peak_text,
    ]

    if rating is not none { cells.push(line.against) }
    cells.extend([line.struck, line.bounces.map(count => "{count}") else "", line.ended])
    if custody.is_stated() { cells.push(line.holders) }
    out.write_row(cells)
  }

  // Without a byte order mark, Excel garbles a name such as Müller.
  text = out.take_text()
  if text.bytes.all(c => c < 128) { text } else { "\u{feff}{text}" }
}
