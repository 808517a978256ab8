// Saying who had the crate.
import fields
import ../rules/custody { Custody }
import ../rules/event { Event }
import ../rules/rating { Overs }
import ../rules/tally { Tally }
import ./calendar { total_text }

pub fn who_had_it(custody: Custody, event: Event) -> Text { custody.holders_of(event).join(" or ") }

// For the line under the headline, and for an event's account.
pub fn holder_sentence(custody: Custody, event: Event) -> Text {
  opening = if custody.holders_of(event).size > 1 { "Who had it is disputed" } else { "Who had it" }
  names = who_had_it(custody, event)
  "{opening}: {names}{if names.ends_with(".") { "" } else { "." }}"
}

// A row of the table of holders.
pub data HolderLine {
  holder: Text,
  recorded: Text,
  unrecorded: Text,
  not_upright: Text,
  drops: Int,
  tips: Int,
  other_blows: Int,
  disputed: Int,
  highest_drop: Text,
  highest_peak: Text,
  over_rating: Text,
}

pub HolderLine is fields.Fields

pub fn holder_line(tally: Tally) -> HolderLine {
  // A holder is cleared of a drop only if their time was recorded, and nothing in it is in doubt.
  claim (result.highest_drop == "none")
    == (tally.recorded != 0 and tally.highest_drop is none and not tally.may_hide_fall)

  // A minimum says that it's one.
  claim if tally.recorded != 0 and tally.highest_drop is some(height) {
    result.highest_drop == height.text(:centimeters)
  }

  claim if tally.recorded != 0 and tally.highest_peak is some(peak) {
    result.highest_peak == peak.text(:g)
  }

  // It gives the count of their events that were over the rating, which is exact just if none of
  // the rest may have been.
  spec over = tally.overs.certain
  claim result.over_rating
    == if tally.overs.in_doubt == 0 {
      "{over}"
    } else if over == 0 {
      "can't tell"
    } else {
      "at least {over}"
    }

  no_drop = if tally.may_hide_fall { "can't tell" } else { "none" }
  (highest_drop, highest_peak): (Text, Text) = if tally.recorded == 0 {
    ("not recorded", "not recorded")
  } else {
    (tally.highest_drop?.text(:centimeters) else no_drop, tally.highest_peak?.text(:g) else "none")
  }

  HolderLine {
    holder: tally.holder,
    recorded: total_text(tally.recorded),
    unrecorded: total_text(tally.unrecorded),
    not_upright: total_text(tally.not_upright),
    drops: tally.drops,
    tips: tally.tips,
    other_blows: tally.other_blows,
    disputed: tally.disputed,
    highest_drop,
    highest_peak,
    over_rating: overs_text(tally.overs),
  }
}

fn overs_text(overs: Overs) -> Text {
  match (overs.certain, overs.in_doubt) {
    (count, 0) => "{count}"
    (0, _) => "can't tell"
    (count, _) => "at least {count}"
  }
}
