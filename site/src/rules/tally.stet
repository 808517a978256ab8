// What happened while each holder had the crate.
import ./custody { Custody, Stint, not_stated }
import ./event { Event }
import ./reading { Reading, larger }
import ./study { Study }

// `disputed` counts the disputed events that name this holder, and all that comes after it is about
// the holder's own events. `may_hide_fall` is whether the log can't rule out a higher drop.
pub data Tally {
  holder: Text,
  recorded: Int,
  unrecorded: Int,
  not_upright: Int,
  disputed: Int,
  drops: Int,
  tips: Int,
  other_blows: Int,
  highest_drop: Reading?,
  highest_peak: Reading?,
  may_hide_fall: Bool,
}

// An event, and those whom it names.
data Charge { event: Event, holders: List<Text> }

// Returns one for each holder, in order of first having the crate.
pub fn tallies_of(study: Study, custody: Custody) -> List<Tally> {
  stints = custody.stints(study.log.end())
  charges = study.events.map(event => Charge { event, holders: custody.holders_of(event) })
  is_blind = not study.log.can_show_fall()
  custody.holders()
    .map(holder => tally_for(holder, study, stints, charges, is_blind))
    .filter(tally => {
      tally.holder != not_stated
        or tally.recorded != 0
        or tally.unrecorded != 0
        or charges.any(charge => charge.holders.has(not_stated))
    })
}

fn tally_for(
  holder: Str,
  study: Study,
  stints: [Stint],
  charges: [Charge],
  is_blind: Bool,
) -> Tally {
  held = stints.filter(stint => stint.holder == holder)
  recorded = held.sum(stint => study.time_recorded(stint.start, stint.end))
  own = charges.filter(charge => charge.holders.size == 1 and charge.holders[0] == holder)
  may_hide_fall = is_blind or own.any(charge => charge.event.may_hide_fall())
  Tally {
    holder,
    recorded,
    unrecorded: held.sum(stint => stint.end - stint.start) - recorded,
    not_upright: held.sum(stint => study.time_not_upright(stint.start, stint.end)),
    disputed: charges.count(charge => charge.holders.size > 1 and charge.holders.has(holder)),
    drops: own.count(charge => charge.event.kind == :drop),
    tips: own.count(charge => charge.event.kind == :tip),
    other_blows: own.count(charge => charge.event.kind is :knock | :bump),
    highest_drop: highest(own.filter_map(charge => charge.event.height()))
      .map(height => Reading { ..height, is_minimum: height.is_minimum or may_hide_fall }),
    highest_peak: highest(own.filter_map(charge => charge.event.peak())),
    may_hide_fall,
  }
}

fn highest(readings: [Reading]) -> Reading? {
  var top = try readings.first()
  for reading in readings { top = larger(top, reading) }
  top
}
