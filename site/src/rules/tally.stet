// What happened while each holder had the crate.
import ./custody { Custody, Stint, has_no_repeats, is_chain, not_stated }
import ./event { Event }
import ./rating { Overs, Rating, count_overs, is_over, may_be_over }
import ./reading { Reading, larger }
import ./sides { Spell }
import ./study {
  Study, none_is_outside, not_upright_in, not_upright_joins, recorded_in, recorded_joins,
}

part proofs/tally

// `disputed` counts the disputed events that name this holder, and all that comes after it is about
// the holder's own events. `may_hide_fall` is whether the log can't rule out a higher drop.
pub data Tally {
  holder: Text,
  recorded: Int,
  unrecorded: Int,
  not_upright: Int,
  disputed: Int,
  drops: Int,
  tips: Int,
  other_blows: Int,
  highest_drop: Reading?,
  highest_peak: Reading?,
  may_hide_fall: Bool,
  overs: Overs,
}

// An event, and those whom it names.
data Charge { event: Event, holders: List<Text> }

fn Charge.is_only(self, holder: Str) -> Bool { @holders.size == 1 and @holders[0] == holder }

fn charges_of(study: Study, custody: Custody) -> List<Charge> {
  claim result.map(charge => charge.event) == study.events
  claim every charge in result { charge.holders == custody.holders_of(charge.event) }

  study.events.map(event => Charge { event, holders: custody.holders_of(event) })
}

// Returns one for each holder, in order of first having the crate.
pub fn tallies_of(study: Study, custody: Custody, rating: Rating? = none) -> List<Tally> {
  spec all = charges_of(study, custody)
  claim every tally in result {
    is_tally_of(tally, study, study.spells(), custody.stints(study.log.end()), all)
      and has_overs_of(tally, all, rating)
  }

  // The rating has no say in who's listed, and `is_tally_of` settles the other figures without it.
  spec names = listed_holders(custody, custody.stints(study.log.end()), all)
  claim result.size == names.size and every i, tally in result { tally.holder == names[i] }

  // Every event is one holder's or disputed, and none is counted twice.
  claim result.sum(tally => tally.drops) + in_dispute(all, is_drop) == study.events.count(is_drop)
  claim result.sum(tally => tally.tips) + in_dispute(all, is_tip) == study.events.count(is_tip)
  claim result.sum(tally => tally.other_blows) + in_dispute(all, is_other_blow)
    == study.events.count(is_other_blow)

  // So those that were over the rating add up to the count under the headline.
  claim result.sum(tally => tally.overs.certain) + in_dispute(all, event => is_over(event, rating))
    == study.events.count(event => is_over(event, rating))

  // The holders' times add up to the log's.
  claim result.sum(tally => tally.recorded) == recorded_in(study, 0, study.log.end())
  claim result.sum(tally => tally.not_upright)
    == not_upright_in(study, study.spells(), 0, study.log.end())

  (stints, charges) = (custody.stints(study.log.end()), charges_of(study, custody))
  holders = listed_holders(custody, stints, charges)
  is_blind = not study.log.can_show_fall()
  tallies = holders.map(holder => tally_for(holder, study, stints, charges, is_blind, rating))
  proof tallies_add_up(tallies, holders, study, study.spells(), stints, charges)
  proof events_add_up(holders, charges, is_drop)
  proof events_add_up(holders, charges, is_tip)
  proof events_add_up(holders, charges, is_other_blow)
  proof events_add_up(holders, charges, event => is_over(event, rating))
  proof overs_add_up(tallies, holders, charges, rating)
  proof times_add_up(study, study.spells(), holders, stints)
  tallies
}

// A rating changes nothing of a holder's but the count of what was over it.
pub proof fn rating_changes_no_tally(study: Study, custody: Custody, rating: Rating?) {
  claim tallies_of(study, custody, rating).size == tallies_of(study, custody, none).size
  claim every i, tally in tallies_of(study, custody, rating) {
    tally == Tally { ..tallies_of(study, custody, none)[i], overs: tally.overs }
  }
}

spec fn is_drop(event: Event) -> Bool { event.kind == :drop }
spec fn is_tip(event: Event) -> Bool { event.kind == :tip }
spec fn is_other_blow(event: Event) -> Bool { event.kind == :knock or event.kind == :bump }

spec fn in_dispute(charges: [Charge], test: fn(Event) -> Bool) -> Int {
  charges.count(charge => charge.holders.size > 1 and test(charge.event))
}

spec fn owned(charges: [Charge], holder: Str, test: fn(Event) -> Bool) -> Int {
  charges.count(charge => charge.is_only(holder) and test(charge.event))
}

spec fn time_held(stints: [Stint], holder: Str, measure: fn(Stint) -> Int) -> Int {
  stints.filter(stint => stint.holder == holder).sum(measure)
}

spec fn is_tally_of(
  tally: Tally,
  study: Study,
  spells: [Spell],
  stints: [Stint],
  charges: [Charge],
) -> Bool {
  holder = tally.holder
  own = charges.filter(charge => charge.is_only(holder))
  tally.recorded == time_held(stints, holder, stint => recorded_in(study, stint.start, stint.end))
    and tally.not_upright
      == time_held(stints, holder, stint => not_upright_in(study, spells, stint.start, stint.end))
    and tally.recorded + tally.unrecorded
      == time_held(stints, holder, stint => stint.end - stint.start)
    and tally.drops == owned(charges, holder, is_drop)
    and tally.tips == owned(charges, holder, is_tip)
    and tally.other_blows == owned(charges, holder, is_other_blow)
    and tally.disputed
      == charges.count(charge => charge.holders.size > 1 and charge.holders.has(holder))
    and tally.may_hide_fall
      == (not study.log.can_show_fall() or own.any(charge => charge.event.may_hide_fall()))
    and is_highest(
      tally.highest_drop,
      own.filter_map(charge => charge.event.height()),
      tally.may_hide_fall,
    )
    and is_highest(tally.highest_peak, own.filter_map(charge => charge.event.peak()), false)
}

spec fn has_overs_of(tally: Tally, charges: [Charge], rating: Rating?) -> Bool {
  tally.overs.certain == owned(charges, tally.holder, event => is_over(event, rating))
    and tally.overs.in_doubt == owned(charges, tally.holder, event => may_be_over(event, rating))
}

spec fn is_highest(top: Reading?, readings: [Reading], is_in_doubt: Bool) -> Bool {
  found = top else return readings.is_empty()
  readings.any(reading => reading.amount == found.amount)
    and readings.all(reading => reading.amount <= found.amount)
    and found.is_minimum == (is_in_doubt or readings.any(reading => reading.is_minimum))
}

// "Not stated" is listed only if it has time, or an event names it.
fn listed_holders(custody: Custody, stints: [Stint], charges: [Charge]) -> List<Text> {
  proved require every stint in stints { custody.ever_has(stint.holder) }
  proved require every charge in charges {
    every name in charge.holders { custody.ever_has(name) }
  }

  claim has_no_repeats(result)
  claim every stint in stints { stint.end <= stint.start or result.has(stint.holder) }
  claim every charge in charges {
    every name in charge.holders { result.has(name) }
  }

  is_needed = stints.any(stint => stint.holder == not_stated and stint.start < stint.end)
    or charges.any(charge => charge.holders.has(not_stated))
  custody.holders().filter(holder => holder != not_stated or is_needed)
}

fn tally_for(
  holder: Str,
  study: Study,
  stints: [Stint],
  charges: [Charge],
  is_blind: Bool,
  rating: Rating?,
) -> Tally {
  proved require is_blind == not study.log.can_show_fall()
  claim result.holder == holder and is_tally_of(result, study, study.spells(), stints, charges)
  claim has_overs_of(result, charges, rating)

  held = stints.filter(stint => stint.holder == holder)
  recorded = held.sum(stint => study.recorded_between(stint.start, stint.end))
  own = charges.filter(charge => charge.is_only(holder))
  may_hide_fall = is_blind or own.any(charge => charge.event.may_hide_fall())
  Tally {
    holder,
    recorded,
    unrecorded: held.sum(stint => stint.end - stint.start) - recorded,
    not_upright: held.sum(stint => study.not_upright_between(stint.start, stint.end)),
    disputed: charges.count(charge => charge.holders.size > 1 and charge.holders.has(holder)),
    drops: own.count(charge => charge.event.kind == :drop),
    tips: own.count(charge => charge.event.kind == :tip),
    other_blows: own.count(charge => charge.event.kind is :knock | :bump),
    highest_drop: highest(own.filter_map(charge => charge.event.height()))
      .map(height => Reading { ..height, is_minimum: height.is_minimum or may_hide_fall }),
    highest_peak: highest(own.filter_map(charge => charge.event.peak())),
    may_hide_fall,
    overs: overs_of(holder, charges, rating),
  }
}

fn overs_of(holder: Str, charges: [Charge], rating: Rating?) -> Overs {
  claim result.certain == owned(charges, holder, event => is_over(event, rating))
  claim result.in_doubt == owned(charges, holder, event => may_be_over(event, rating))

  count_overs(charges.filter(charge => charge.is_only(holder)).map(charge => charge.event), rating)
}

fn highest(readings: [Reading]) -> Reading? {
  claim is_highest(result, readings, false)

  var top = try readings.first()
  for reading in readings { top = larger(top, reading) }
  top
}
