// What's shared out among the holders adds up to the whole.
part of tally

proof fn tallies_add_up(
  tallies: [Tally],
  names: [Text],
  study: Study,
  spells: [Spell],
  stints: [Stint],
  charges: [Charge],
) {
  require tallies.size == names.size and every i, tally in tallies {
    tally.holder == names[i] and is_tally_of(tally, study, spells, stints, charges)
  }

  claim tallies.sum(tally => tally.drops) == names.sum(name => owned(charges, name, is_drop))
  claim tallies.sum(tally => tally.tips) == names.sum(name => owned(charges, name, is_tip))
  claim tallies.sum(tally => tally.other_blows)
    == names.sum(name => owned(charges, name, is_other_blow))
  claim tallies.sum(tally => tally.recorded) == names.sum(name => {
    time_held(stints, name, stint => recorded_in(study, stint.start, stint.end))
  })

  claim tallies.sum(tally => tally.not_upright) == names.sum(name => {
    time_held(stints, name, stint => not_upright_in(study, spells, stint.start, stint.end))
  })

  if names.size > 0 {
    tallies_add_up(tallies[1..], names[1..], study, spells, stints, charges)
  }
}

proof fn overs_add_up(tallies: [Tally], names: [Text], charges: [Charge], rating: Rating?) {
  require tallies.size == names.size and every i, tally in tallies {
    tally.holder == names[i] and has_overs_of(tally, charges, rating)
  }

  claim tallies.sum(tally => tally.overs.certain)
    == names.sum(name => owned(charges, name, event => is_over(event, rating)))

  if names.size > 0 { overs_add_up(tallies[1..], names[1..], charges, rating) }
}

proof fn events_add_up(names: [Text], charges: [Charge], test: fn(Event) -> Bool) {
  require has_no_repeats(names)
  require every charge in charges { charge.holders.size >= 1 and names.has(charge.holders[0]) }
  claim names.sum(name => owned(charges, name, test)) + in_dispute(charges, test)
    == charges.map(charge => charge.event).count(test)

  owned_once(names, charges, test)
}

proof fn owned_once(names: [Text], charges: [Charge], test: fn(Event) -> Bool) {
  require has_no_repeats(names)
  claim names.sum(name => owned(charges, name, test))
    == charges.count(charge => names.any(name => charge.is_only(name)) and test(charge.event))

  if names.size > 0 { owned_once(names[..names.size - 1], charges, test) }
}

proof fn times_add_up(study: Study, spells: [Spell], names: [Text], stints: [Stint]) {
  require has_no_repeats(names) and stints.size >= 1 and is_chain(stints)
  require stints[0].start <= 0 and study.log.end() <= stints[stints.size - 1].end
  require every stint in stints { stint.end <= stint.start or names.has(stint.holder) }
  claim names.sum(
    name => time_held(stints, name, stint => recorded_in(study, stint.start, stint.end))
  ) == recorded_in(study, 0, study.log.end())
  claim names.sum(
    name => time_held(stints, name, stint => not_upright_in(study, spells, stint.start, stint.end))
  ) == not_upright_in(study, spells, 0, study.log.end())

  held_once(names, stints, stint => recorded_in(study, stint.start, stint.end))
  held_once(names, stints, stint => not_upright_in(study, spells, stint.start, stint.end))
  stints_add_up(study, spells, stints)
  none_is_outside(study, spells, stints[0].start, stints[stints.size - 1].end)
  prove every stint in stints {
    stint.start < stint.end or not_upright_in(study, spells, stint.start, stint.end) == 0
  } by {
    none_is_outside(study, spells, stint.start, stint.end)
  }
}

proof fn held_once(names: [Text], stints: [Stint], measure: fn(Stint) -> Int) {
  require has_no_repeats(names)
  claim names.sum(name => time_held(stints, name, measure))
    == stints.sum(stint => if names.has(stint.holder) { measure(stint) } else { 0 })

  if names.size > 0 {
    rest = names[..names.size - 1]
    held_once(rest, stints, measure)
  }
}

proof fn stints_add_up(study: Study, spells: [Spell], stints: [Stint]) {
  require stints.size >= 1 and is_chain(stints)

  spec from = stints[0].start
  spec to = stints[stints.size - 1].end
  claim from <= to
  claim stints.sum(stint => recorded_in(study, stint.start, stint.end))
    == recorded_in(study, from, to)
  claim stints.sum(stint => not_upright_in(study, spells, stint.start, stint.end))
    == not_upright_in(study, spells, from, to)

  if stints.size > 1 {
    stints_add_up(study, spells, stints[1..])
    recorded_joins(study, from, stints[0].end, to)
    not_upright_joins(study, spells, from, stints[0].end, to)
  }
}
