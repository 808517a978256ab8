import ../testing/logs { Stretch, air, feeling, log_of, no_samples, standing }
import ./log { hour, millisecond, second }
import ./study { Study }

fn custody_of(handovers: [(Int, Str)], margin: Margin = usual_margin) -> Custody {
  Custody(handovers.map(((time, holder)) => Handover { time, holder }), margin)
}

// The only event of a log in which these stretches start at one second.
fn event_of(stretches: List<Stretch>) -> Event {
  [event] = Study(log_of([standing(1000)] + stretches + [standing(1000)])).events
    else panic("there's one event")
  event
}

test "a handover's margin takes in both its ends, to the microsecond" {
  knock = event_of([feeling(20, z: 8)])
  (from, to) = (second - 15 * minute, 1019 * millisecond + 15 * minute)
  expect [from, from + 1, to, to + 1].map(time => {
    custody_of([(-day, "A"), (time, "B")]).holders_of(knock).join(" ")
  }) == ["B", "A B", "A B", "A"]
}

test "a drop runs from the start of its fall to the end of its last bounce" {
  drop = event_of([air(400), feeling(20, z: 20), air(200), feeling(20, z: 8)])
  expect [1000, 1001, 1639, 1640].map(ms => {
    custody_of([(0, "A"), (ms * millisecond, "B")], 0).holders_of(drop).join(" ")
  }) == ["B", "A B", "A B", "A"]
}

test "an unseen turn runs for its whole gap" {
  (stood, lay) = (standing(2000).every(1000), feeling(2000, x: 1).every(1000))
  turn = Study(log_of([stood, no_samples(7_198_000), lay], range: 16)).events[0]
  expect [second, second + 1, 2 * hour, 2 * hour + 1].map(time => {
    custody_of([(0, "A"), (time, "B")], 0).holders_of(turn).join(" ")
  }) == ["B", "A B", "A B", "A"]
}

test "a dispute names each holder once, in the order that they had the crate then" {
  knock = event_of([feeling(20, z: 8)])
  custody = custody_of([(-day, "A"), (-hour, "B"), (0, "A"), (minute, "B"), (2 * minute, "C")])
  expect custody.holders_of(knock) == ["B", "A", "C"]
  expect custody_of([(0, "A")]).holders_of(knock) == ["Not stated", "A"]
  expect custody_of([]).holders_of(knock) == ["Not stated"]
}

test "a holder is spelled as at the earliest handover, whichever line that's on" {
  custody = custody_of([(3, "MÜLLER"), (1, "Müller"), (2, "Muller"), (4, "NOT STATED")])
  expect custody.handovers.map(handover => handover.holder)
    == ["Müller", "Muller", "Müller", "Not stated"]
}

fn stints_of(handovers: [(Int, Str)]) -> Text {
  stints = custody_of(handovers).stints(100)
  stints.map(stint => "{stint.holder} {stint.start}..{stint.end}").join(", ")
}

test "the first stint starts with the log, and the last holder's ends with it" {
  expect stints_of([]) == "Not stated 0..100"
  expect stints_of([(10, "A"), (20, "B")]) == "Not stated 0..10, A 10..20, B 20..100"
  expect stints_of([(-10, "A"), (120, "B")]) == "Not stated -10..-10, A -10..120, B 120..120"
  expect stints_of([(10, "A"), (120, "a")]) == "Not stated 0..10, A 10..100"
}
