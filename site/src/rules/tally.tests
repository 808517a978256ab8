// Any log and any handovers, against a plain model that asks who had the crate at each minute.
import ../testing/logs { feeling, log_of, no_samples }
import ./custody { Handover }
import ./face { Face }
import ./log { Log, minute }

// For this many minutes the crate lies still, or the logger is off. Or the crate is hit, with this
// many g.
type Minutes = Int where 31 <= it <= 50
type Force = Int where 3 <= it <= 16
type Step = lying(Face, Minutes) | off(Minutes) | hit(Force)
type Steps = List<Step> where it.size <= 6

// There's a sample at each minute that the logger is on.
fn log_acting_out(steps: Steps) -> Log {
  upright = Step.lying(:top, 31)
  stretches = ([upright] + steps + [upright]).map(step => match step {
    :lying(up, minutes) =>
      feeling(minutes * 60_000, x: F64(up.x), y: F64(up.y), z: F64(up.z)).every(60_000)
    :off(minutes) => no_samples(minutes * 60_000)
    :hit(g) => feeling(60_000, z: F64(g)).every(60_000)
  })

  log_of(stretches, range: 16)
}

type Minute = Int where -60 <= it <= 400
type Name = Int where 0 <= it <= 3
type Lines = List<(Minute, Name)> where it.size <= 6
type Leeway = Int where 0 <= it <= 40

// It's in half g's, so that it's often a blow's own strength.
type Toughness = Int where 6 <= it <= 34

const names: List<Text> = ["Not stated", "A", "B", "C"]

fn holder_at(lines: Map<Int, Text>, at: Int) -> Text {
  latest = lines.keys().filter(time => time <= at).max() else return "Not stated"
  lines.get(latest) else panic("it's a key")
}

fn holders_over(lines: Map<Int, Text>, from: Int, to: Int) -> List<Text> {
  var found = List<Text>()
  for at in from..=to {
    if not found.has(holder_at(lines, at)) { found.push(holder_at(lines, at)) }
  }

  found
}

fn model(study: Study, lines: Map<Int, Text>, margin: Int, rating: Int?, holder: Str) -> Tally {
  // The count runs from the log's start or the first change of hands, to its end or the last.
  end = study.log.end() / minute
  changes = lines.keys().filter(at => holder_at(lines, at - 1) != holder_at(lines, at)) + [0, end]
  var recorded = 0, unrecorded = 0, not_upright = 0
  for at in (changes.min() else 0)..(changes.max() else 0) {
    if holder_at(lines, at) != holder { continue }
    if 0 <= at < end and study.timeline.activity_at(at * minute) != :gap {
      recorded += minute
      if study.sides.up_at(at * minute) != :top { not_upright += minute }
    } else {
      unrecorded += minute
    }
  }

  var own = List<Event>(), disputed = 0
  for event in study.events {
    named = holders_over(lines, event.start() / minute - margin, event.end() / minute + margin)
    if named == [Text(holder)] { own.push(event) } else if named.has(holder) { disputed += 1 }
  }

  peaks = own.filter_map(event => event.peak()?.amount)
  peak = peaks.max()
  Tally {
    holder,
    recorded,
    unrecorded,
    not_upright,
    disputed,
    drops: 0,
    tips: own.count(event => event.kind == :tip),
    other_blows: own.count(event => event.kind == :knock or event.kind == :bump),
    highest_drop: none,
    highest_peak: peak.map(amount => Reading { amount, is_minimum: amount == 16_000 }),
    may_hide_fall: true,
    overs: Overs {
      certain: peaks.count(amount => rating is some(most) and amount > most),
      in_doubt: peaks.count(amount => rating is some(most) and amount == 16_000 and amount <= most),
    },
  }
}

test "each holder's times and events agree with the model, and add up to the log's" (
  steps: Steps,
  typed: Lines,
  margin: Leeway,
  toughness: Toughness?,
) {
  study = Study(log_acting_out(steps))
  lines = Map.of(typed, ((at, name)) => (Int(at), names[name]))
  custody = Custody(lines.map((at, holder) => Handover { time: at * minute, holder }), margin)
  rating = toughness.map(halves => Rating(500 * halves))
  tallies = tallies_of(study, custody, rating)

  is_unstated_named = study.events.any(event => {
    holders_over(lines, event.start() / minute - margin, event.end() / minute + margin)
      .has("Not stated")
  })

  expect tallies
    == holders_over(lines, -61, 400)
      .map(holder => model(study, lines, margin, rating, holder))
      .filter(tally => {
        tally.holder != "Not stated" or tally.recorded + tally.unrecorded > 0 or is_unstated_named
      })

  expect tallies.sum(tally => tally.recorded) == study.log.end() - study.timeline.total(:gap)
  expect tallies.sum(tally => tally.not_upright) == study.time_not_upright()
}
