// All that the page says of a run of drops and knocks, against a plain model of the README's rules.
// The model works in milliseconds from the script of what happened, and never looks at a sample.
import csv
import ./chart/notes { flights }
import ./chart/span { fitted }
import ./rules/custody { Custody, Handover }
import ./rules/log { Log }
import ./rules/rating { Rating }
import ./rules/study { Study }
import ./rules/tally { tallies_of }
import ./testing/logs { Stretch, air, feeling, log_of, no_samples, standing }
import ./words/account { evidence, headline }
import ./words/against { rating_sentence }
import ./words/calendar { Calendar }
import ./words/holders { holder_line }
import ./words/report { report_csv }

// These are on each side of the rules' limits. The sensor's limit is 50 g.
const waits = [0, 30, 99, 100, 500, 501, 970, 999, 1000, 1197, 1198, 1800, 7000]
const flight_times = [30, 50, 51, 100, 198, 199, 300, 301, 320, 321, 400, 900, 3001, 3002]
const strengths = [2500, 9000, 30_000, 48_999, 49_000, 70_000]

// The crate waits, which the logger may sleep through, and then flies, and is struck for 10 ms.
data Move { wait: Int, is_missed: Bool, flight: Int, milli_g: Int }

type Picks = List<(u8, Bool, u8, u8)> where it.size <= 6

fn moves_of(picks: Picks) -> List<Move> {
  picks.map(((wait, sleeps, flight, strength)) => Move {
    wait: waits[wait % waits.size],
    is_missed: sleeps and wait % waits.size > 0,
    flight: flight_times[flight % flight_times.size],
    milli_g: strengths[strength % strengths.size],
  })
}

fn log_acting_out(moves: [Move]) -> Log {
  var stretches: List<Stretch> = [standing(100)]
  for move in moves {
    stretches.push(if move.is_missed { no_samples(move.wait) } else { standing(move.wait) })
    stretches.extend([air(move.flight), feeling(10, z: F64(move.milli_g) / 1000.0)])
  }

  log_of(stretches)
}

// From its first weightless sample to its last, if that's free fall.
fn Move.seen(self) -> Int? {
  if 50 <= @flight - 1 <= 3000 { @flight - 1 } else { none }
}

fn Move.falling_time(self) -> Int? {
  seen = try @seen()
  if @is_missed { seen } else { @flight }
}

// A move, and those that followed from it. The story before may have sent the crate climbing,
// for a number of microseconds.
data Story { opening: Move, climb: Int = 0, rest: List<Move> = [] }

fn stories_of(moves: [Move]) -> List<Story> {
  var stories = List<Story>()
  for move in moves {
    if stories.last()?.climb_before(move) is some(climb) {
      stories.push(Story { opening: move, climb })
    } else if stories.last() is some(latest) and follows_from(latest.opening, move) {
      stories[stories.size - 1].rest.push(move)
    } else {
      stories.push(Story { opening: move })
    }
  }

  stories
}

fn follows_from(opening: Move, move: Move) -> Bool {
  pause = 1 + move.wait + (if move.seen() is none { move.flight } else { 0 })
  falls_from_rest = move.seen() is not none and not move.is_missed and move.wait - 1 >= 500
  if opening.seen() is some(fall) { return pause <= 1000 + 2 * fall and not falls_from_rest }
  if move.seen() is not none and not move.is_missed { pause <= 100 } else { pause <= 1000 }
}

// This is none unless the move is a long fall straight after a knock that can't have tossed it.
fn Story.climb_before(self, move: Move) -> Int? {
  (knocks, flight) = ([@opening] + @rest, try move.falling_time())
  stood_flat = @opening.flight < 50
  is_all_seen = not (knocks + [move]).any(other => other.is_missed)
  climb = knocks.map(knock => 10 * (knock.milli_g - 1000)).filter(push => push >= 50_000).sum()
  is_clear = stood_flat and is_all_seen and not @is_clipped() and 4 * climb < 1000 * flight
  if move.wait < 100 and flight > 300 and is_clear { climb } else { none }
}

fn Story.millimeters(self) -> Int? {
  time = 1000 * (try @opening.falling_time()) - @climb
  time * time / 1000 * 4903 / 1_000_000_000
}

fn Story.height(self) -> Text? {
  (millimeters, seen) = (try @millimeters(), try @opening.seen())
  if @opening.is_missed or @rest.any(move => (move.falling_time() else 0) > 2 * seen) {
    return "at least {millimeters / 10} cm"
  }

  "{(millimeters + 5) / 10} cm"
}

// The log misses some of the 90 ms before any of the blows, or shows a long flight after the first.
// Or the first ended 50 ms or more of weightlessness, which was too long for free fall.
fn Story.is_in_doubt(self) -> Bool {
  ([@opening] + @rest).any(move => move.is_missed and move.flight < 90)
    or @rest.any(move => (move.falling_time() else 0) > 300)
    or @opening.flight - 1 >= 50
}

fn Story.milli_g(self) -> Int {
  min(50_000, max(@opening.milli_g, @rest.map(move => move.milli_g).max() else 0))
}

fn Story.is_clipped(self) -> Bool { @milli_g() >= 49_000 }

fn Story.peak(self) -> Text {
  figure = "{(F64(@milli_g()) / 1000.0).to_fixed(1)} g"
  if @is_clipped() { "at least {figure}" } else { figure }
}

fn ranked(stories: [Story]) -> List<Story> {
  clipped = stories.filter(story => story.is_clipped())
  measured = stories.filter(story => not story.is_clipped())
  clipped.sorted_by(story => (-(story.millimeters() else 0), -story.milli_g()))
    + measured.sorted_by(story => (-story.milli_g(), -(story.millimeters() else 0)))
}

// The event, its height, its peak and its bounces, from each row of the downloaded report.
fn downloaded(study: Study) -> List<Text> {
  rows = report_csv(study, Calendar {}).lines()[1..].map(line => line.split(',').list())

  // The time has a comma in it.
  rows.map(cells => "{cells[1]}, {cells[4]}, {cells[5]}, {cells[7]}")
}

fn expect_agreement(moves: [Move]) {
  (study, stories) = (Study(log_acting_out(moves)), stories_of(moves))
  expect downloaded(study) == ranked(stories).map(story => match story.height() {
    some(height) => "Drop, {height}, {story.peak()}, {story.rest.size}"
    none if story.is_in_doubt() => "Knock, can't tell, {story.peak()}, "
    none => "Knock, no free fall, {story.peak()}, "
  })

  for i, event in study.events {
    (told, story) = (evidence(event), stories[i])
    view = fitted(event.start(), event.end() - event.start(), study.log.end())
    own = flights(study, view).filter(band => event.start() <= band.start <= event.end())
    labels = own.filter(band => band.what.1.contains("cm"))
    expect told[1].contains("peak was {story.peak()}")
    if story.height() is some(height) {
      expect headline(event) == "Dropped {height} onto its bottom face"
      expect told[0].ends_with("it fell {height}.") or told[0].ends_with("a fall of {height}.")
      expect labels.size == 1 and labels[0].what.1.ends_with(", so {height}")
    } else {
      expect labels.is_empty() and not (headline(event) + told.join(" ")).contains("cm")
      expect told[0].contains(
        if story.is_in_doubt() { "a fall can't be ruled out" } else { "no free fall" }
      )
    }
  }
}

test "the report, the headline, the account and the chart agree with a plain model" (picks: Picks) {
  expect_agreement(moves_of(picks))
}

test "the page agrees with the model for each move after a knock, a drop or a partly seen drop" {
  set_time_limit(120s)
  (flight, is_missed, milli_g) =
    each((30, false, 2500), (30, false, 9000), (100, false, 9000), (100, true, 9000))
  opening = Move { wait: 30, is_missed, flight, milli_g }
  for wait in 0..waits.size {
    for next in 0..flight_times.size {
      for sleeps in [false, true] {
        expect_agreement([opening] + moves_of([(u8(wait), sleeps, u8(next), u8(wait + next))]))
      }
    }
  }
}

// These are in tenths of a g, and on each side of the strengths.
const ratings = [30, 89, 90, 91, 299, 300, 301, 489, 490, 491, 499, 500, 501, 10_000]

// The cell under "Against rating", worked out from the words under "Peak".
fn against_model(peak: Str, tenths: Int) -> Text {
  figure = peak.replace("at least ", "").replace(" g", "").replace(".", "")
  excess = (figure.to_int() else panic("it's a peak")) - tenths
  gap = "{excess.abs() / 10}.{excess.abs() % 10} g"
  if peak.starts_with("at least") {
    if excess > 0 { "at least {gap} over" } else { "can't tell" }
  } else if excess == 0 {
    "at the rating"
  } else {
    "{gap} {if excess > 0 { "over" } else { "under" }}"
  }
}

// How many of these rows of the download were over the rating, and how many may have been.
fn overs_in(rows: [List<Text>]) -> (Int, Int) {
  (rows.count(row => row[5].ends_with(" over")), rows.count(row => row[5] == "can't tell"))
}

type Millisecond = Int where 1 <= it <= 12_000

test "the download, the line and the holders agree with a plain model about the rating" (
  picks: Picks,
  pick: u8,
  handed_at: Millisecond,
) {
  (moves, tenths) = (moves_of(picks), ratings[pick % ratings.size])
  (study, rating) = (Study(log_acting_out(moves)), Rating(100 * tenths))
  custody = Custody([Handover { time: 1000 * handed_at, holder: "B" }], 0)
  rows = csv.rows(report_csv(study, Calendar {}, custody, rating), ',')[1..]
  expect rows.map(row => row[5])
    == ranked(stories_of(moves)).map(story => against_model(story.peak(), tenths))

  for line in tallies_of(study, custody, rating).map(holder_line) {
    expect line.over_rating == match overs_in(rows.filter(row => row[9] == line.holder)) {
      (over, 0) => "{over}"
      (0, _) => "can't tell"
      (over, _) => "at least {over}"
    }
  }

  summary = rating_sentence(study.events, rating) else ""
  expect summary.is_empty() == moves.is_empty()
  expect moves.is_empty() or summary.contains("the {tenths / 10}.{tenths % 10} g rating")
  expect moves.is_empty() or summary.starts_with(match overs_in(rows) {
    (0, 0) => "Every recorded blow was within"
    (0, unsure) => "For {unsure} event"
    (over, 0) => "{over} event"
    (over, _) => "At least {over} event"
  })
}

type Standing = Int where 110 <= it <= 1500
type Falling = Int where 100 <= it <= 800
type Moment = Int where 1 <= it <= 200
type Flaw = rattle(after: Moment) | asleep(Moment)

fn kinds_in(stretches: List<Stretch>) -> List<Text> {
  knock = [standing(100), feeling(10, z: 8)]
  Study(log_of(knock + stretches + [feeling(10, z: 30)])).events.map(event => event.kind.label)
}

test "a badly seen fall after a knock is a drop just if the crate stood first, or it was no toss" (
  stood: Standing,
  flaw: Flaw,
  falling: Falling,
) {
  flight: List<Stretch> = match flaw {
    :rattle(after) => [air(after), standing(3), air(falling)]
    :asleep(time) => [no_samples(25 + time), air(falling)]
  }

  expect kinds_in([standing(stood)] + flight) == ["Knock", "Drop"]

  // The knock gives a climb of 70 ms, but a logger that slept may have missed more.
  is_no_toss = flaw is :rattle(after) and after + 3 < 100 and falling - 1 > 300
  expect kinds_in(flight)[1..] == if is_no_toss { ["Drop"] } else { [] }
  expect kinds_in(flight)[0] == "Knock"
}
