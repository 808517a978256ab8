// Which incident turned the crate, if any did.
import ./flat { flat_side, is_level, is_nearly_down, stays_flat_between }
import ./incident { Incident }
import ./log { Log, Time, millisecond, minute, second }
import ./sides { Turn, holding, ringing_on, side_left_up }
import ./timeline { Timeline }

// `tumbles` has the turn that each incident gave the crate, which may be through several sides.
pub data Causes { tumbles: List<Turn?>, without_blow: List<Turn> }

pub fn find_causes(log: Log, timeline: Timeline, incidents: [Incident], turns: [Turn]) -> Causes {
  var causes = Causes { tumbles: List<Turn?>.filled(incidents.size, none), without_blow: [] }
  var cause: Int? = none
  for i, turn in turns {
    settled_at = settling_time(log, turn, turns.get(i + 1))
    cause = Inquiry { log, timeline, incidents, turn, settled_at, previous_cause: cause }.cause()
    if cause is some(incident) {
      begun = causes.tumbles[incident] else turn
      causes.tumbles[incident] = Turn { ..turn, from: begun.from, start: begun.start }
    } else {
      causes.without_blow.push(turn)
    }
  }

  causes
}

// All that bears on one turn. An incident is known by its position in `incidents`.
type Inquiry {
  log: read Log,
  timeline: read Timeline,
  incidents: [Incident],
  turn: Turn,
  settled_at: Time?,
  previous_cause: Int?,
}

// The cause is the latest suspect that isn't cleared, unless it's the second of two drops. The
// search goes back only through suspects that follow one another, and never across a gap.
fn Inquiry.cause(self) -> Int? {
  latest = try @incidents.find_last_where(incident => @is_suspect(incident))
  for i in reverse 0..=latest {
    if i < latest and (not @is_suspect(@incidents[i]) or @has_gap_after(i)) { break }
    if @is_cleared_by_gap(@incidents[i]) { continue }
    culprit = if @is_second_drop(i) { i - 1 } else { i }
    if @has_finished_tumbling(culprit) { break }
    return culprit
  }

  none
}

fn Inquiry.is_suspect(self, incident: Incident) -> Bool {
  @is_near_in_time(incident) and not @is_too_early(incident) and not @is_too_late(incident)
}

// A crate that leans for longer than this was left that way, and what comes next is another event.
const longest_teeter = minute

// A crate that's going over shows its new side a moment before it lands on it. A squat one can
// teeter for much longer than that, and then it's the blow that lays it down that counts.
fn Inquiry.is_near_in_time(self, incident: Incident) -> Bool {
  lays_down =
    @settled_at is some(time) and incident.start() - second <= time <= incident.end() + second
  wait = if lays_down { longest_teeter } else { second }
  incident.end() + ringing_on >= @turn.start and incident.start() <= @turn.end + wait
}

// A crate that a blow sends over has gone within this long.
const slowest_tip = 5 * second

// The log shows that the crate still hadn't turned long after the blows.
fn Inquiry.is_too_early(self, incident: Incident) -> Bool {
  @log.samples[@last_unturned()].time - incident.end() > slowest_tip
}

// The position of the last sample before the new side shows.
fn Inquiry.last_unturned(self) -> Size { @log.index_at(@turn.end - 1) }

// One that's nearly down lands within this long.
const last_of_swing = 100 * millisecond

// The log first shows the new side with the crate already down, well before the blows.
fn Inquiry.is_too_late(self, incident: Incident) -> Bool {
  first_seen = @log.samples[@log.index_at(@turn.end)]
  is_nearly_down(first_seen, @turn.to) and incident.start() - first_seen.time > last_of_swing
}

fn Inquiry.has_gap_after(self, position: Int) -> Bool {
  @timeline.has_gap(@incidents[position].end(), @incidents[position + 1].start())
}

// With a gap to have turned in, a glimpse of the crate is enough to clear the blows next to it. It
// has to be lying on its new side before them, or standing on its old one after them.
fn Inquiry.is_cleared_by_gap(self, incident: Incident) -> Bool {
  @timeline.has_gap(@turn.start, @turn.end)
    and (@turn.shows_lying_before(@log, incident.landing.first)
      or @shows_standing_after(incident.end()))
}

fn Inquiry.shows_standing_after(self, time: Time) -> Bool {
  if time >= @turn.start { return false }
  between = @log.samples[@log.index_at(time) + 1..@log.index_at(@turn.start) + 1]
  between.any(sample => flat_side(sample) == @turn.from)
}

// A crate that lay on its new side between two drops was turned by the first.
fn Inquiry.is_second_drop(self, position: Int) -> Bool {
  earlier = @incidents.get(position - 1) else return false
  fall = @incidents[position].landing.fall else return false
  earlier.is_drop()
    and @is_suspect(earlier)
    and stays_flat_between(@log.samples, @last_unturned(), fall.first)
}

// A tumble is over once the crate lies flat and the logger sleeps, so the next turn is no part of
// it.
fn Inquiry.has_finished_tumbling(self, position: Int) -> Bool {
  @previous_cause == position and side_left_up(@log, @log.index_at(@turn.start)) == @turn.from
}

// When the crate settled level with its new side up, unless it turned again before it did.
fn settling_time(log: Log, turn: Turn, next: Turn?) -> Time? {
  var since: Time? = none
  for i in log.index_at(turn.end)..=log.index_at(next?.end else log.end()) {
    sample = log.samples[i]
    if side_left_up(log, i) == turn.to { return since else sample.time }
    since = if is_level(sample, turn.to) { since else sample.time } else { none }
    if since is some(time) and sample.time - time >= holding { break }
  }

  since
}
