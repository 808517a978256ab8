// The log's time, divided among the things that the crate was doing.
import ./log { Time }

pub table Activity | label: Str {
  rest             | "Rest"
  ride             | "Ride"
  handling         | "Handling"
  gap              | "No record"
}

pub data Phase { activity: Activity, start: Time, end: Time }

pub fn Phase.length(self) -> Int { @end - @start }

pub type Timeline { pub readonly phases: List<Phase> = [], pub readonly end: Time = 0 }
  // Every moment up to the end is in just one phase.
  claim every phase in @phases { phase.start < phase.end }
  claim every i in 1..@phases.size { @phases[i - 1].end == @phases[i].start }
  claim if @phases.is_empty() {
    @end == 0
  } else {
    @phases[0].start == 0 and @phases[@phases.size - 1].end == @end
  }
  claim @phases.sum(phase => phase.length()) == @end

pub fn Timeline.new() -> Timeline { Timeline {} }

// Gives the time from the present end up to `until` to this activity.
pub fn Timeline.extend(edit self, activity: Activity, until: Time) {
  claim @end == max(old @end, until)

  if until <= @end { return }
  var start = @end
  if @phases.last() is some(latest) and latest.activity == activity {
    start = latest.start
    _ = @phases.pop()
  }

  @phases.push(Phase { activity, start, end: until })
  @end = until
}

pub fn Timeline.total(self, activity: Activity) -> Int {
  @phases.filter(phase => phase.activity == activity).sum(phase => phase.length())
}

pub fn Timeline.has_gap(self, start: Time, end: Time) -> Bool {
  @phases.any(phase => phase.activity == :gap and phase.start < end and start < phase.end)
}

pub fn Timeline.activity_at(self, time: Int) -> Activity {
  @phases.last_where(phase => phase.start <= time)?.activity else :rest
}
