// The marks along the time axis.
import ../rules/log { day, hour, millisecond, minute, second }
import ../words/calendar { Calendar }
import ./span { Span }

const most_ticks = 8

const steps: List<Int> = [2, 5, 10, 20, 50, 100, 200, 500].map(n => n * millisecond)
  + [1, 2, 5, 10, 15, 30].map(n => n * second)
  + [1, 2, 5, 10, 15, 30].map(n => n * minute)
  + [1, 2, 3, 6, 12].map(n => n * hour)
  + [1, 2, 4, 7, 14, 28, 56, 140].map(n => n * day)

// A narrow screen leaves out the label of each tick that `is_minor`.
pub data Tick { key time: Int, label: Text, is_minor: Bool }

pub fn ticks(span: Span, calendar: Calendar) -> List<Tick> {
  step =
    steps.first_where(step => span.length <= step * most_ticks) else panic("no log is that long")
  var found = List<Tick>()
  for clock in (span.start + calendar.offset).round_up(step)
      ..span.end() + calendar.offset + 1 by step {
    time = clock - calendar.offset
    found.push(Tick { time, label: label(time, step, calendar), is_minor: clock / step % 2 == 1 })
  }

  found
}

fn label(time: Int, step: Int, calendar: Calendar) -> Text {
  if step < second {
    return "{calendar.clock_text(time, :milliseconds).cut_last(':').1 else ""} s"
  }

  if step < minute { return calendar.clock_text(time, :seconds) }
  if (time + calendar.offset) % day == 0 {
    calendar.day_text(time)
  } else {
    calendar.clock_text(time, :minutes)
  }
}
