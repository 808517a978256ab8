import ../rules/log { hour, second }

// Each log starts at 10:00 on 3 December 2026 by its own clock, except the one with no dates.
const unzoned = Calendar { first_day: Date.of(2026, 12, 3), offset: 10 * hour }
const utc = Calendar { ..unzoned, zone: 0 }
const delhi = Calendar { ..unzoned, zone: 330 }
const undated = Calendar {}

// Each handover's seconds into the log and its holder, or the reason for refusing them.
fn outcome(lines: Str, calendar: Calendar = utc, margin: Str = "15") -> Text {
  custody = Papers { lines, margin }.read(calendar) catch refusal { return refusal.text(calendar) }
  custody.handovers.map(handover => "{handover.time / second} {handover.holder}").join("; ")
}

fn flaw_in(line: Str, calendar: Calendar = utc) -> Flaw? {
  _ = read_line(line, calendar) catch flaw { return flaw }
  none
}

test "lines may be in any order, outside the log or blank, and have a comma or a tab" {
  lines = "2026-12-04 10:00:01\tCrates, Inc. \r\n\n \u{a0}\n 2026-12-02T9:00,\u{a0}Dock: 4"
  expect outcome(lines) == "-90000 Dock: 4; 86401 Crates, Inc."
  expect outcome("") == "" and outcome("\n\t\n") == ""
}

test "a log with no dates takes the number of a day" {
  expect outcome("Day 5, 09:00, C, D\nday 1 00:00\tB\nDay 0, 23:59:30, A", undated)
    == "-30 A; 0 B; 378000 C, D"
}

test "a time with a zone is converted to the log's" {
  time = each("12:00Z", "12:00:00.000Z", "13:00+01:00", "13:00 +0100", "13:00+01", "08:30-03:30")
  expect outcome("2026-12-03 {time}, A") == "7200 A"
  expect outcome("2026-12-03 {time}, A", delhi) == "27000 A"
  expect flaw_in("2026-12-03 {time}, A", unzoned) == Flaw.no_zone
  expect flaw_in("Day 1, {time}, A", undated) == Flaw.no_zone
}

test "a time with no zone is by the log's own clock" {
  expect outcome("2026-12-03 12:00, A", each(utc, delhi, unzoned)) == "7200 A"
}

test "a bad handover line is refused with its number, which counts blank ones, and the reason" {
  before = "2026-12-03 11:45, B\n\n"
  expect [
    "2026-02-30 09:00, C",
    "2026-12-03 13:00,",
    "Day 1, 13:00, C",
    "2026-12-03 12:45+01:00, C",
    "C",
  ].map(line => outcome(before + line))
    == [
      "Line 3 has a date that doesn't exist.",
      "Line 3 has no name. It goes after the time, and a comma or a tab.",
      "Line 3 gives a day's number, but this log has dates. Write it like 2026-12-03 09:00.",
      "Line 3 has the same time as line 1.",
      "Line 3 doesn't start with a time such as 2026-12-03 09:00, and then a comma or a tab.",
    ]

  expect outcome("2026-12-03 13:00, C", undated)
    == "Line 1 gives a date, but this log has none. Write it like Day 1, 09:00."
}

test "a time that might be misread is refused" {
  time = each(
    "2026-12-03",
    "13:00",
    "03/12/2026 13:00",
    "2026-12-03 24:00",
    "2026-12-03 13:60",
    "2026-12-03 1:00 pm",
    "2026-12-03 13:00 CET",
    "2026-12-03 13:00+1",
    "2026-12-03 13:00 01:00",
    "2026-12-03 13:00+24:00",
    "2026-12-03 13:00é",
    "Day, 13:00",
    "Day -1, 13:00",
    "é:é",
  )
  expect flaw_in("{time}, A") == Flaw.bad_time
}

test "a time that's too far off to count is refused" {
  expect flaw_in("{each("9999-12-31", "0026-12-03", "2127-01-01")} 10:00, A") == Flaw.too_far
  expect flaw_in("Day 999999999999999, 10:00, A", undated) == Flaw.too_far
  expect flaw_in("{each("2126-12-03", "1926-12-04")} 10:00, A") is none
}

test "a name has 1 to 40 characters, however many bytes they take" {
  letter = each("a", "é", "e\u{301}", "倉")
  expect [0, 1, 40, 41].map(count => flaw_in("2026-12-03 13:00,  {letter.repeat(count)} "))
    == [some(Flaw.no_name), none, none, some(Flaw.long_name)]
}

test "there can be 50 handovers, and blank lines aren't among them" {
  fifty = List.filled_by(50, i => "2026-12-03 10:{i.zero_pad(2)}, A\n\n").join("")
  expect outcome(fifty).ends_with("; 2940 A")
  expect outcome("{fifty}2026-12-03 11:00, B")
    == "Line 101 is one too many. There can be up to 50 handovers."
}

test "the margin is 0 to 720 whole minutes" {
  expect ["0", " 15 ", "720"].map(margin => Papers { margin }.read(utc).margin) == [0, 15, 720]
  expect outcome("", margin: each("721", "2.5", "-1", "", "1e2", "9".repeat(30)))
    == "The margin has to be a whole number of minutes, from 0 to 720."
}

type Ms = Int where -86_400_000 <= it <= 4_000_000_000

test "a time reads back as the page writes it" (ms: Ms, rounding: u8) {
  step = [1, 1000, 60_000][rounding % 3] * millisecond
  (time, calendar) = (ms * millisecond / step * step, each(delhi, undated))
  expect read_line("{calendar.entry(time)}, A", calendar).time == time
}

const pieces = [
  "2026-12-03", "Day", "1", "13:00", ":", "T", "Z", "+", "-", "01", ",", " ", "\t", "\n", "é", ".",
]

test "whatever is typed for a handover is taken or refused" (picks: List<u8>, calendar_pick: u8) {
  _ = outcome(
    picks.map(pick => pieces[pick % pieces.size]).join(""),
    [utc, undated][calendar_pick % 2],
  )
}
