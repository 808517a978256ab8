// Files for tests, written out as a logger would. Each starts at 10:00 UTC on 3 December 2026.
import ./files/log_file { read_log }
import ./files/setup { likely_setup }
import ./rules/study { Study }

pub type Piece =
  // For a number of milliseconds, there's a row for each with these cells after its time.
  | stay(Int, Text)
  | note(Text)

pub const standing = Piece.stay(2000, "0,0,1")

pub fn file_of(pieces: [Piece], notes: Str = "# Range: 50 g", names: Str = "time,x,y,z") -> Text {
  var text = "{notes}\n{names}\n", now = 1_796_292_000_000
  for piece in pieces {
    match piece {
      :stay(length, cells) => {
        for ms in now..now + length { text.add("{ms},{cells}\n") }
        now += length
      }
      :note(line) => text.add("{line}\n")
    }
  }

  text
}

pub fn study_of(text: Str) -> Study {
  file = read_log(text)
  Study(likely_setup(file).apply(file))
}
