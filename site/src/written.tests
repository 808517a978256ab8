// Files for tests, written out as a logger would. Each starts at 10:00 UTC on 3 December 2026.
import ./files/log_file { read_log }
import ./files/setup { likely_setup }
import ./rules/study { Study }
import ./testing/cabinet { going_over, toppled }

pub type Piece =
  // For a number of milliseconds, there's a row for each with these cells after its time.
  | stay(Int, Text)
  // So many rows, each of which is this many milliseconds before whatever comes next.
  | rows(Int, step: Int, Text)
  // This many milliseconds more go by with no row.
  | silence(Int)
  // The topple, from this many milliseconds into it. It lands at 6,700, for 20 ms.
  | topple(from: Int)
  | note(Text)

pub const standing = Piece.stay(2000, "0,0,1")

pub fn file_of(pieces: [Piece], notes: Str = "# Range: 50 g", names: Str = "time,x,y,z") -> Text {
  var text = "{notes}\n{names}\n", now = 1_796_292_000_000
  for piece in pieces {
    (step, rows): (Int, List<Text>) = match piece {
      :stay(length, cells) => (1, List.filled(length, cells))
      :rows(count, step, cells) => (step, List.filled(count, cells))
      :topple(from) => (1, topple_rows(from))
      :silence(length) => {
        now += length
        continue
      }
      :note(line) => {
        text.add("{line}\n")
        continue
      }
    }

    for cells in rows {
      text.add("{now},{cells}\n")
      now += step
    }
  }

  text
}

fn topple_rows(from: Int) -> List<Text> {
  samples = going_over(toppled).samples[from..6720]
  samples.map(sample => "{sample.in_g().x},0,{sample.in_g().z}")
}

pub fn study_of(text: Str) -> Study {
  file = read_log(text)
  Study(likely_setup(file).apply(file))
}
