// Which log is open, who had the crate, and what the cabinet is built to take.
import ../examples/shipments { Shipment }
import ../files/data_sheet { read_rating }
import ../files/log_file { LogFile, advice, read_log }
import ../files/papers { Papers }
import ../files/setup { Setup, likely_setup }
import ../rules/rating { Rating }
import ./dossier { Dossier, example }
import ./viewer

const largest_megabytes = 150

// The file is kept, so that it can be studied again with another setup.
pub data Upload { name: Text, file: Frozen<LogFile>, setup: Setup }

// Just one of these two is set.
pub var shipment: Shipment? = Shipment.cabinet
pub var upload: Upload? = none

pub var open = Frozen.of(example(:cabinet))

// These are always ones that the open log's calendar can read.
pub var papers = Shipment.cabinet.papers()

pub var rating: Rating? = none

// This counts the logs that have been shown, so that a view can start over for each.
pub var edition = 0

pub var is_choosing = false
pub var refusal: Text? = none

pub live end = @open.study.log.end()
pub live custody = @papers.read(@open.calendar) catch _ { panic("they've been read before") }
pub live holders = @custody.holders()

fn show(take dossier: Dossier) {
  @open = Frozen.of(dossier)
  @edition += 1
  viewer.reset()
}

pub fn open_example(chosen: Shipment) {
  open_file.stop()
  (@shipment, @upload, @papers, @rating) = (chosen, none, chosen.papers(), none)
  show(example(chosen))
}

pub fn start_choosing() { @is_choosing = true }

pub fn stop_choosing() {
  open_file.stop()
  (@is_choosing, @refusal) = (false, none)
}

// A file that's refused leaves the present log open.
pub action open_file(chosen: File) {
  restart if running

  (@is_choosing, @refusal) = (true, none)
  name = Files.name(chosen)
  if Files.size(chosen) > largest_megabytes * 1_000_000 {
    return refuse(name, "It's over {largest_megabytes} MB.")
  }

  bytes = await Files.read_bytes(chosen) else return refuse(name, "The browser couldn't read it.")
  file = read_log(bytes.utf8_lossy()) catch problem { return refuse(name, advice(problem)) }
  setup = likely_setup(file)
  (@is_choosing, @papers, @rating) = (false, Papers {}, none)
  study(Upload { name, file: Frozen.of(file), setup })
}

fn refuse(name: Str, reason: Str) { @refusal = "{name} wasn't opened. {reason}" }

pub fn change_setup(setup: Setup) {
  current = copy @upload else return
  study(Upload { ..current, setup })
}

// Fails with a `Refusal`, and then changes nothing.
pub fn change_papers(take typed: Papers) {
  _ = typed.read(@open.calendar)
  @papers = typed
}

// Fails with a `BadRating`, and then changes nothing.
pub fn change_rating(typed: Str) { @rating = read_rating(typed) }

fn study(take next: Upload) {
  show(Dossier(next.name, next.file.calendar, next.setup.apply(next.file.value)))
  (@shipment, @upload) = (none, next)
}
