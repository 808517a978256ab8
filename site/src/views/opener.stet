// Choosing a log of one's own.
import browser
import icons { Icon }
import uploads
import widgets/dialog
import ../examples/shipments { Shipment }
import ../files/log_file { write_log }
import ../state/desk
import ../state/dossier { example_start }

const sample_lines = """
  # Range: 16 g
  time,x,y,z
  2026-11-02T06:00:00.000Z,0.01,-0.02,1.00
  2026-11-02T06:00:00.001Z,0.02,-0.01,0.99
  """

pub fn open_first(files: [File]) {
  if files.first() is some(file) { desk.open_file(file) }
}

pub view Opener() {
  <dialog.Dialog class="opener" aria-label="Open a log" on.close={desk.stop_choosing()}>
    <div class="stack">
      <h2>"Open a log"</h2>
      <p>
        "Choose a CSV file, or drop one on the page. It's read here, and never leaves your computer."
      </p>
      <pre>{sample_lines}</pre>
      <ul>
        <li>"The time can be a date, a Unix time or a count of seconds."</li>
        <li>"Readings can be in g, mg or m/s², and have to include gravity."</li>
        <li>"Timing a fall takes at least 40 samples a second, though only while it's falling."</li>
      </ul>
      if desk.refusal is some(reason) { <p class="alert danger" role="alert">{reason}</p> }
      if desk.open_file.running { <p role="status">"Reading…"</p> }
      <footer class="row">
        <uploads.FileButton class="primary" multiple={false} on.files={open_first(value)}>
          <Icon name={icons.folder_open}/>
          "Choose a file"
        </uploads.FileButton>
        <button class="ghost" on.click={download_example()}>"Download an example"</button>
        <button class="ghost end" on.click={desk.stop_choosing()}>"Cancel"</button>
      </footer>
    </div>
  </dialog.Dialog>
}

fn download_example() {
  Files.download(File([write_log(Shipment.parcel.log(), example_start)], "parcel.csv"))
}
