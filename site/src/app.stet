import icons { Icon }
import uploads
import widgets/tooltips { Tooltips }
import ./examples/shipments { Shipment }
import ./state/desk
import ./views/assumptions { Assumptions }
import ./views/handovers { Handovers }
import ./views/holders { Holders }
import ./views/opener { Opener, open_first }
import ./views/rating { ShockRating }
import ./views/report { Report }
import ./views/scope { Scope }
import ./views/story { Story }
import ./views/verdict { Verdict }
import ./views/witness { Witness }

view Page() {
  <uploads.DropZone class="page" on.files={open_first(value)}>
    <Masthead/>
    <main>
      <Verdict/>
      if desk.upload is some(upload) { <Assumptions setup={upload.setup} key={desk.edition}/> }
      <div class="bench" id="bench">
        <Scope/>
        <Witness/>
        <Story/>
      </div>
      <Report key={desk.edition}/>
      if desk.custody.is_stated() { <Holders/> }
    </main>
    if desk.is_choosing { <Opener/> }
    <Tooltips/>
  </uploads.DropZone>
}

view Masthead() {
  <header class="masthead">
    <p class="name"><Icon name={icons.package}/>"What Happened to the Crate"</p>
    <select
      aria-label="Example"
      value={desk.shipment}
      on.change={if value is some(chosen) { desk.open_example(chosen) }}
    >
      if desk.shipment is none { <option value="">"Examples"</option> }
      for shipment in Shipment.all { <option value={shipment.name}>{shipment.title}</option> }
    </select>
    <button on.click={desk.start_choosing()}><Icon name={icons.folder_open}/>"Open a log"</button>
    <Handovers key={desk.edition}/>
    <ShockRating key={desk.edition}/>
  </header>
}
