import icons { Icon }
import widgets/tooltips { Tooltips }
import ./examples/shipments { Shipment }
import ./state/desk
import ./views/report { Report }
import ./views/scope { Scope }
import ./views/story { Story }
import ./views/verdict { Verdict }
import ./views/witness { Witness }

view Page() {
  <div class="page">
    <header class="masthead">
      <p class="name"><Icon name={icons.package}/>"What Happened to the Crate"</p>
      <select aria-label="Example" value={desk.shipment} on.change={desk.open_example(value)}>
        for shipment in Shipment.all { <option value={shipment.name}>{shipment.title}</option> }
      </select>
    </header>
    <main>
      <Verdict/>
      <div class="bench" id="bench">
        <Scope/>
        <Witness/>
        <Story/>
      </div>
      <Report key={desk.open.title}/>
    </main>
    <Tooltips/>
  </div>
}
