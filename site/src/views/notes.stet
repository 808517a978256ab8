// The pins above the chart, and the labels on it.
import ../chart/bands { bands_in }
import ../chart/notes { flights, peaks, pins }
import ../chart/span { Span }
import ../state/desk
import ../state/viewer
import ../words/account { headline }

pub view Pins(span: Span) {
  <div class="pins">
    for pin in pins(desk.open.study, span) {
      event = desk.open.study.events[pin.position]
      <div class="pin kind-{event.kind.name}" style.left="{100.0 * pin.place}%">
        <button
          class="plain rank"
          aria-label="Event {pin.rank}: {headline(event)}"
          aria-current={viewer.selected == pin.position}
          data-tip={headline(event)}
          on.click={viewer.visit(pin.position)}
        >
          {pin.rank}
        </button>
        if pin.is_named { <span>{event.kind.label}</span> }
      </div>
    }
  </div>
}

pub view Notes(span: Span) {
  live scale = desk.open.total_scale()

  for i, flight in bands_in(flights(desk.open.study, span), span) key i {
    <div class="flight" style.left="{flight.left}%" style.width="{flight.width}%">
      <p><b>{flight.what.0}</b>{flight.what.1}</p>
    </div>
  }
  for i, peak in peaks(desk.open.study, span) key i {
    <span
      class="peak"
      class.crowded={peak.is_crowded}
      class.clipped={peak.blow.peak.is_minimum}
      style.left="{100.0 * peak.place}%"
      style.top="{100.0 * @scale.depth(F64(peak.blow.peak.amount))}%"
    >
      {peak.label}
    </span>
  }
}
