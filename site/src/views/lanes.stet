// The strips under the charts: what the crate was doing, which side was up, and the time.
import ../chart/bands { Band, bands_in }
import ../chart/span { Span }
import ../chart/ticks { Tick }
import ../state/desk

pub view ActivityLane(span: Span) {
  live bands = desk.open.study.timeline.phases.map(phase => {
    Band { what: phase.activity, start: phase.start, end: phase.end }
  })

  <div class="lane" id="activities">
    <b>"Doing"</b>
    for i, piece in bands_in(@bands, span) key i {
      <div
        class="band activity-{piece.what.name}"
        style.left="{piece.left}%"
        style.width="{piece.width}%"
      >
        <span>{piece.what.label}</span>
      </div>
    }
  </div>
}

pub view SideLane(span: Span) {
  live bands = desk.open.study.spells()
    .map(spell => Band { what: spell.up, start: spell.start, end: spell.end })

  <div class="lane" id="sides">
    <b>"Side up"</b>
    for i, piece in bands_in(@bands, span) key i {
      <div
        class="band"
        class.wrong={piece.what != :top}
        style.left="{piece.left}%"
        style.width="{piece.width}%"
      >
        <span>{piece.what.label}</span>
      </div>
    }
  </div>
}

pub view TimeAxis(span: Span, ticks: List<Tick>) {
  <div class="times">
    for i, tick in ticks if 0.02 < span.place(tick.time) < 0.975 key i {
      <span class.minor={tick.is_minor} style.left="{100.0 * span.place(tick.time)}%">
        {tick.label}
      </span>
    }
  </div>
}
