// The strips under the charts: what the crate was doing, which side was up, who had it, and the
// time.
import ../chart/bands { Band, bands_in }
import ../chart/span { Span }
import ../chart/ticks { Tick }
import ../rules/custody { not_stated }
import ../state/desk

pub view ActivityLane(span: Span) {
  live bands = desk.open.study.timeline.phases.map(phase => {
    Band { what: phase.activity, start: phase.start, end: phase.end }
  })

  <div class="lane" id="activities">
    <b>"Doing"</b>
    for i, piece in bands_in(@bands, span) key i {
      <div
        class="band activity-{piece.what.name}"
        style.left="{piece.left}%"
        style.width="{piece.width}%"
      >
        <span>{piece.what.label}</span>
      </div>
    }
  </div>
}

pub view SideLane(span: Span) {
  live bands = desk.open.study.spells()
    .map(spell => Band { what: spell.up, start: spell.start, end: spell.end })

  <div class="lane" id="sides">
    <b>"Side up"</b>
    for i, piece in bands_in(@bands, span) key i {
      <div
        class="band"
        class.wrong={piece.what != :top}
        style.left="{piece.left}%"
        style.width="{piece.width}%"
      >
        <span>{piece.what.label}</span>
      </div>
    }
  </div>
}

pub view HolderLane(span: Span) {
  live bands = desk.custody.stints(desk.end)
    .map(stint => Band { what: stint.holder, start: stint.start, end: stint.end })

  <div class="lane" id="holders">
    <b>"Holder"</b>
    for i, piece in bands_in(@bands, span) key i {
      <div
        class="band holder"
        class.unstated={piece.what == not_stated}
        style.--hue={hue_of(piece.what)}
        style.left="{piece.left}%"
        style.width="{piece.width}%"
      >
        <span>{piece.what}</span>
      </div>
    }
  </div>
}

// A band may be too narrow for its name, above all on a phone.
pub view HolderKey() {
  live stints =
    desk.custody.stints(desk.end).filter(stint => stint.end > 0 and stint.start < desk.end)

  for holder in desk.holders if @stints.any(stint => stint.holder == holder) {
    <span class="swatch holder" class.unstated={holder == not_stated} style.--hue={hue_of(holder)}>
      {holder}
    </span>
  }
}

// Steps of the golden angle keep neighbors' colors apart, however many holders there are.
fn hue_of(holder: Str) -> Int {
  137 * (desk.holders.find(holder) else panic("every holder is listed")) % 360
}

pub view TimeAxis(span: Span, ticks: List<Tick>) {
  <div class="times">
    for i, tick in ticks if 0.02 < span.place(tick.time) < 0.975 key i {
      <span class.minor={tick.is_minor} style.left="{100.0 * span.place(tick.time)}%">
        {tick.label}
      </span>
    }
  </div>
}
