// The strips under the charts: what the crate was doing, which side was up, who had it, and the
// time.
import ../chart/bands { Band, bands_in }
import ../chart/span { Span }
import ../chart/ticks { Tick }
import ../rules/custody { not_stated }
import ../rules/timeline { Activity }
import ../state/desk

// What a band says, and how it's colored. Only a holder's has a hue.
data Look { label: Text, class: Literal, hue: Int? = none }

view Lane(title: Str, bands: List<Band<Look>>, span: Span, ...div) {
  <div class="lane" ...>
    <b>{title}</b>
    for i, piece in bands_in(bands, span) key i {
      <div
        class="band {piece.what.class}"
        style.--hue={piece.what.hue}
        style.left="{piece.left}%"
        style.width="{piece.width}%"
      >
        <span>{piece.what.label}</span>
      </div>
    }
  </div>
}

pub view ActivityLane(span: Span) {
  live bands = desk.open.study.timeline.phases.map(phase => {
    look = Look { label: phase.activity.label, class: class_of(phase.activity) }
    Band { what: look, start: phase.start, end: phase.end }
  })

  <Lane id="activities" title="Doing" bands={@bands} span={span}/>
}

table class_of(activity: Activity) -> Literal {
  :rest     => "activity-rest"
  :ride     => "activity-ride"
  :handling => "activity-handling"
  :gap      => "activity-gap"
}

pub view SideLane(span: Span) {
  live bands = desk.open.study.spells().map(spell => {
    look = Look { label: spell.up.label, class: if spell.up == :top { "" } else { "wrong" } }
    Band { what: look, start: spell.start, end: spell.end }
  })

  <Lane id="sides" title="Side up" bands={@bands} span={span}/>
}

pub view HolderLane(span: Span) {
  live bands = desk.custody.stints(desk.end)
    .map(stint => Band { what: look_of(stint.holder), start: stint.start, end: stint.end })

  <Lane id="holders" title="Holder" bands={@bands} span={span}/>
}

// A band may be too narrow for its name, above all on a phone.
pub view HolderKey() {
  live stints =
    desk.custody.stints(desk.end).filter(stint => stint.end > 0 and stint.start < desk.end)

  for holder in desk.holders if @stints.any(stint => stint.holder == holder) {
    look = look_of(holder)
    <span class="swatch {look.class}" style.--hue={look.hue}>{look.label}</span>
  }
}

// Steps of the golden angle keep neighbors' colors apart, however many holders there are.
fn look_of(holder: Str) -> Look {
  place = desk.holders.find(holder) else panic("every holder is listed")
  class: Literal = if holder == not_stated { "holder unstated" } else { "holder" }
  Look { label: holder, class, hue: 137 * place % 360 }
}

pub view TimeAxis(span: Span, ticks: List<Tick>) {
  <div class="times">
    for i, tick in ticks if 0.02 < span.place(tick.time) < 0.975 key i {
      <span class.minor={tick.is_minor} style.left="{100.0 * span.place(tick.time)}%">
        {tick.label}
      </span>
    }
  </div>
}
