// The log itself, with everything lined up on one time axis.
import extra/gestures
import ../chart/ticks { ticks }
import ../rules/log { day, hour, millisecond, minute, one_g, second }
import ../rules/timeline { Activity }
import ../state/desk
import ../state/viewer
import ../words/calendar { duration_text }
import ./lanes { ActivityLane, HolderKey, HolderLane, SideLane, TimeAxis }
import ./notes { Notes, Pins }
import ./plot { AxisPlot, TotalPlot }

table Zoom | label: Str | length: Int {
  day      | "Day"      | day
  hour     | "Hour"     | hour
  minute   | "Minute"   | minute
  second   | "Second"   | second
  blow     | "40 ms"    | 40 * millisecond
}

pub view Scope() {
  <section class="scope panel" aria-label="The log">
    <Toolbar/>
    <Pins span={viewer.span}/>
    <Tracks/>
    <Scrubber/>
    <Legend/>
  </section>
}

view Toolbar() {
  <header>
    <p>
      <strong id="in-view">{duration_text(viewer.span.length)}</strong>
      " from "
      <span id="view-start">{desk.open.calendar.text(viewer.span.start, :seconds)}</span>
    </p>
    <div class="segmented" role="group" aria-label="Zoom">
      <button
        aria-pressed={viewer.span.length >= desk.end}
        on.click={viewer.zoom_to_length(desk.end)}
      >
        "All"
      </button>
      for zoom in Zoom.all if zoom.length < desk.end {
        <button
          aria-pressed={viewer.span.length == zoom.length}
          on.click={viewer.zoom_to_length(zoom.length)}
        >
          {zoom.label}
        </button>
      }
    </div>
  </header>
}

view Tracks() {
  var pointers = gestures.Pointers.new()
  live marks = ticks(viewer.span, desk.open.calendar)

  fn move(event: PointerEvent) {
    if @pointers.move(event) is some(motion) {
      viewer.follow(motion, event.width)
    } else if not event.touch {
      viewer.hover(event.x / event.width)
    }
  }

  <div
    class="tracks"
    id="tracks"
    tabindex="0"
    role="application"
    aria-label="Chart. Plus and minus zoom, and the arrow keys move along."
    on.pointerdown={@pointers.press(event)}
    on.pointermove={move(event)}
    on.pointerup={if @pointers.lift(event) { viewer.tap(event.x / event.width) }}
    on.pointercancel={@pointers.cancel(event)}
    on.pointerleave={viewer.leave()}
    on.wheel={turn_wheel(event)}
    on.keydown={press(event)}
  >
    <TotalPlot span={viewer.span} ticks={@marks}><Notes span={viewer.span}/></TotalPlot>
    <AxisPlot span={viewer.span} ticks={@marks}/>
    <ActivityLane span={viewer.span}/>
    <SideLane span={viewer.span}/>
    if desk.custody.is_stated() { <HolderLane span={viewer.span}/> }
    <TimeAxis span={viewer.span} ticks={@marks}/>
    if viewer.span.has(viewer.cursor) {
      <div class="cursor" style.left="{100.0 * viewer.span.place(viewer.cursor)}%"></div>
    }
  </div>
}

// There are 27 doublings between two weeks and one blow, so the wheel has to cover ground quickly.
const wheel_haste = 2.5

fn turn_wheel(event: PointerEvent) {
  is_sideways = event.dx.abs() > event.dy.abs()
  motion = gestures.wheel(event, always_zooms: not is_sideways)

  // With nothing more to zoom out to, the wheel scrolls the page as usual.
  if motion.scale < 1.0 and viewer.span.length >= desk.end and not event.ctrl { return }
  event.prevent_default()
  viewer.follow(gestures.Motion { ..motion, scale: motion.scale.pow(wheel_haste) }, event.width)
}

fn press(event: KeyEvent) {
  motion = gestures.key(event, 1.0, 1.0) else return
  if motion.dy != 0.0 { return }
  event.prevent_default()
  if motion.scale == 1.0 {
    viewer.follow(motion, 1.0)
  } else {
    viewer.zoom_about(viewer.anchor, motion.scale)
  }
}

// A drag on the chart moves the view, so this is how a finger or the keyboard moves the cursor.
view Scrubber() {
  live thousandths = (1000.0 * viewer.span.place(viewer.cursor)).round().to_int_clamped(0, 1000)

  <input
    type="range"
    min="0"
    max="1000"
    aria-label="Cursor"
    aria-valuetext={desk.open.calendar.text(viewer.cursor, :milliseconds)}
    value={@thousandths}
    on.input={viewer.place_cursor(viewer.span.time_at(F64(value) / 1000.0))}
  />
}

view Legend() {
  <footer>
    for activity in Activity.all if desk.open.study.timeline.total(activity) > 0 {
      <span class="swatch activity-{activity.name}">{activity.label}</span>
    }
    <span class="swatch limit">
      "Sensor's limit, ±{F64(desk.open.study.log.limit) / F64(one_g)} g"
    </span>
    if desk.custody.is_stated() { <HolderKey/> }
    <span class="hint">"Scroll or pinch to zoom, and drag to move."</span>
  </footer>
}
