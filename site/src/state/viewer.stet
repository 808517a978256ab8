// Which part of the log is in view, and where the cursor is.
import extra/gestures { Motion }
import ../chart/focus { scene_of, shots_of, snapped }
import ../chart/span { Span, centered, whole }
import ../rules/log { Time }
import ./desk

// These are none until the person has chosen.
var zoomed: Span? = none
var placed: Time? = none

// The cursor follows a mouse over the chart, and goes back to where it was placed afterward.
var hovered: Time? = none

pub live span = @zoomed else whole(desk.end)
pub live anchor: Time = @placed else desk.open.study.worst()?.time else 0
pub live cursor = @hovered else @anchor
pub live selected = desk.open.study.nearest_event(@anchor)

// Whatever the person does takes over from an animation.
pub fn halt() {
  glide.stop()
  replay.stop()
}

pub fn reset() {
  halt()
  (@zoomed, @placed, @hovered) = (none, none, none)
}

pub fn hover(place: F64) {
  if not (glide.running or replay.running) { @hovered = snapped(desk.open.study, @span, place) }
}

pub fn leave() { @hovered = none }

pub fn place_cursor(time: Int) {
  halt()
  (@placed, @hovered) = (time.clamp(0, desk.end), none)
}

pub fn tap(place: F64) { place_cursor(snapped(desk.open.study, @span, place)) }

// Follows a drag, a pinch, a wheel or a key, in a chart that's this many pixels wide.
pub fn follow(motion: Motion, width: F64) {
  to = motion.x / width
  if motion.scale == 1.0 or motion.pointer_count > 1 {
    show(@span.moved(to - motion.dx / width, to, motion.scale, desk.end))
  } else {
    zoom_about(snapped(desk.open.study, @span, to), motion.scale)
  }
}

// The time stays where it is on the screen, so an event can't slip away however far the zoom goes.
pub fn zoom_about(time: Int, scale: F64) {
  place = @span.place(time)
  place_cursor(time)
  show(@span.moved(place, place, scale, desk.end))
}

// The cursor is pushed along if it would be left out of view.
pub fn show(next: Span) {
  place_cursor(@anchor.clamp(next.start, next.end()))
  @zoomed = next
}

pub fn zoom_to_length(length: Int) {
  place_cursor(@anchor)
  glide(centered(@anchor, length, desk.end))
}

pub fn visit(position: Int) {
  event = desk.open.study.events[position]
  place_cursor(event.time)
  glide(scene_of(event, desk.end))
}

pub fn start_replay(position: Int) {
  place_cursor(desk.open.study.events[position].time)
  replay(position)
}

action glide(goal: Span) {
  restart if running

  await travel(goal)
}

// A replay ends where it began, at the crest of the first blow.
pub action replay(position: Int) {
  restart if running

  event = copy desk.open.study.events[position]
  scene = scene_of(event, desk.end)
  await travel(scene)
  for shot in shots_of(event, scene) {
    await animate(shot.milliseconds, part => {
      @placed = (shot.from + (F64(shot.to - shot.from) * part).to_int_clamped()).clamp(0, desk.end)
    })
  }

  @placed = event.time
}

// Draws back until the goal is in sight, and then dives to it.
fn travel(goal: Span) {
  if not Window.matches_media("(prefers-reduced-motion: reduce)") {
    await zoom_smoothly(@span.joined(goal, desk.end))
    await zoom_smoothly(goal)
  }

  @zoomed = goal
}

fn zoom_smoothly(goal: Span) {
  from = copy @span
  if from == goal { return }
  milliseconds = min(200.0 + 60.0 * from.octaves_from(goal), 1300.0)
  await animate(milliseconds, part => {
    @zoomed = from.toward(goal, part * part * (3.0 - 2.0 * part), desk.end)
  })
}

// Calls `draw` at each frame with how far through it is, and last of all with 1.
fn animate(milliseconds: F64, draw: fn(F64)) {
  var last_frame = await Window.next_frame(), elapsed = 0.0
  while elapsed < milliseconds {
    now = await Window.next_frame()

    // A hidden tab gets no frames, so a long gap counts as a short one.
    elapsed += min(now - last_frame, 100.0)
    last_frame = now
    draw(min(elapsed / milliseconds, 1.0))
  }
}
