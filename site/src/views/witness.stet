// The crate and the sensor's readings at the cursor.
import ../chart/trace { Channel }
import ../crate/pose { Pose, Stage, pose_at }
import ../crate/sight { Sight, reach }
import ../rules/face { Contact }
import ../rules/log { Limit, Sample }
import ../rules/study { Study }
import ../state/desk
import ../state/viewer
import ../words/readout { reading_text }
import ./box { Box }

const camera_around = -32.0
const camera_above = 16.0

// A high drop is drawn to a smaller scale, so that the crate stays in the picture.
const units_per_meter = 90.0
const headroom = 84.0

pub view Witness() {
  live pose = pose_at(desk.open.study, viewer.cursor)
  live is_unrecorded = desk.open.study.timeline.activity_at(viewer.cursor) == :gap
  live caption = if @is_unrecorded {
    "Nothing was recorded"
  } else {
    caption_for(desk.open.study, @pose.stage, viewer.cursor)
  }

  <section class="witness panel" aria-label="At the cursor">
    <hgroup>
      <p id="cursor-time">{desk.open.calendar.text(viewer.cursor, :milliseconds)}</p>
      <h2 id="caption" class.alarm={@pose.stage is :striking(_, _)}>{@caption}</h2>
    </hgroup>
    <svg
      viewBox="-130 -232 260 266"
      role="img"
      aria-label="The crate. {@caption}"
      class.unknown={@is_unrecorded}
    >
      <Scene pose={@pose}/>
    </svg>
    <Readings
      sample={
        if @is_unrecorded {
          none
        } else {
          desk.open.study.log.samples[desk.open.study.log.index_at(viewer.cursor)]
        }
      }
      limit={desk.open.study.log.limit}
    />
  </section>
}

fn caption_for(study: Study, stage: Stage, time: Int) -> Text {
  match stage {
    :held => "About to fall"
    :toppling => "Going over"
    :airborne(0) => "In free fall"
    :airborne(number) => "In the air, on bounce {number}"
    :striking(0, on) => "Hit on its {on.text()}"
    :striking(_, on) => "Hit again, on its {on.text()}"
    :steady => "{study.timeline.activity_at(time).label}, {study.sides.up_at(time).when_up}"
  }
}

view Scene(pose: Pose) {
  scale = min(units_per_meter, headroom / max(pose.ceiling, 0.01))
  lift = pose.lift * scale
  middle = -(reach(pose.up) + lift) * camera_above.to_radians().cos()
  struck: read Contact? = if pose.stage is :striking(_, on) { on } else { none }

  <ellipse class="floor" rx="124" ry="32"/>
  <ellipse
    class="shadow"
    rx={66.0 - 0.25 * lift}
    ry={18.0 - 0.07 * lift}
    opacity={0.3 - 0.002 * lift}
  />
  <g id="crate" transform="translate(0 {middle.to_fixed(1)})">
    <Box sight={Sight(pose.up, camera_around, camera_above)} struck={struck}/>
  </g>
}

view Readings(sample: Sample?, limit: Limit) {
  <dl>
    for channel in Channel.all {
      <div class="channel-{channel.name}">
        <dt>{channel.label}</dt>
        <dd>
          if sample is some(current) { {reading_text(current, channel, limit)} } else { "–" }
        </dd>
      </div>
    }
  </dl>
}
