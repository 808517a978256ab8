// The acceleration charts.
import ../chart/scale { Scale }
import ../chart/span { Span }
import ../chart/ticks { Tick }
import ../chart/trace { Channel }
import ../rules/log { one_g }
import ../state/desk

// With no more samples than this in view, each is marked, to show how much the line rests on.
const most_dots = 130

const total_marks: List<Int> = [0, 1, 3, 10, 30, 100, 300, 1000]
const axis_marks: List<Int> = [-1000, -100, -10, -1, 1, 10, 100, 1000]

pub view TotalPlot(span: Span, ticks: List<Tick>, children: view()) {
  live scale = desk.open.total_scale()

  <div class="plot total">
    children()
    <Grid scale={@scale} marks={total_marks} span={span} ticks={ticks}/>
    <Line channel={:total} scale={@scale} span={span}/>
  </div>
}

pub view AxisPlot(span: Span, ticks: List<Tick>) {
  live scale = desk.open.axis_scale()
  live limit = F64(desk.open.study.log.limit)

  <div class="plot axes">
    <Grid scale={@scale} marks={axis_marks} span={span} ticks={ticks}/>
    if @limit < @scale.high {
      for i, value in [@limit, -@limit] key i {
        <div class="limit" style.top="{100.0 * @scale.depth(value)}%"></div>
      }
    }
    for channel in [Channel.x, Channel.y, Channel.z] {
      <Line channel={channel} scale={@scale} span={span}/>
    }
  </div>
}

view Grid(scale: Scale, marks: List<Int>, span: Span, ticks: List<Tick>) {
  for g in scale.marks(marks) {
    <div class="level" style.top="{100.0 * scale.depth(F64(g * one_g))}%"><span>"{g} g"</span></div>
  }
  for i, tick in ticks key i {
    <div class="tick" style.left="{100.0 * span.place(tick.time)}%"></div>
  }
}

view Line(channel: Channel, scale: Scale, span: Span) {
  live points = desk.open.points(channel, span)

  <svg
    class="channel-{channel.name}"
    viewBox="0 0 1000 1000"
    preserveAspectRatio="none"
    aria-hidden="true"
  >
    <path class="line" d={scale.line(@points)}/>
    if @points.size <= most_dots { <path class="dots" d={scale.dots(@points)}/> }
  </svg>
}
