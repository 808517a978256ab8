// The log itself, with everything lined up on one time axis.
import ../chart/span { whole }
import ../chart/ticks { ticks }
import ../state/desk
import ./lanes { ActivityLane, SideLane, TimeAxis }
import ./plot { AxisPlot, TotalPlot }

pub view Scope() {
  live span = whole(desk.end)
  live marks = ticks(@span, desk.open.calendar)

  <section class="scope panel" aria-label="The log">
    <div class="tracks">
      <TotalPlot span={@span} ticks={@marks}></TotalPlot>
      <AxisPlot span={@span} ticks={@marks}/>
      <ActivityLane span={@span}/>
      <SideLane span={@span}/>
      <TimeAxis span={@span} ticks={@marks}/>
    </div>
  </section>
}
