// Every event, with the worst first.
import browser
import icons { Icon }
import extra/data_table
import ../crate/sight { facing }
import ../rules/rating { event_against }
import ../state/desk
import ../state/viewer
import ../words/account { headline }
import ../words/report { Line, lines_of, report_csv }
import ./box { Box }

const usual_page_size = 25

pub view Report() {
  live columns = columns_for(desk.rating is not none, desk.custody.is_stated())
  live lines = lines_of(desk.open.study, desk.custody, desk.rating)
  live table = data_table.table(@lines, line => "{line.position}", @columns, default_sort: "rank")

  <section
    class="report panel"
    class.with-holders={desk.custody.is_stated()}
    class.with-rating={desk.rating is not none}
  >
    <header>
      <h2>"The report, worst first"</h2>
      <button class="ghost" on.click={download()}>
        <Icon name={icons.download}/>"Download report"
      </button>
      <button class="ghost" on.click={Window.print()}><Icon name={icons.printer}/>"Print"</button>
    </header>
    <data_table.Table
      table={@table}
      label="Events"
      empty="The log shows no blows, and the crate was never turned over."
    >
      view cell(line, field) { <Cell line={line} field={field}/> }
    </data_table.Table>
    if @lines.size > usual_page_size { <data_table.Footer table={@table}/> }
  </section>
}

// A column that was only hidden would still be offered for sorting on a phone.
fn columns_for(is_rated: Bool, has_holders: Bool) -> List<data_table.Column> {
  var columns: List<data_table.Column> = [
    data_table.column("rank", "Rank", cell_class: "card-top"),
    data_table.column("kind", "Event", cell_class: "card-top"),
    data_table.column("time", "When"),
    data_table.column("struck", "Hit first"),
    data_table.column("height", "Drop height"),
    data_table.column("peak", "Peak"),
  ]

  if is_rated { columns.push(data_table.column("excess", "Against rating")) }
  columns.extend([data_table.column("bounces", "Bounces"), data_table.column("ended", "Ended up")])
  if has_holders {
    columns.push(data_table.column("holders", "Who had it", cell_class: "wrap"))
  }

  columns
}

fn download() {
  text = report_csv(desk.open.study, desk.open.calendar, desk.custody, desk.rating)
  Files.download(File([text], "crate-report.csv"))
}

fn show(position: Int) {
  viewer.visit(position)
  Window.scroll_into_view("bench")
}

view Cell(line: Line, field: Str) {
  event = desk.open.study.events.get(line.position) else return

  match field {
    "rank" => <span class="rank kind-{event.kind.name}">{line.rank}</span>
    "kind" => <button
      class="plain row-link"
      aria-label="Show {line.rank}: {headline(event)}"
      aria-current={viewer.selected == line.position}
      on.click={show(line.position)}
    >
      {line.kind}
    </button>
    "time" => "{desk.open.calendar.text(line.time, :seconds)}"
    "struck" => {
      if event.impact is some(impact) {
        <span class="struck-part">
          <svg viewBox="-82 -82 164 164" aria-hidden="true">
            <Box sight={facing(impact.contact)} struck={impact.contact} is_plain={true}/>
          </svg>
          {line.struck}
        </span>
      }
    }
    "height" if event.may_hide_fall() => <span class="warning">{line.height_text}</span>
    "height" => <span class={if line.height is none { "muted" } else { "figure" }}>
      {line.height_text}
    </span>
    "peak" => <span class="figure" class.minimum={event.peak()?.is_minimum else false}>
      {line.peak_text}
    </span>
    "excess" => match event_against(event, desk.rating) {
      some(:over(_)) => <span class="figure over">{line.against}</span>
      some(:cant_tell) => <span class="warning">{line.against}</span>
      some(_) => <span class="muted">{line.against}</span>
      none => {}
    }
    "bounces" => if line.bounces is some(count) { "{count}" }
    "holders" => <span class="holders">{line.holders}</span>
    else => "{line.ended}"
  }
}
