// What happened in each holder's time, and the handovers that it's worked out from.
import extra/data_table
import ../files/papers { most_handovers }
import ../rules/tally { tallies_of }
import ../state/desk
import ../words/holders { holder_line }

// Every holder is on one page, so that they're all printed.
const all_rows = data_table.Query { page_size: most_handovers + 1 }

fn figure(field: Str, label: Str) -> data_table.Column {
  data_table.column(field, label, sortable: false, numeric: true)
}

fn rating_columns(is_rated: Bool) -> List<data_table.Column> {
  if is_rated { [figure("over_rating", "Over rating")] } else { [] }
}

pub view Holders() {
  live columns = [
    data_table.column("holder", "Holder", sortable: false, cell_class: "card-top wrap"),
    figure("recorded", "Recorded"),
    figure("unrecorded", "Not recorded"),
    figure("not_upright", "Not upright"),
    figure("drops", "Drops"),
    figure("tips", "Tips"),
    figure("other_blows", "Other blows"),
    figure("disputed", "Disputed"),
    figure("highest_drop", "Highest drop"),
    figure("highest_peak", "Highest peak"),
  ] + rating_columns(desk.rating is not none)
  live lines = tallies_of(desk.open.study, desk.custody, desk.rating).map(holder_line)
  live table = data_table.table(@lines, line => line.holder, @columns, all_rows)

  <section class="custody panel">
    <h2>"Who had the crate"</h2>
    <data_table.Table table={@table} label="Holders">
      view cell(line, field) {
        <Cell text={@table.cell_text(line, field)} field={field}/>
      }
    </data_table.Table>
    <h3>"The handovers"</h3>
    <ol>
      for handover in desk.custody.handovers key handover.time {
        <li>
          <span class="muted">"{desk.open.calendar.entry(handover.time)}, "</span>{handover.holder}
        </li>
      }
    </ol>
    <p class="muted">
      "The margin is {desk.custody.margin.with_noun("minute")}. An event is disputed if more than one holder had the crate within that time of it, and then counts only under Disputed."
    </p>
  </section>
}

view Cell(text: Str, field: Str) {
  match text {
    _ if field == "holder" => <b>{text}</b>
    "Never" | "0" | "none" => <span class="muted">{text}</span>
    "can't tell" | "not recorded" => <span class="warning">{text}</span>
    else => "{text}"
  }
}
