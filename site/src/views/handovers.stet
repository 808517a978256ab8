// Typing in who had the crate, and from when.
import icons { Icon }
import ../files/papers { Papers, most_handovers }
import ../state/desk
import ./form_dialog { FormDialog }

pub view Handovers() {
  var is_editing = false

  <button on.click={@is_editing = true}><Icon name={icons.arrow_left_right}/>"Handovers"</button>
  if @is_editing { <PapersForm on.close={@is_editing = false}/> }
}

view PapersForm(on.close) {
  var lines = desk.papers.lines
  var margin = desk.papers.margin
  var refusal: Text? = none
  live calendar = desk.open.calendar

  fn save() {
    desk.change_papers(Papers { lines: @lines, margin: @margin }) catch problem {
      @refusal = problem.text(@calendar)
      return
    }

    on.close()
  }

  <FormDialog
    class="papers"
    title="Handovers"
    refusal={@refusal}
    on.apply={save()}
    on.close={on.close()}
  >
    <label>
      "Who took the crate, and when"
      <textarea
        aria-label="Who took the crate, and when"
        spellcheck="false"
        autocomplete="off"
        value={edit @lines}
      ></textarea>
      <small>
        "Up to {most_handovers} lines, such as "
        <code>"{@calendar.sample_entry()}, Warehouse"</code>
        ". Times are by this page's clock."
      </small>
    </label>
    <label>
      "Margin, in minutes"
      <input inputmode="numeric" aria-label="Margin, in minutes" value={edit @margin}/>
      <small>"Papers and clocks disagree, so an event this near to a handover is disputed."</small>
    </label>
  </FormDialog>
}
