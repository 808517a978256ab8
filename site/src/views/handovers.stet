// Typing in who had the crate, and from when.
import icons { Icon }
import widgets/dialog
import ../files/papers { Papers, most_handovers }
import ../state/desk

pub view Handovers() {
  var is_editing = false

  <button on.click={@is_editing = true}><Icon name={icons.arrow_left_right}/>"Handovers"</button>
  if @is_editing { <PapersForm on.close={@is_editing = false}/> }
}

view PapersForm(on.close) {
  var lines = desk.papers.lines
  var margin = desk.papers.margin
  var refusal: Text? = none
  live calendar = desk.open.calendar

  fn save() {
    desk.change_papers(Papers { lines: @lines, margin: @margin }) catch problem {
      @refusal = problem.text(@calendar)
      return
    }

    on.close()
  }

  <dialog.Dialog class="papers" aria-label="Handovers" on.close={on.close()}>
    <form on.submit={save()}>
      <h2>"Handovers"</h2>
      <label>
        "Who took the crate, and when"
        <textarea
          aria-label="Who took the crate, and when"
          spellcheck="false"
          autocomplete="off"
          value={edit @lines}
        ></textarea>
        <small>
          "Up to {most_handovers} lines, such as "
          <code>"{@calendar.sample_entry()}, Warehouse"</code>
          ". Times are by this page's clock."
        </small>
      </label>
      <label>
        "Margin, in minutes"
        <input inputmode="numeric" aria-label="Margin, in minutes" value={edit @margin}/>
        <small>
          "Papers and clocks disagree, so an event this near to a handover is disputed."
        </small>
      </label>
      if @refusal is some(reason) { <p class="alert danger" role="alert">{reason}</p> }
      <footer>
        <button type="button" class="ghost" on.click={on.close()}>"Cancel"</button>
        <button class="primary">"Apply"</button>
      </footer>
    </form>
  </dialog.Dialog>
}
