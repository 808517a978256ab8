// Typing in what the cabinet is built to take.
import icons { Icon }
import ../files/data_sheet { rating_entry }
import ../state/desk
import ./form_dialog { FormDialog }

pub view ShockRating() {
  var is_editing = false

  <button on.click={@is_editing = true}><Icon name={icons.gauge}/>"Shock rating"</button>
  if @is_editing { <RatingForm on.close={@is_editing = false}/> }
}

view RatingForm(on.close) {
  var typed = desk.rating.map(rating_entry) else ""
  var refusal: Text? = none

  fn save() {
    desk.change_rating(@typed) catch problem {
      @refusal = problem.reason
      return
    }

    on.close()
  }

  <FormDialog title="Shock rating" refusal={@refusal} on.apply={save()} on.close={on.close()}>
    <label>
      "Shock rating, in g"
      <input
        inputmode="decimal"
        aria-label="Shock rating, in g"
        autocomplete="off"
        value={edit @typed}
      />
      <small>"It's on the cabinet's data sheet. Leave it blank for none."</small>
    </label>
  </FormDialog>
}
