// What's being assumed about the logger, and a form to put it right.
import ../files/setup { Axis, Setup, usual_front }
import ../rules/log { Limit, one_g }
import ../state/desk
import ./form_dialog { FormDialog }

type Range = F64 where 2.0 <= it <= 10_000.0, "Enter from 2 to 10,000 g."

fn in_g(limit: Limit) -> F64 { F64(limit) / F64(one_g) }

pub view Assumptions(setup: Setup) {
  var is_editing = false

  <p class="assumptions">
    "The logger's {setup.top.label} is taken to point at the crate's top, and its {setup.front.label} at the front. "
    if setup.limit is some(limit) {
      "Its range is ±{in_g(limit)} g. "
    } else {
      "Its range isn't known, so the largest reading is treated as its limit. "
    }
    <button class="link" on.click={@is_editing = true}>"Change"</button>
  </p>
  if @is_editing {
    <SetupForm setup={setup} on.close={@is_editing = false}/>
  }
}

view SetupForm(setup: Setup, on.close) {
  var top = setup.top
  var front = setup.front
  var range: Range? = setup.limit.map(limit => Range(in_g(limit)))

  fn choose_top(axis: Axis) {
    @top = axis
    if not axis.is_square_to(@front) { @front = usual_front(axis) }
  }

  fn save() {
    limit = @range.map(g => Limit((g * F64(one_g)).round().to_int_clamped()))
    desk.change_setup(Setup { top: @top, front: @front, limit })
    on.close()
  }

  <FormDialog title="The logger" on.apply={save()} on.close={on.close()}>
    <label>
      "Axis that points at the top"
      <select value={@top} on.change={choose_top(value)}>
        for axis in Axis.all { <option value={axis.name}>{axis.label}</option> }
      </select>
    </label>
    <label>
      "Axis that points at the front"
      <select value={edit @front}>
        for axis in Axis.all if axis.is_square_to(@top) {
          <option value={axis.name}>{axis.label}</option>
        }
      </select>
    </label>
    <label>
      "Range, in g"
      <input inputmode="decimal" aria-label="Range, in g" value={edit @range}/>
      <small>"It's on the logger's label or data sheet. Leave it blank if you don't know."</small>
    </label>
  </FormDialog>
}
