// The frame and the buttons that the page's forms share.
import widgets/dialog

// `refusal` is why the last try to apply the form changed nothing.
pub view FormDialog(
  title: Str,
  refusal: Text? = none,
  on.apply,
  on.close,
  children: view(),
  ...dialog,
) {
  <dialog.Dialog aria-label={title} on.close={on.close()} ...>
    <form on.submit={on.apply()}>
      <h2>{title}</h2>
      children()
      if refusal is some(reason) { <p class="alert danger" role="alert">{reason}</p> }
      <footer>
        <button type="button" class="ghost" on.click={on.close()}>"Cancel"</button>
        <button class="primary">"Apply"</button>
      </footer>
    </form>
  </dialog.Dialog>
}
