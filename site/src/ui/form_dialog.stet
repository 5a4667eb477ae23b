// The dialog that every form is shown in.
import widgets/dialog
import widgets/toasts

// A click outside doesn't close it, so a slip of the hand can't lose a half-filled form. `removal`
// labels a button that deletes the thing being edited.
pub view FormDialog(
  title: Str,
  problem: Str,
  removal: Str = "",
  children: view(),
  on.save,
  on.remove,
  on.close,
) {
  <dialog.AlertDialog aria-label={title} on.close={on.close()}>
    <form on.submit={on.save()}>
      <h2>{title}</h2>
      children()
      if not problem.is_empty() { <p class="alert danger" role="alert">{problem}</p> }
      <footer>
        if not removal.is_empty() {
          <button
            type="button"
            class="ghost danger"
            style.margin-right="auto"
            on.click={on.remove()}
          >
            {removal}
          </button>
        }
        <button type="button" on.click={on.close()}>"Cancel"</button>
        <button class="primary">"Save"</button>
      </footer>
    </form>
  </dialog.AlertDialog>
}

// Reports a refusal that has no form to be shown in.
pub fn warn(message: Str) { toasts.show(message, kind: :warning) }
