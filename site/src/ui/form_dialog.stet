// The dialog that every form is shown in.
import widgets/dialog
import widgets/toasts

// A click outside doesn't close it, so a slip of the hand can't lose a half-filled form. `removal`
// labels a button that deletes the thing being edited.
//
// `saved` is what the form would replace, as the store has it now, or () if it only ever adds. Once
// another tab has changed that, saving would erase that tab's work.
pub view FormDialog<T: Equal + Copy + Owned>(
  title: Str,
  saved: T,
  problem: Str,
  removal: Str = "",
  children: view(),
  on.save,
  on.remove,
  on.close,
) {
  var at_opening = saved
  live is_outdated = saved != @at_opening

  <dialog.AlertDialog aria-label={title} on.close={on.close()}>
    <form on.submit={if not @is_outdated { on.save() }}>
      <h2>{title}</h2>
      children()
      if @is_outdated {
        <p class="alert danger" role="alert">
          "Another tab has changed this. Cancel, and open it again."
        </p>
      } else if not problem.is_empty() {
        <p class="alert danger" role="alert">{problem}</p>
      }
      <footer>
        if not removal.is_empty() {
          <button
            type="button"
            class="ghost danger"
            style.margin-right="auto"
            disabled={@is_outdated}
            on.click={on.remove()}
          >
            {removal}
          </button>
        }
        <button type="button" on.click={on.close()}>"Cancel"</button>
        <button class="primary">"Save"</button>
      </footer>
    </form>
  </dialog.AlertDialog>
}

// Reports a refusal that has no form to be shown in.
pub fn warn(message: Str) { toasts.show(message, kind: :warning) }
