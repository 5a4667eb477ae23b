// The dialog that every form is shown in.
import widgets/dialog
import widgets/toasts
import ../store

// A click outside doesn't close it, so a slip of the hand can't lose a half-filled form. `removal`
// labels a button that deletes the thing being edited.
//
// `saved` is what the form would replace, as the store has it now, or () if it only ever adds. Once
// another tab has changed that, saving would erase that tab's work.
pub view FormDialog<T: Equal + Copy + Owned>(
  title: Str,
  saved: T,
  problem: Str,
  removal: Str = "",
  children: view(),
  on.save,
  on.remove,
  on.close,
) {
  var at_opening = saved
  var was_behind = false
  live is_outdated = saved != @at_opening

  // The tab may not have heard of another's save, which only reaches `saved` once it's drawn.
  fn is_current() -> Bool {
    shown = copy store.council
    store.reconcile()
    @was_behind = store.council != shown
    not @was_behind and not @is_outdated
  }

  <dialog.AlertDialog aria-label={title} on.close={on.close()}>
    <form on.submit={if is_current() { on.save() }}>
      <h2>{title}</h2>
      children()
      if @is_outdated {
        <p class="alert danger" role="alert">
          "Another tab has changed this. Cancel, and open it again."
        </p>
      } else if @was_behind {
        <p class="alert warning" role="alert">"Another tab has just saved. Try again."</p>
      } else if not problem.is_empty() {
        <p class="alert danger" role="alert">{problem}</p>
      }
      <footer>
        if not removal.is_empty() {
          <button
            type="button"
            class="ghost danger"
            style.margin-right="auto"
            disabled={@is_outdated}
            on.click={if is_current() { on.remove() }}
          >
            {removal}
          </button>
        }
        <button type="button" on.click={on.close()}>"Cancel"</button>
        <button class="primary">"Save"</button>
      </footer>
    </form>
  </dialog.AlertDialog>
}

// Reports a refusal that has no form to be shown in.
pub fn warn(message: Str) { toasts.show(message, kind: :warning) }
