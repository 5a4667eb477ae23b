// The warning that this tab has changes that aren't saved. Only saving them takes it away.
import icons { Icon }
import ../store
import ./backup

pub view UnsavedWarning() {
  <div class="unsaved alert danger screen-only" role="alert">
    <div class="row">
      <p>
        <strong>"Your changes couldn't be saved on this device."</strong>
        if store.state == :overtaken {
          " Another tab has saved since. A reload shows that version and drops this tab's changes."
        } else {
          " Its storage may be full. They're lost if you reload or close this tab, unless a later change saves them."
        }
      </p>
      <button on.click={backup.download()}>
        <Icon name={icons.download}/>"Download a backup with these changes"
      </button>
    </div>
  </div>
}
