// The warning that a save can't be read, with the ways to get its text and to be rid of it.
import browser
import icons { Icon }
import widgets/dialog
import ../calendar
import ../damaged_save
import ../store

pub view DamageWarning() {
  <div class="alert danger screen-only" role="alert">
    <div class="stack">
      <p>
        "What this browser had saved can't be read. It's kept until you discard it, since someone may be able to repair it. You can go on working, or restore a backup under Rules."
      </p>
      <div class="row">
        <button on.click={download_text()}>
          <Icon name={icons.download}/>"Download the damaged save"
        </button>
        <button on.click={ask_to_discard()}>"Discard it"</button>
      </div>
    </div>
  </div>
}

fn download_text() {
  text = damaged_save.text() else return
  Files.download(File([text], "substitute-roll-damaged-{calendar.device_date()}.txt"))
}

action ask_to_discard() {
  skip if running

  text = damaged_save.text() else return
  if await dialog.confirm(
    "Discard the damaged save?",
    detail: "It may be the only copy of your records, and Undo won't bring it back.",
    accept: "Discard",
    is_destructive: true,
  ) {
    await damaged_save.discard(text)
  }
}
