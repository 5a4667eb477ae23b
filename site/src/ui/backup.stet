// The controls that replace the whole council, or keep a copy of it.
import browser
import icons { Icon }
import json
import router
import unicode
import uploads
import widgets/dialog
import widgets/toasts
import ../calendar
import ../model/council { Council }
import ../model/roll { Roll, SeatCount }
import ../store
import ./form_dialog { FormDialog, warn }

pub view Backup() {
  <div class="row">
    <button on.click={download()}><Icon name={icons.download}/>"Download a backup"</button>
    <uploads.FileButton
      accept=".json"
      multiple={false}
      on.files={for file in value { restore(file) }}
    >
      <Icon name={icons.upload}/>"Restore a backup"
    </uploads.FileButton>
    <NewCouncil label="Start a new council"/>
  </div>
}

pub fn download() {
  Files.download(
    File([json.encode(store.council)], "substitute-roll-{calendar.device_date()}.json")
  )
}

action restore(file: File) {
  skip if running

  text = await Files.read_text(file) else ""
  restored = json.try_decode<Council>(text)
    else return warn("That file isn't a backup from this page, so nothing was changed.")
  if await may_replace() {
    store.replace_council(restored)
    toasts.show("Restored {restored.name}.", kind: :success)
  }
}

pub fn may_replace() -> Bool {
  // Whatever has been saved is someone's work, even if it began as the example.
  claim if result and store.has_saved_council { dialog.confirm returned true }

  store.reconcile()
  if not store.has_saved_council { return true }
  detail = if store.state == :overtaken {
    "Its lists, absences and records will go, including what another tab has saved and this one doesn't show. Download a backup there first if you need them."
  } else {
    "Its lists, absences and records will go. Download a backup first if you need them."
  }

  await dialog.confirm(
    "Replace {store.council.name}?",
    detail: detail,
    accept: "Replace",
    is_destructive: true,
  )
}

pub view NewCouncil(label: Str) {
  var is_open = false

  <button on.click={@is_open = true}>{label}</button>
  if @is_open { <NewCouncilDialog on.close={@is_open = false}/> }
}

view NewCouncilDialog(on.close) {
  var name = ""
  var size: SeatCount? = none
  var problem = ""

  action start() {
    skip if running

    workplace = unicode.trim(@name)
    (some(seats), false) = (@size, workplace.is_empty()) else {
      @problem = "Enter the workplace and the number of seats."
      return
    }

    if await may_replace() {
      store.replace_council(Council(workplace, Roll(seats)))
      router.push("/lists")
      await on.close()
    }
  }

  <FormDialog
    title="New council"
    saved={store.council}
    problem={@problem}
    on.save={start()}
    on.close={on.close()}
  >
    <label>"Workplace" <input value={edit @name}/></label>
    <label>"Number of seats" <input inputmode="numeric" value={edit @size}/></label>
  </FormDialog>
}
