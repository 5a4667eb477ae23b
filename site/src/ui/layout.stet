// The frame round every screen.
import icons { Icon }
import router
import widgets/dialog
import widgets/toasts
import widgets/tooltips
import ../damaged_save
import ../store
import ./backup { NewCouncil }
import ./damage_warning { DamageWarning }
import ./unsaved_warning { UnsavedWarning }

pub view Layout(children: view()) {
  live section = router.segments().first() else "meetings"

  <div class="shell">
    <header>
      <a class="brand" href="/"><Icon name={icons.armchair}/>"Substitute Roll"</a>
      <nav aria-label="Main">
        <a href="/" aria-current={if @section == "meetings" { "page" }}>
          <Icon name={icons.calendar_days}/>"Meetings"
        </a>
        <a href="/absences" aria-current={if @section == "absences" { "page" }}>
          <Icon name={icons.calendar_off}/>"Absences"
        </a>
        <a href="/substitutes" aria-current={if @section == "substitutes" { "page" }}>
          <Icon name={icons.user_check}/>"Substitutes"
        </a>
        <a href="/lists" aria-current={if @section == "lists" { "page" }}>
          <Icon name={icons.list_ordered}/>"Lists"
        </a>
        <a href="/rules" aria-current={if @section == "rules" { "page" }}>
          <Icon name={icons.scale}/>"Rules"
        </a>
      </nav>
      <div class="row screen-only">
        <button
          class="ghost icon"
          aria-label="Undo"
          data-tip="Undo"
          disabled={not store.can_undo}
          on.click={store.step_back()}
        >
          <Icon name={icons.undo_2}/>
        </button>
        <button
          class="ghost icon"
          aria-label="Redo"
          data-tip="Redo"
          disabled={not store.can_redo}
          on.click={store.step_forward()}
        >
          <Icon name={icons.redo_2}/>
        </button>
      </div>
    </header>
    <main class="flow">
      <Notices/>
      children()
    </main>
  </div>
  <dialog.ConfirmDialog/>
  <toasts.ToastList/>
  <tooltips.Tooltips/>
}

view Notices() {
  live elected = store.roll.elected_count()

  if store.state != :in_step { <UnsavedWarning/> }
  if damaged_save.exists { <DamageWarning/> }
  if store.is_example {
    <div class="example screen-only">
      <span>"This council is made up, so try anything."</span>
      <NewCouncil label="Start your own"/>
    </div>
  }
  if @elected < store.roll.size {
    <p class="alert warning screen-only">
      "The lists have {@elected} of the council's {store.roll.size} elected members. Nobody is called for the other seats until they're entered."
    </p>
  }
}
