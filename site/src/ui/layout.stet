// The frame round every screen.
import icons { Icon }
import ../store

pub view Layout(children: view()) {
  <div class="shell">
    <header>
      <a class="brand" href="/"><Icon name={icons.armchair}/>"Substitute Roll"</a>
    </header>
    <main class="flow">
      if store.is_example {
        <p class="alert screen-only">"This council is made up, so try anything."</p>
      }
      children()
    </main>
  </div>
}
