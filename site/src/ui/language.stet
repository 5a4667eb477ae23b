// The language of the letters and of the attendance list.
import storage
import ../model/languages { Language }

live slot = storage.slot("letter-language", Language.english)

pub live chosen = @slot.value

pub view LanguageChoice(label: Str) {
  <div class="segmented" role="group" aria-label={label}>
    for choice in Language.all {
      <button aria-pressed={choice == @chosen} on.click={choose(choice)}>{choice.label}</button>
    }
  </div>
}

fn choose(choice: Language) { @slot.set(choice) }
