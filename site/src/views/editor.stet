// The field that a transcription is pasted into.
import icons { Icon }
import ../examples { examples }
import ../session
import ./symbol_picker { SymbolPicker }

pub view Editor() {
  var shows_symbols = false

  <section class="editor">
    <textarea
      id="transcription"
      class="ipa"
      rows="1"
      aria-label="Transcription"
      placeholder="Paste a transcription"
      spellcheck="false"
      autocapitalize="off"
      autocomplete="off"
      value={session.text}
      on.input={session.type_text(value)}
    ></textarea>
    <div class="tools">
      <button aria-expanded={@shows_symbols} on.click={@shows_symbols = not @shows_symbols}>
        <Icon name={icons.keyboard}/>"Symbols"
      </button>
      <button
        class="ghost icon"
        aria-label="Undo"
        data-tip="Undo"
        disabled={not session.can_undo}
        on.click={session.go_back()}
      >
        <Icon name={icons.undo_2}/>
      </button>
      <button
        class="ghost icon"
        aria-label="Redo"
        data-tip="Redo"
        disabled={not session.can_redo}
        on.click={session.go_forward()}
      >
        <Icon name={icons.redo_2}/>
      </button>
      <button
        class="ghost icon"
        aria-label="Clear"
        data-tip="Clear"
        disabled={session.text.is_empty()}
        on.click={
          session.open("")
          Window.focus("transcription")
        }
      >
        <Icon name={icons.x}/>
      </button>
    </div>
    if @shows_symbols { <SymbolPicker/> }
    <Examples/>
  </section>
}

view Examples() {
  <div class="examples" role="group" aria-label="Examples">
    <span class="muted">"Try"</span>
    for example in examples {
      <button
        class="plain"
        aria-pressed={session.text == example.text}
        on.click={session.open(example.text)}
      >
        {example.label}
      </button>
    }
    if examples.first_where(example => example.text == session.text) is some(shown) {
      <span class="gloss">{shown.gloss}</span>
    }
  </div>
}
