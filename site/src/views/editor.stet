// The fields that a transcription and its reference are pasted into.
import icons { Icon }
import ../examples { examples }
import ../session
import ../texts { Field }
import ./symbol_picker { SymbolPicker }

pub view Editor() {
  var shows_symbols = false

  <section class="editor">
    <TextField field={:mine}/>
    <div class="tools">
      <button aria-expanded={@shows_symbols} on.click={@shows_symbols = not @shows_symbols}>
        <Icon name={icons.keyboard}/>"Symbols"
      </button>
      <button id="compare" aria-expanded={session.is_comparing} on.click={toggle_comparison()}>
        <Icon name={icons.git_compare_arrows}/>"Compare"
      </button>
      <button
        class="ghost icon"
        aria-label="Undo"
        data-tip="Undo"
        disabled={not session.can_undo}
        on.click={session.go_back()}
      >
        <Icon name={icons.undo_2}/>
      </button>
      <button
        class="ghost icon"
        aria-label="Redo"
        data-tip="Redo"
        disabled={not session.can_redo}
        on.click={session.go_forward()}
      >
        <Icon name={icons.redo_2}/>
      </button>
      <button
        class="ghost icon"
        aria-label="Clear"
        data-tip="Clear"
        disabled={session.mine.text.is_empty()}
        on.click={
          session.open("")
          Window.focus(Field.mine.id)
        }
      >
        <Icon name={icons.x}/>
      </button>
    </div>
    if session.is_comparing {
      <div class="reference">
        <label class="eyebrow" for={Field.reference.id}>{Field.reference.label}</label>
        <TextField field={:reference}/>
      </div>
      <div class="tools closer">
        <button class="ghost" on.click={toggle_comparison()}>
          <Icon name={icons.x}/>"Close comparison"
        </button>
      </div>
    }
    if @shows_symbols { <SymbolPicker/> }
    <Examples/>
  </section>
}

view TextField(field: Field) {
  var has_focus = false

  // The browser's own history lacks the page's changes, and would garble the text. It's asked for
  // by the browser's menus, and by Ctrl+Z in a search box that has nothing left to undo.
  fn replace_browser_undo(event: TextEvent) {
    if event.input_type is not "historyUndo" | "historyRedo" { return }
    event.prevent_default()
    if not @has_focus { return }
    if event.input_type == "historyUndo" { session.go_back() } else { session.go_forward() }
  }

  <textarea
    id={field.id}
    class="ipa"
    rows="1"
    aria-label={field.label}
    placeholder={field.placeholder}
    spellcheck="false"
    autocapitalize="off"
    autocomplete="off"
    value={session.text_in(field)}
    on.focus={
      @has_focus = true
      session.enter(field)
    }
    on.blur={@has_focus = false}
    on.keydown={undo_by_key(event)}
    on.beforeinput={replace_browser_undo(event)}
    on.input={session.type_text(field, value)}
  ></textarea>
}

pub fn undo_by_key(event: KeyEvent) {
  // Ctrl with Alt is AltGr, which types a letter.
  if event.alt or not (event.ctrl or event.meta) { return }
  match letter_of(event) {
    "Z" if event.shift => session.go_forward()
    "Z" => session.go_back()
    "Y" if event.ctrl and not event.shift => session.go_forward()
    else => return
  }

  event.prevent_default()
}

// On a keyboard for another alphabet, a shortcut goes by where its key is.
fn letter_of(event: KeyEvent) -> Text {
  if event.key.is_ascii() { event.key.upper_ascii() } else { event.code.replace("Key", "") }
}

expect letter_of(KeyEvent { key: "z", code: "KeyY" }) == "Z"
expect letter_of(KeyEvent { key: "я", code: "KeyZ" }) == "Z"

fn toggle_comparison() {
  if session.is_comparing {
    session.close_comparison()
    Window.focus("compare")
  } else {
    session.open_comparison()
    Window.focus(Field.reference.id)
  }
}

view Examples() {
  <div class="examples" role="group" aria-label="Examples">
    <span class="muted">"Try"</span>
    for example in examples {
      <button
        class="plain"
        aria-pressed={session.mine.text == example.text}
        on.click={session.open(example.text)}
      >
        {example.label}
      </button>
    }
    if examples.first_where(example => example.text == session.mine.text) is some(shown) {
      <span class="gloss">{shown.gloss}</span>
    }
  </div>
}
