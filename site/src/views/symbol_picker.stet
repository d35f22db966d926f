// Buttons for the symbols that a keyboard lacks.
import browser
import widgets/tabs
import ../ipa/catalog { Entry, Shelf, catalog, search }
import ../ipa/glyphs { glyph }
import ../session

pub view SymbolPicker() {
  var shelf = Shelf.consonants
  var query = ""
  live entries = if @query.is_blank() {
    catalog.filter(entry => entry.shelf == @shelf)
  } else {
    search(@query)
  }

  // The tabs use the arrow keys, which mustn't also move along the word.
  <div
    class="panel picker"
    id="symbols"
    role="group"
    aria-label="Symbols"
    on.keydown={if event.key is "ArrowLeft" | "ArrowRight" { event.stop_propagation() }}
  >
    <div class="finder">
      <tabs.Tabs
        id="shelves"
        aria-label="Kinds of symbol"
        items={Shelf.all}
        selected={@shelf}
        on.select={
          @shelf = value
          @query = ""
        }
      >
        view label(choice) { {choice.label} }
      </tabs.Tabs>
      <input
        type="search"
        aria-label="Find a symbol"
        placeholder="Find by name, as in velar nasal"
        value={edit @query}
      />
    </div>
    <tabs.Panel id="shelves">
      <div class="keys">
        for entry in @entries { <Key entry={entry}/> }
        if @entries.is_empty() { <p class="muted">"No symbol has that name."</p> }
      </div>
    </tabs.Panel>
  </div>
}

view Key(entry: Entry) {
  <button
    class="ipa"
    aria-label="Insert {entry.name}"
    data-tip={entry.name}
    on.click={insert(entry.symbol)}
  >
    {glyph(entry.symbol)}
    // Marks are too small to tell apart by their shapes alone.
    if entry.shelf is :marks | :prosody { <small>{entry.name}</small> }
  </button>
}

fn insert(symbol: Char) {
  field = session.current_field
  area =
    document.element("#{field.id}").as<HTMLTextAreaElement>() else panic("a field is a textarea")
  (before, after) =
    around_selection(session.text_in(field), area.selection_start, area.selection_end)
  session.type_text(field, "{before}{symbol}{after}")
  Window.place_caret(field.id, "{before}{symbol}")
}

// The browser counts a selection in UTF-16 units.
fn around_selection(text: Str, start: Int, end: Int) -> (Text, Text) {
  var before = "", after = "", offset = 0
  for symbol in text.chars {
    if offset < start { before.push_char(symbol) } else if offset >= end { after.push_char(symbol) }
    offset += "{symbol}".utf16_size()
  }

  (before, after)
}

expect around_selection("𝼊əbc", 3, 4) == ("𝼊ə", "c")
