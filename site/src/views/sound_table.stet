// All the sounds in a table, which can be searched, sorted and copied.
import icons { Icon }
import extra/data_table
import widgets/toasts
import ../ipa/sound_list { Line, as_text, lines_for }
import ../ipa/sound_search { search }
import ../session

// The table's own search folds letters together and drops their marks, so ours is a filter.
const search_filter = "words"

action copy_lines(lines: List<Line>) {
  skip if running

  if await Clipboard.write(as_text(lines)) {
    toasts.show("Copied {lines.size.with_noun("description", "descriptions")}.", kind: :success)
  } else {
    toasts.show("This browser wouldn’t copy them.", kind: :error)
  }
}

pub view SoundTable() {
  var query = data_table.Query {}
  live sought = @query.filter_value(search_filter)
  live lines = lines_for(session.sounds)
  live found = search(@lines, @sought)
  live columns = [
    data_table.column("number", "No.", width: 70, numeric: true),
    data_table.column("sound", "Sound"),
    data_table.column("name", "Description"),
    data_table.column("voicing", "Voicing"),
    data_table.column("place", "Place"),
    data_table.column("manner", "Manner"),
  ]
  live table = data_table.table(
    @found,
    line => "{line.number}",
    @columns,
    @query,
    own_filters: [search_filter],
    on.query: @query = value,
  )

  <section class="panel all-sounds">
    <header>
      <h2 class="eyebrow">"Every sound"</h2>
      // The table's Clear filters gives the focus to this id.
      <input
        id="table-search-{@table.id}"
        type="search"
        aria-label="Search the sounds"
        placeholder="Search the sounds"
        autocapitalize="off"
        value={@sought}
        on.input={@query = @query.with_filter_value(search_filter, value)}
      />
      <button disabled={@table.total == 0} on.click={copy_lines(@table.matching_rows())}>
        <Icon name={icons.clipboard_copy}/>"Copy the list"
      </button>
    </header>
    <data_table.Table table={@table} label="Every sound" cards={false}>
      view cell(line, field) {
        if field == "sound" {
          <button
            class="link ipa"
            aria-label="Explain sound {line.number}"
            on.click={explain(line)}
          >
            {line.sound}
          </button>
        } else {
          "{@table.cell_text(line, field)}"
        }
      }
    </data_table.Table>
    if @table.page_count > 1 { <data_table.Footer table={@table}/> }
  </section>
}

fn explain(line: Line) {
  session.select(line.number - 1)
  Window.scroll_to("explanation")
}
