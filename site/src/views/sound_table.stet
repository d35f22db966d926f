// All the sounds in a table, which can be searched, sorted and copied.
import icons { Icon }
import extra/data_table
import widgets/toasts
import ../ipa/summary { Line, as_text, summarize }
import ../session

action copy_lines(lines: List<Line>) {
  skip if running

  if await Clipboard.write(as_text(lines)) {
    toasts.show("Copied {lines.size.with_noun("description", "descriptions")}.", kind: :success)
  } else {
    toasts.show("This browser wouldn’t copy them.", kind: :error)
  }
}

pub view SoundTable() {
  live lines = summarize(session.transcription.sounds)
  live columns = [
    data_table.column("number", "No.", width: 70, numeric: true, searchable: false),
    data_table.column("sound", "Sound"),
    data_table.column("name", "Description"),
    data_table.column("voicing", "Voicing"),
    data_table.column("place", "Place"),
    data_table.column("manner", "Manner"),
  ]
  live table = data_table.table(@lines, line => "{line.number}", @columns)

  <section class="panel all-sounds">
    <header>
      <h2 class="eyebrow">"Every sound"</h2>
      <data_table.Search table={@table} label="Search the sounds"/>
      <button disabled={@table.total == 0} on.click={copy_lines(@table.matching_rows())}>
        <Icon name={icons.clipboard_copy}/>"Copy the list"
      </button>
    </header>
    <data_table.Table table={@table} label="Every sound" cards={false}>
      view cell(line, field) {
        if field == "sound" {
          <button
            class="link ipa"
            aria-label="Explain sound {line.number}"
            on.click={explain(line)}
          >
            {line.sound}
          </button>
        } else {
          "{@table.cell_text(line, field)}"
        }
      }
    </data_table.Table>
    if @table.page_count > 1 { <data_table.Footer table={@table}/> }
  </section>
}

fn explain(line: Line) {
  session.select(line.number - 1)
  Window.scroll_to("explanation")
}
