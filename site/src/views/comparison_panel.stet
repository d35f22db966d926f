// The reference's sounds above mine, in columns, and how the chosen column differs.
import widgets/list_keys
import ../compare/comparison { Column, most_sounds, summary, tally }
import ../compare/likeness { differences_between }
import ../compare/optional_marks { read_against }
import ../compare/prosody { Prosody }
import ../ipa/tiles { word_starts }
import ../ipa/transcription { Sound }
import ../session
import ./change_list { ChangeList }

// A phone shows no scroll bar, so a phrase is shown whole. A passage would push the explanation too
// far down, and scrolls in a box.
const most_unscrolled = 40

pub view ComparisonPanel() {
  <section class="panel comparison" aria-label="Comparison">
    <BroadSwitch/>
    match session.comparison {
      :no_reference => <p class="muted">
        "The reference has no sounds yet, so there’s nothing to compare."
      </p>
      :too_long => <p role="status">
        "This is too long to compare. Each text may have {most_sounds} sounds."
      </p>
      :lined_up(columns) => <LineUp columns={columns}/>
    }
  </section>
}

view BroadSwitch() {
  <div class="broad">
    <label>
      <input
        type="checkbox"
        role="switch"
        aria-describedby="broad-hint"
        checked={session.is_broad}
        on.change={session.set_broad(checked)}
      />
      "Broad reference"
    </label>
    <small id="broad-hint" class="muted">"Lets my sounds match with extra marks."</small>
  </div>
}

fn reference_sound(column: Column) -> Sound? {
  session.reference.transcription.sounds.get(try column.pairing.reference())
}

fn my_sound(column: Column) -> Sound? { session.sounds.get(try column.pairing.mine()) }

view LineUp(columns: [Column]) {
  live chosen = session.chosen_among(columns)
  live starts = word_starts(session.reference.transcription)
  live narrower_count = tally(columns, :narrower)
  live note_count = columns.count(column => column.note is not none)

  // Here the keys go through every column, and not only those that have a sound of mine.
  fn move(event: KeyEvent) {
    if event.alt or event.ctrl or event.meta { return }
    to = list_keys.move_for(event.key, :row) else return
    event.prevent_default()
    event.stop_propagation()
    index = list_keys.item_after(to, @chosen, columns.size, :stop, _ => true) else return
    session.select_column(columns[index].pairing)
    Window.focus("column-{index}")
  }

  <header role="status">
    <h2 class="summary">{summary(columns)}</h2>
    if @narrower_count > 0 {
      <span class="badge narrower-count">"{@narrower_count} narrower"</span>
    }
    if @note_count > 0 {
      <span class="badge note-count">
        "{@note_count.with_noun("note", "notes")} on stress or tone"
      </span>
    }
  </header>
  <div
    class="line-up"
    class.passage={columns.size > most_unscrolled}
    role="group"
    aria-label="The reference above mine"
    on.keydown={move(event)}
  >
    for index, column in columns key index {
      <ColumnButton
        index={index}
        column={column}
        reference={reference_sound(column)?.spelling()}
        mine={my_sound(column)?.spelling()}
        has_gap={index > 0 and column.pairing.reference() is some(at) and @starts.has(at)}
        is_chosen={index == @chosen}
      />
    }
  </div>
  if columns.get(@chosen) is some(column) { <Detail column={column}/> }
  <p class="legend">
    "The reference is above, and mine is below. Press a column to see how it differs."
  </p>
}

view ColumnButton(
  index: Int,
  column: Column,
  reference: Text?,
  mine: Text?,
  has_gap: Bool,
  is_chosen: Bool,
) {
  live sounds = "{reference else "nothing"} in the reference, {mine else "nothing"} in mine"
  live noted = column.note.map(note => ". Note: {note.text()}") else ""

  <button
    id="column-{index}"
    class="plain column {column.verdict.name}"
    class.after-gap={has_gap}
    aria-label="Column {index + 1}, {column.verdict.label}: {@sounds}{@noted}"
    aria-current={if is_chosen { "true" }}
    tabindex={if is_chosen { 0 } else { -1 }}
    on.click={session.select_column(column.pairing)}
  >
    <span class="above ipa">{reference else "–"}</span>
    <span class="below ipa">{mine else "–"}</span>
    <small class="verdict">{column.verdict.label}</small>
    if column.note is some(note) {
      <span class="note ipa">"{signs(note.reference)} → {signs(note.mine)}"</span>
    }
  </button>
}

// The signs are shown round a dotted circle, as marks are.
fn signs(prosody: Prosody) -> Text {
  "{Text.from_chars(prosody.stress)}◌{Text.from_chars(prosody.tone)}"
}

view Detail(column: Column) {
  <div class="detail" aria-live="polite">
    match (reference_sound(column), my_sound(column)) {
      (some(reference), some(mine)) => <PairDetail reference={reference} mine={mine}/>
      (some(reference), none) if column.verdict == :left_out => <LoneDetail
        sound={reference}
        remark="Left out, as the reference allows"
      />
      (some(reference), none) => <LoneDetail sound={reference} remark="Missing from mine"/>
      (none, some(mine)) => <LoneDetail sound={mine} remark="Extra in mine"/>
      (none, none) => {}
    }
    if column.note is some(note) { <p class="note-text ipa"><b>"Note: "</b>"{note.text()}."</p> }
  </div>
}

view PairDetail(reference: Sound, mine: Sound) {
  live differences = differences_between(read_against(reference, mine), mine)

  <h3 class="ipa">"{reference.spelling()} → {mine.spelling()}"</h3>
  if @differences.is_empty() {
    <p class="remark">"The same sound."</p>
  } else {
    <ChangeList differences={@differences}/>
  }
}

view LoneDetail(sound: Sound, remark: Str) {
  <h3 class="ipa">{sound.spelling()}</h3>
  <p class="remark">"{remark}: {sound.name()}."</p>
}
