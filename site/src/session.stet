// What the person has typed, and which of its sounds they're looking at.
import unicode
import extra/undo
import ./address
import ./analysis { analysis }
import ./compare/comparison { Column, compare }
import ./compare/line_up { Pairing }
import ./ipa/problem { Fix, apply, mend_lookalikes }
import ./ipa/review { flagged_positions }
import ./ipa/transcription { Sound }
import ./texts { Field, Texts }

var texts = address.linked_texts()
var wanted = 0
var history = undo.History<Texts>.new()
var last_used = Field.mine

// A column with no sound of mine stays chosen until one of my sounds is.
var wanted_pairing: Pairing? = none

// A run of typing in one field is one step of the history. Erasing what it has added begins
// another, so that Undo can bring that back.
type Typing = idle | erasing(Field) | adding(Field)
var typing = Typing.idle

pub live mine = analysis(:mine, text_in(:mine))
pub live reference = analysis(:reference, text_in(:reference))
pub live is_comparing = @texts.reference is not none
pub live is_broad = @texts.is_broad
pub live current_field = if @is_comparing { @last_used } else { Field.mine }
pub live flagged = flagged_positions(@mine.problems)
pub live comparison = compare(@reference.transcription, @mine.transcription, @is_broad)
pub live sounds = @mine.transcription.sounds
pub live count = @sounds.size
pub live can_undo = @history.can_undo()
pub live can_redo = @history.can_redo()

// The text may have become shorter since a sound was chosen.
pub live position = max(0, min(@wanted, @count - 1))
pub live sound: Sound? = @sounds.get(@position)

// A long transcription scrolls within its strip, so the chosen tile is brought into view.
pub fn select(index: Int) {
  turn_to(index)
  Window.scroll_into_view("sound-{index}")
}

fn turn_to(index: Int) {
  @wanted = index
  @wanted_pairing = none
}

pub fn select_column(pairing: Pairing) {
  if pairing.mine() is some(index) { select(index) } else { @wanted_pairing = pairing }
}

// My text may have no sounds, and then the first column is shown.
pub fn chosen_among(columns: [Column]) -> Size {
  columns.find_where(column => column.pairing == @wanted_pairing)
    else columns.find_where(column => column.pairing.mine() == @position)
    else 0
}

pub fn text_in(field: Field) -> Text { @texts.text_in(field) }

pub fn enter(field: Field) { @last_used = field }

// The page turns to the sound where my text changed, which for a fresh paste is the first.
pub fn type_text(field: Field, typed: Str) {
  before = text_in(field)
  if typed == before { return }
  kept = size_kept(before, typed)
  goes_on = @typing == :erasing(field) or (@typing == :adding(field) and kept == before.size)
  if not goes_on { @history.record(@texts) }
  @typing = if kept < typed.size { :adding(field) } else { :erasing(field) }
  @texts = @texts.having(field, typed)
  if field == :reference { return }
  changed_at = unicode.nfd(before).common_prefix(unicode.nfd(typed)).char_count()
  transcription = @mine.transcription
  turn_to(transcription.sound_at(changed_at) else transcription.sounds_before(changed_at))
}

// Counts the bytes that an edit left alone, before it and after it.
fn size_kept(before: Str, after: Str) -> Int {
  start = before.common_prefix(after).size
  start + before[start..].common_suffix(after[start..]).size
}

fn change_texts(changed: Texts) {
  if changed == @texts { return }
  @history.record(@texts)
  @typing = :idle
  @texts = changed
}

fn change_text(field: Field, changed: Str) { change_texts(@texts.having(field, changed)) }

pub fn open_comparison() { change_text(:reference, "") }
pub fn close_comparison() { change_texts(Texts { mine: @texts.mine }) }
pub fn set_broad(is_on: Bool) { change_texts(Texts { ..@texts, is_broad: is_on }) }

// Begins at the first sound of another transcription.
pub fn open(other: Str) { open_texts(@texts.having(:mine, other)) }

fn open_texts(others: Texts) {
  change_texts(others)
  turn_to(0)
  Window.scroll("words", 0, 0)
}

pub fn fix(source: analysis, chosen: Fix) {
  change_text(source.field, apply(chosen, source.transcription.characters()))
}

pub fn fix_lookalikes(source: analysis) {
  change_text(source.field, mend_lookalikes(source.transcription.characters()))
}

pub fn go_back() {
  if @history.undo(edit @texts) { @typing = :idle }
}

pub fn go_forward() {
  if @history.redo(edit @texts) { @typing = :idle }
}

task keep_in_address {
  restart on @texts

  await address.save_after_pause(@texts)
}

task follow_address {
  restart on address.raw_fragment()

  linked = address.linked_texts()
  if linked != @texts { open_texts(linked) }
}
