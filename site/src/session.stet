// What the person has typed, and which of its sounds they're looking at.
import router
import unicode
import extra/undo
import ./examples { examples }
import ./ipa/problem { Fix, apply, mend_lookalikes }
import ./ipa/review { flagged_positions, review }
import ./ipa/transcription { Sound, transcribe }
import ./texts { Field, Texts }

var texts = Texts { mine: text_in_address() }
var wanted = 0
var history = undo.History<Texts>.new()
var last_used = Field.mine

// A run of typing in one field is one step of the history. Erasing what it has added begins
// another, so that Undo can bring that back.
type Typing = idle | erasing(Field) | adding(Field)
var typing = Typing.idle

pub live text = @texts.mine
pub live reference_text = @texts.reference else ""
pub live is_comparing = @texts.reference is not none
pub live current_field = if @is_comparing { @last_used } else { Field.mine }
pub live transcription = transcribe(@text)
pub live problems = review(@transcription)
pub live flagged = flagged_positions(@problems)
pub live count = @transcription.sounds.size
pub live can_undo = @history.can_undo()
pub live can_redo = @history.can_redo()

// The text may have become shorter since a sound was chosen.
pub live position = max(0, min(@wanted, @count - 1))
pub live sound: Sound? = @transcription.sounds.get(@position)

// A long transcription scrolls within its strip, so the chosen tile is brought into view.
pub fn select(index: Int) {
  @wanted = index
  Window.scroll_into_view("sound-{index}")
}

pub fn text_in(field: Field) -> Text {
  if field == :mine { @text } else { @reference_text }
}

pub fn enter(field: Field) { @last_used = field }

// The page turns to the sound where my text changed, which for a fresh paste is the first.
pub fn type_text(field: Field, typed: Str) {
  before = text_in(field)
  if typed == before { return }
  kept = size_kept(before, typed)
  goes_on = @typing == :erasing(field) or (@typing == :adding(field) and kept == before.size)
  if not goes_on { @history.record(@texts) }
  @typing = if kept < typed.size { :adding(field) } else { :erasing(field) }
  @texts = @texts.having(field, typed)
  if field == :reference { return }
  changed_at = unicode.nfd(before).common_prefix(unicode.nfd(typed)).char_count()
  @wanted = @transcription.sound_at(changed_at) else @transcription.sounds_before(changed_at)
}

// Counts the bytes that an edit left alone, before it and after it.
fn size_kept(before: Str, after: Str) -> Int {
  start = before.common_prefix(after).size
  start + before[start..].common_suffix(after[start..]).size
}

fn change_texts(changed: Texts) {
  if changed == @texts { return }
  @history.record(@texts)
  @typing = :idle
  @texts = changed
}

fn change_text(changed: Str) { change_texts(@texts.having(:mine, changed)) }

pub fn open_comparison() { change_texts(@texts.having(:reference, "")) }
pub fn close_comparison() { change_texts(Texts { mine: @text }) }

// Begins at the first sound of another transcription.
pub fn open(other: Str) {
  change_text(other)
  @wanted = 0
  Window.scroll("words", 0, 0)
}

pub fn fix(chosen: Fix) { change_text(apply(chosen, @transcription.characters())) }
pub fn fix_lookalikes() { change_text(mend_lookalikes(@transcription.characters())) }

pub fn go_back() {
  @typing = :idle
  @history.undo(edit @texts)
}

pub fn go_forward() {
  @typing = :idle
  @history.redo(edit @texts)
}

// The text is kept after the # of the address, so a reload or a link brings it back, and no host is
// ever sent it. The prefix tells an emptied field from a first visit.
fn text_in_address() -> Text {
  linked = router.fragment().strip_prefix("ipa=") else return examples[0].text

  // The field changes line ends in this way, and its caret counts in the changed text.
  linked.replace("\r\n", "\n").replace("\r", "\n")
}

task keep_in_address {
  restart on @text

  // Browsers limit how often the address may change, so this waits for a pause in the typing.
  await sleep(300ms)
  if @text != text_in_address() { router.replace("#ipa={@text}") }
}

task follow_address {
  restart on router.fragment()

  linked = text_in_address()
  if linked != @text { open(linked) }
}
