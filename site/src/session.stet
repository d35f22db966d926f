// What the person has typed, and which of its sounds they're looking at.
import extra/undo
import ./ipa/problem { Fix, apply, mend_lookalikes }
import ./ipa/review { flagged_positions, review }
import ./ipa/transcription { Sound, transcribe }

pub var text = "[ˈt͡ʃʰæ̃m.pi.ən]"
var wanted = 0
var history = undo.History<Text>.new()

// A run of typing is one step of the history.
var is_typing = false

pub live transcription = transcribe(@text)
pub live problems = review(@transcription)
pub live flagged = flagged_positions(@problems)
pub live count = @transcription.sounds.size
pub live can_undo = @history.can_undo()
pub live can_redo = @history.can_redo()

// The text may have become shorter since a sound was chosen.
pub live position = max(0, min(@wanted, @count - 1))
pub live sound: Sound? = @transcription.sounds.get(@position)

pub fn select(index: Int) { @wanted = index }

pub fn type_text(typed: Str) {
  if not @is_typing { @history.record(@text) }
  @is_typing = true
  @text = typed
}

fn change_text(changed: Str) {
  if changed == @text { return }
  @history.record(@text)
  @is_typing = false
  @text = changed
}

pub fn fix(chosen: Fix) { change_text(apply(chosen, @transcription.characters())) }
pub fn fix_lookalikes() { change_text(mend_lookalikes(@transcription.characters())) }

pub fn go_back() {
  @is_typing = false
  @history.undo(edit @text)
}

pub fn go_forward() {
  @is_typing = false
  @history.redo(edit @text)
}
