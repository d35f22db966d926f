// What the person has typed, and which of its sounds they're looking at.
import ./ipa/transcription { Sound, transcribe }

pub var text = "[ˈt͡ʃʰæ̃m.pi.ən]"
var wanted = 0

pub live transcription = transcribe(@text)
pub live count = @transcription.sounds.size

// The text may have become shorter since a sound was chosen.
pub live position = max(0, min(@wanted, @count - 1))
pub live sound: Sound? = @transcription.sounds.get(@position)

pub fn select(index: Int) { @wanted = index }

pub fn type_text(typed: Str) { @text = typed }
