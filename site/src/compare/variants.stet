// A sound is compared with hundreds of others, and each may need different marks left off it.
import ../ipa/transcription { Sound }
import ./likeness { Profile, profile_of }
import ./sound_marks { SoundMarks, marks_of }

// What's compared of a sound, and the marks that decide what's left off the other one.
pub data Variant { profile: Profile, marks: SoundMarks }

// Describes the sound once for each choice of marks to leave off, given by their positions.
pub type Variants {
  pub readonly sound: Sound,
  pub readonly whole: Variant,
  known: Map<List<Size>, Variant> = Map(),
}
  claim @whole.profile == profile_of(@sound)
  claim @whole.marks == marks_of(@sound)
  claim every positions, it in @known { it.profile == profile_of(@sound.without(positions)) }
  claim every positions, it in @known { it.marks == marks_of(@sound.without(positions)) }

pub fn Variants.new(sound: Sound) -> Variants {
  Variants { sound, whole: Variant { profile: profile_of(sound), marks: marks_of(sound) } }
}

pub fn Variants.without(edit self, positions: List<Size>) -> Variant {
  claim @sound == old @sound
  claim result.profile == profile_of(@sound.without(positions))
  claim result.marks == marks_of(@sound.without(positions))

  if positions.is_empty() { return @whole }
  if @known.get(positions) is some(found) { return found }
  plainer = @sound.without(positions)
  variant = Variant { profile: profile_of(plainer), marks: marks_of(plainer) }
  @known[positions] = variant
  variant
}
