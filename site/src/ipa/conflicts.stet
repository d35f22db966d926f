// Marks that contradict each other, or the letter that they're on.
import ./articulation { Articulation, Consonant, Place }
import ./marks { Mark }
import ./phone { place_from }

// Returns why the two marks can't be on one letter, or none if they can.
pub fn clash(a: Mark, b: Mark) -> Str? {
  if a != b and a.feature == :tone and b.feature == :tone {
    return "A letter takes one tone mark. For a pitch that moves, use a contour mark or tone letters."
  }

  opposition(a, b) else opposition(b, a)
}

// The order in which marks are typed makes no difference, and no mark contradicts itself.
claim every a: Mark {
  every b: Mark { (clash(a, b) is none) == (clash(b, a) is none) }
}

claim every mark: Mark { clash(mark, mark) is none }

fn opposition(a: Mark, b: Mark) -> Str? {
  match (a, b) {
    (:voiceless, :voiced | :breathy | :creaky) =>
      "The vocal folds can’t be still and vibrate at once."
    (:breathy, :creaky) => "The vocal folds can’t be both slack and tight."
    (:extra_short, :long | :half_long | :overlong) | (:half_long, :long | :overlong) =>
      "A sound has only one length."
    (:syllabic, :non_syllabic) => "A sound either carries a syllable or doesn’t."
    (:more_rounded, :less_rounded) => "The lips can’t be both more and less rounded."
    (:raised, :lowered) => "The gap can’t be both narrower and wider."
    (:advanced, :retracted) => "A sound can’t move forward and back at once."
    (:advanced_root, :retracted_root) =>
      "The root of the tongue can’t move forward and back at once."
    (:apical, :laminal) => "The contact is made with either the tip or the blade."
    (:dental, :linguolabial) => "The tongue goes to either the teeth or the lip."
    (:aspirated | :breathy_aspirated, :unaspirated) => "A puff of breath either follows or doesn’t."
    (:aspirated, :breathy_aspirated) => "The breath that follows is either voiceless or voiced."
    (:nasal_release, :lateral_release) => "The air is let out through either the nose or the mouth."
    (:unreleased, :aspirated | :breathy_aspirated | :ejective) =>
      "Breath can only follow a closure that’s released."
    (:unreleased, _) if is_release(b) => "A closure is either released or not."
    (:ejective, :voiced | :breathy | :creaky | :aspirated | :breathy_aspirated) =>
      "An ejective needs the vocal folds shut, so no breath can pass them."
    else => none
  }
}

fn is_release(mark: Mark) -> Bool {
  mark is :nasal_release | :lateral_release | :schwa_release | :dental_release | :velar_release
}

// Returns why the mark can't go on the letter, or none if it can. `marks` has all of the letter's.
pub fn misfit(mark: Mark, letter: Articulation?, marks: [Mark]) -> Str? {
  match try letter {
    :consonant(consonant) => consonant_misfit(mark, consonant, is_devoiced(marks))
    :vowel(_) if is_for_consonants(mark) =>
      "This mark describes a consonant, and the letter is a vowel."
    :vowel(_) => none
  }
}

// A ring that another mark contradicts isn't applied, so it can't make way for an ejective mark.
fn is_devoiced(marks: [Mark]) -> Bool {
  marks.has(:voiceless) and marks.all(other => clash(:voiceless, other) is none)
}

fn is_for_consonants(mark: Mark) -> Bool {
  is_release(mark) or mark is :dental | :linguolabial | :apical | :laminal | :unreleased | :ejective
}

fn consonant_misfit(mark: Mark, consonant: Consonant, has_ring: Bool) -> Str? {
  is_voiced = consonant.voicing == :voiced and not has_ring
  uses_tongue_tip = Int(Place.linguolabial) <= Int(consonant.place) <= Int(Place.palatal)
  match mark {
    :dental | :linguolabial if place_from(mark, consonant.place) is none =>
      "The letter is made somewhere that this mark can’t move it from."
    :apical | :laminal if not uses_tongue_tip =>
      "The letter isn’t made with the front of the tongue."
    :unreleased | :nasal_release | :lateral_release if not consonant.manner.has_closure() =>
      "The letter has no closure to release."
    :ejective if consonant.manner == :implosive =>
      "An ejective pushes air out, and the letter draws it in."
    :ejective if consonant.place == :glottal =>
      "An ejective traps air above the vocal folds, and the letter is made at the folds themselves."
    :ejective if is_voiced => "An ejective needs the vocal folds shut, and the letter is voiced."
    :centralized | :mid_centralized => "This mark describes a vowel, and the letter is a consonant."
    else => none
  }
}

// The page doesn't pick a winner between marks that contradict each other. It applies neither.
pub fn usable_marks(letter: Articulation?, marks: [Mark]) -> List<Mark> {
  claim every a in result {
    every b in result { clash(a, b) is none }
  }

  claim every mark: Mark {
    result.has(mark)
      == (marks.has(mark)
        and misfit(mark, letter, marks) is none
        and every other in marks { clash(mark, other) is none })
  }

  // However the rules above change, no description says a thing and its opposite.
  claim not (result.has(:voiceless) and result.has(:voiced))
  claim not (result.has(:long) and result.has(:extra_short))
  claim not (result.has(:raised) and result.has(:lowered))
  claim not (result.has(:unreleased) and result.has(:aspirated))

  // An ejective pushes out air that's trapped above the shut vocal folds.
  claim if result.has(:ejective) and letter is some(articulation) {
    articulation is :consonant(consonant)
      and (consonant.voicing == :voiceless or result.has(:voiceless))
      and consonant.manner != :implosive
      and consonant.place != :glottal
  }

  marks.filter(
    mark => misfit(mark, letter, marks) is none and marks.all(other => clash(mark, other) is none)
  )
}
