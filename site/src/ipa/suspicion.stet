// Judges from its neighbors what a lookalike was meant to be.
import unicode
import ./conflicts { usable_marks }
import ./letters { articulation_of, is_letter, is_vowel }
import ./lookalikes { lookalike_of }
import ./marks { Mark, is_tie, mark_after, mark_before }

// `previous` skips over marks, which are in `marks`, so in [t̪'] the apostrophe's is the t.
pub data Neighbors { previous: Char?, marks: [Mark], later: [Char] }

pub data Suspicion {
  meant: Char,
  // The symbols to offer in its place, with the likeliest first.
  options: List<Char>,
  // Whether it's safe to mend without asking.
  is_sure: Bool,
}

pub fn suspect(typed: Char, around: Neighbors) -> Suspicion? {
  options = (try lookalike_of(typed)).resembles.char_list()

  // With no sound to stress, it may be a quotation mark.
  is_idle_stress = options[0] is 'ˈ' | 'ˌ' and not surely_starts_sound(around.later)
  sure = Suspicion { meant: options[0], options, is_sure: options.size == 1 and not is_idle_stress }
  unsure = Suspicion { ..sure, is_sure: false }
  follows_letter = around.previous is some(previous) and is_letter(previous)
  leads_letter = around.later.first() is some(next) and starts_sound(next)
  leads_vowel = around.later.first() is some(next) and is_vowel(likeliest(next))
  if options.has('ʼ') { return stress_or_ejective(around) }

  match typed {
    ',' if not leads_letter => none
    '!' if not leads_letter and not is_marked_or_tied(around) => none
    ',' if follows_letter => unsure
    '?' if not leads_letter => unsure
    // These have uses of their own near a transcription: a quotation, and the absence of a sound.
    '‘' | '∅' => unsure
    '~' if not follows_letter => none
    '~' if leads_letter => unsure
    // A bar is also the IPA's minor break, so it's only pointed out where a click could be.
    '|' if leads_vowel or is_marked_or_tied(around) => Suspicion { ..unsure, meant: typed }
    '|' => none
    '3' if is_tone_number(around) => none
    else => sure
  }
}

// What a character most likely stands for, whatever is round it.
fn likeliest(typed: Char) -> Char { lookalike_of(typed)?.resembles.chars.next() else typed }

fn starts_sound(typed: Char) -> Bool {
  is_letter(likeliest(typed)) or mark_before(typed) is not none
}

// Only a letter takes a mark or a tie bar.
fn is_marked_or_tied(around: Neighbors) -> Bool {
  if around.previous is some(previous) and is_tie(previous) { return true }
  next = around.later.first() else return false

  // These two also stand between words or syllables, as after the tone number of ma3~ma2.
  if next is '~' | '·' { return false }
  mark_after(likeliest(next)) is not none or unicode.mark_category(likeliest(next)) is not none
}

fn surely_starts_sound(later: [Char]) -> Bool {
  letter = match later {
    [raised, next, ..] if mark_before(raised) is not none => next
    [first, ..] => first
    [] => return false
  }

  is_letter(likeliest(letter)) and letter is not '!' | '|' | '3'
}

// Stress is marked before a syllable's consonants, so an apostrophe between [k] and a vowel is more
// likely to mean an ejective.
fn stress_or_ejective(around: Neighbors) -> Suspicion {
  if not can_be_ejective(around) {
    return Suspicion { meant: 'ˈ', options: ['ˈ'], is_sure: surely_starts_sound(around.later) }
  }

  leads_consonant =
    around.later.first() is some(next) and starts_sound(next) and not is_vowel(likeliest(next))
  options: List<Char> = if is_often_ejective(around.previous) and not leads_consonant {
    ['ʼ', 'ˈ']
  } else {
    ['ˈ', 'ʼ']
  }

  Suspicion { meant: options[0], options, is_sure: false }
}

fn can_be_ejective(around: Neighbors) -> Bool {
  letter = around.previous else return false
  is_letter(letter)
    and usable_marks(articulation_of(letter), around.marks + [Mark.ejective]).has(:ejective)
}

fn is_often_ejective(previous: Char?) -> Bool {
  some(:consonant(consonant)) = articulation_of(previous else return false) else return false
  consonant.manner.is_obstruent() or consonant.manner is :click | :lateral_click
}

// A 3 is a tone number beside another digit, or where it ends a word with no mark or tie bar.
fn is_tone_number(around: Neighbors) -> Bool {
  if around.previous is some(previous) and previous.is_digit() { return true }
  if is_marked_or_tied(around) { return false }
  next = around.later.first() else return true
  next.is_digit() or not starts_sound(next)
}
