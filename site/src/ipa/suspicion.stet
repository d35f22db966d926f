// Judges each lookalike in two steps. `suspect` says what it's read as, from its neighbors alone.
// Once the whole text has been read that way, `is_guess` says whether it's safe to mend unasked.
import unicode
import ./characters { Character, Role }
import ./conflicts { usable_marks }
import ./letters { articulation_of, is_letter, is_vowel }
import ./lookalikes { lookalike_of }
import ./marks { Mark, is_tie, mark_after, mark_before }

// `previous` skips over marks, which are in `marks`, so in [t̪'] the apostrophe's is the t.
pub data Neighbors { previous: Char?, marks: [Mark], later: [Char] }

pub data Suspicion {
  meant: Char,
  // The symbols to offer in its place, with the likeliest first.
  options: List<Char>,
  // Whether it's safe to mend without asking, which only `is_guess` decides.
  is_sure: Bool = false,
}

// Returns none if it's no lookalike, or if it has a use of its own here.
pub fn suspect(typed: Char, around: Neighbors) -> Suspicion? {
  options = (try lookalike_of(typed)).resembles.char_list()
  if options.has('ʼ') { return read_as_first(stress_or_ejective(around)) }

  follows_letter = around.previous is some(previous) and is_letter(previous)
  leads_letter = around.later.first() is some(next) and starts_sound(next)
  leads_vowel = around.later.first() is some(next) and is_vowel(likeliest(next))
  match typed {
    ',' if not leads_letter => none
    '!' if not leads_letter and not stands_like_letter(around) => none
    '~' if not follows_letter => none
    // A bar is also the IPA's minor break, so it's only pointed out where a click could be.
    '|' if leads_vowel or stands_like_letter(around) => Suspicion { meant: typed, options }
    '|' => none
    '3' if is_tone_number(around) => none
    else => read_as_first(options)
  }
}

fn read_as_first(take options: List<Char>) -> Suspicion { Suspicion { meant: options[0], options } }

// What a character most likely stands for, whatever is round it.
fn likeliest(typed: Char) -> Char { lookalike_of(typed)?.resembles.chars.next() else typed }

fn starts_sound(typed: Char) -> Bool {
  is_letter(likeliest(typed)) or mark_before(typed) is not none
}

// Whether it comes straight after a tie bar, or straight before what looks like a mark or a tie
// bar. It's too early to know which sound that mark goes to.
fn stands_like_letter(around: Neighbors) -> Bool {
  if around.previous is some(previous) and is_tie(previous) { return true }
  next = around.later.first() else return false

  // These two also stand between words or syllables, as after the tone number of ma3~ma2.
  if next is '~' | '·' { return false }
  mark_after(likeliest(next)) is not none or unicode.mark_category(likeliest(next)) is not none
}

// Stress is marked before a syllable's consonants, so an apostrophe between [k] and a vowel is more
// likely to mean an ejective.
fn stress_or_ejective(around: Neighbors) -> List<Char> {
  if not can_be_ejective(around) { return ['ˈ'] }
  leads_consonant =
    around.later.first() is some(next) and starts_sound(next) and not is_vowel(likeliest(next))
  if is_often_ejective(around.previous) and not leads_consonant { ['ʼ', 'ˈ'] } else { ['ˈ', 'ʼ'] }
}

fn can_be_ejective(around: Neighbors) -> Bool {
  letter = around.previous else return false
  is_letter(letter)
    and usable_marks(articulation_of(letter), around.marks + [Mark.ejective]).has(:ejective)
}

fn is_often_ejective(previous: Char?) -> Bool {
  some(:consonant(consonant)) = articulation_of(previous else return false) else return false
  consonant.manner.is_obstruent() or consonant.manner is :click | :lateral_click
}

// A 3 is a tone number beside another digit, or where it ends a word with no mark or tie bar.
fn is_tone_number(around: Neighbors) -> Bool {
  if around.previous is some(previous) and previous.is_digit() { return true }
  if stands_like_letter(around) { return false }
  next = around.later.first() else return true
  next.is_digit() or not starts_sound(next)
}

// Whether the suspect at this position could be something other than what it's read as.
pub fn is_guess(suspicion: Suspicion, characters: [Character], at: Size) -> Bool {
  require at < characters.size

  later = characters[at + 1..]
  leads_letter = later.first() is some(next) and starts_sound(next.typed)
  if suspicion.options.size != 1 { return true }

  // With no sound to stress, it may be a quotation mark.
  if suspicion.meant is 'ˈ' | 'ˌ' and not surely_starts_sound(later) { return true }

  match characters[at].typed {
    // These have uses of their own near a transcription: a quotation, the absence of a sound, and
    // a minor break.
    '‘' | '∅' | '|' => true
    '?' => not leads_letter
    // Inside a word these may part two pronunciations or the items of a list, or be a downstep.
    '~' => leads_letter or is_between_letters(characters, at)
    ',' => ends_in_letter(characters[..at]) or is_between_letters(characters, at)
    '!' => is_bare(characters, at) and is_between_letters(characters, at)
    else => false
  }
}

fn surely_starts_sound(later: [Character]) -> Bool {
  letter = match later {
    [raised, next, ..] if mark_before(raised.typed) is not none => next.typed
    [first, ..] => first.typed
    [] => return false
  }

  is_letter(likeliest(letter)) and letter is not '!' | '|' | '3'
}

// Whether there's a letter with nothing after it but marks.
fn ends_in_letter(characters: [Character]) -> Bool {
  characters.last_where(it => it.role != :mark)?.role == Role.letter
}

// Whether its word has a letter somewhere before this position, and another somewhere after it.
fn is_between_letters(characters: [Character], at: Size) -> Bool {
  require at < characters.size

  characters[..at].last_where(is_letter_or_space)?.role == Role.letter
    and characters[at + 1..].first_where(is_letter_or_space)?.role == Role.letter
}

fn is_letter_or_space(character: Character) -> Bool {
  character.role == :letter or character.typed.is_space()
}

// Whether the letter at this position has nothing else in its sound. The ! of [a!ⁿda] stands like a
// letter but is bare, since the ⁿ has gone to the d.
pub fn is_bare(characters: [Character], at: Size) -> Bool {
  if characters.get(at + 1)?.role is some(:mark | :tie) { return false }
  previous = characters[..at].find_last_where(it => it.role is not :mark | :tie) else return true
  match characters[previous].role {
    :prefix => false
    :letter => not characters[previous..at].any(it => it.role == :tie)
    else => true
  }
}
