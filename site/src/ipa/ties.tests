import ./changes { value_of }
import ./helpers { fixed, only_sound, problems_in }
import ./letters { letters }
import ./problem { apply }
import ./review { review }
import ./samples { Sample, spell }
import ./steps { steps_of }
import ./transcription { Sound, transcribe }

fn name_and_problems(text: Str) -> List<Text> { [only_sound(text).name()] + problems_in(text) }

test "one voicing mark counts for a whole affricate or double articulation" {
  for text in ["d͡ʒ̊", "d̥͡ʒ", "d̥͡ʒ̊"] {
    expect name_and_problems(text) == ["voiceless postalveolar affricate"]
  }

  expect name_and_problems("ʤ̊") == ["voiceless postalveolar affricate", "note: old ligature ʤ"]
  expect name_and_problems("t͡s̬") == ["voiced alveolar affricate"]
  expect name_and_problems("ɡ͡b̥") == ["voiceless labial-velar plosive"]
  expect name_and_problems("t̤͡ɬ") == ["breathy-voiced alveolar lateral affricate"]
  expect name_and_problems("k͡p̰") == ["creaky-voiced labial-velar plosive"]
  expect name_and_problems("n͡d͡ʒ̊") == ["prenasalized voiceless postalveolar affricate"]
}

test "the steps have the ring changing the voicing alone" {
  expect steps_of(only_sound("d͡ʒ̊")).map(step => step.name)[2..]
    == ["voiced postalveolar affricate", "voiceless postalveolar affricate"]
  expect steps_of(only_sound("d̥͡ʒ")).map(step => step.name) == [
    "voiced alveolar plosive",
    "voiceless alveolar plosive",
    "voiceless alveolar plosive",
    "voiceless postalveolar affricate",
  ]
}

test "letters that differ in voicing by themselves, or by marks on both, stay apart" {
  apart = "voiced alveolar plosive, tied to voiceless postalveolar fricative"
  expect name_and_problems("d͡ʃ") == [apart, "note: unusual tie in d͡ʃ"]
  expect name_and_problems("t̬͡ʒ̊") == [apart, "note: unusual tie in t̬͡ʒ̊"]
  expect name_and_problems("d̤͡ʒ̰")[1..] == ["contradiction: unusual tie in d̤͡ʒ̰"]
  expect name_and_problems("t̬͡ʒ̬̊")[0] == "voiced postalveolar affricate"
  expect name_and_problems("d̥͡ʒ̬̊")[0]
    == "voiceless alveolar plosive, tied to voiced postalveolar fricative"
}

test "a mark stays on its own letter in any other tie" {
  expect name_and_problems("d̥͡ʃ") == ["voiceless postalveolar affricate"]
  expect name_and_problems("ɡ͡z̥")[0] == "voiced velar plosive, tied to voiceless alveolar fricative"
  expect name_and_problems("n̥͡d") == [
    "prenasalized voiced alveolar plosive",
    "note: voiceless mark on n isn’t in the description",
  ]
  expect name_and_problems("a͡i̥")
    == ["diphthong from open front unrounded vowel to voiceless close front unrounded vowel"]
}

test "contradictory marks on one letter count for neither letter" {
  expect name_and_problems("d͡ʒ̬̊")
    == ["voiced postalveolar affricate", "contradiction: ʒ is marked both voiced and voiceless"]
  expect name_and_problems("tʼ͡s̬̊")[0] == "voiceless alveolar ejective affricate"
}

const voicing_marks = [Mark.voiceless, Mark.voiced, Mark.breathy, Mark.creaky]

fn is_affricate_or_double(sound: Sound) -> Bool {
  [phone] = sound.phones else return false
  consonant = phone.consonant() else return false
  consonant.manner is :affricate | :lateral_affricate
    or (consonant.second_place is not none and not phone.marks.has(:prenasalized))
}

// Expects the mark to make the same sound on either letter, with the place and the manner that it
// had before, and returns that sound.
fn marked_once(first: Str, second: Str, mark: Char) -> Sound {
  plain = only_sound("{first}\u{361}{second}")
  texts = ["{first}{mark}\u{361}{second}", "{first}\u{361}{second}{mark}"]
  for text in texts {
    sound = only_sound(text)
    expect value_of(sound, :place) == value_of(plain, :place)
    expect value_of(sound, :manner) == value_of(plain, :manner)
    expect sound.phones == only_sound(texts[0]).phones

    problems = review(transcribe(text))
    expect not problems.any(problem => problem.title.contains("tie"))
    expect problems.any(problem => problem.severity == :contradiction)
      == steps_of(sound).any(step => step.detail.contains("left out"))
  }

  only_sound(texts[0])
}

test "on any affricate or double articulation, one voicing mark changes just the voicing" {
  set_time_limit(120s)
  var tried = 0
  for first in letters {
    for second in letters {
      (a, b) = ("{first.symbol}", "{second.symbol}")
      if not is_affricate_or_double(only_sound("{a}\u{361}{b}")) { continue }
      tried += 1
      for mark in voicing_marks {
        for symbol in mark.spellings.chars {
          expect value_of(marked_once(a, b, symbol), :voicing) == mark.label
        }
      }
    }
  }

  expect tried > 300
}

test "a voicing mark keeps the place and the manner beside any other mark, on either letter" {
  set_time_limit(120s)
  for (a, b) in [("t", "s"), ("d", "ʒ"), ("k", "p"), ("ŋ", "m")] {
    for other in Mark.all.filter(mark => mark.feature != :voicing and not mark.goes_before()) {
      extra = other.spellings.first_chars(1)
      for (first, second) in [("{a}{extra}", "{b}"), ("{a}", "{b}{extra}")] {
        if not is_affricate_or_double(only_sound("{first}\u{361}{second}")) { continue }
        for mark in voicing_marks {
          _ = marked_once(first, second, mark.spellings.char_list()[0])
        }
      }
    }
  }
}

test "an ejective mark is judged by the voicing of the whole sound" {
  expect name_and_problems("d̥͡ʒʼ") == ["voiceless postalveolar ejective affricate"]
  for text in ["t͡s̬ʼ", "t̬͡sʼ", "tʼ͡s̬"] {
    expect name_and_problems(text)[0] == "voiceless alveolar affricate"
    expect review(transcribe(text)).map(problem => (problem.severity.name, problem.fixes.size))
      == [("contradiction", 2)]
  }

  // The ring lets the ejective mark apply, and then the two letters have opposite marks.
  expect name_and_problems("dʰ͡ʒ̊ʼ")[1..] == ["contradiction: unusual tie in dʰ͡ʒ̊ʼ"]
}

test "a voicing mark that moves to the other letter can still be removed from its own" {
  expect fixed("t̬͡sʼ") == ["t͡sʼ", "t̬͡s"]
}

test "a blend doesn't take a mark that its voicing rules out" {
  expect name_and_problems("n̤͡t")[0] == "prenasalized voiceless alveolar plosive"
  expect name_and_problems("n̤͡d̥")[0] == "prenasalized voiceless alveolar plosive"
  expect name_and_problems("k͡ǃ̰")[0] == "voiceless postalveolar click"
  expect name_and_problems("n̥ʼ͡d")[0] == "prenasalized voiced alveolar plosive"
  expect name_and_problems("ɡ͡ǃʼ")[0] == "voiced postalveolar click"
  expect name_and_problems("n̤͡d") == ["prenasalized breathy-voiced alveolar plosive"]
  expect name_and_problems("k͡ǃʼ") == ["voiceless postalveolar ejective click"]
}

// The marks that have a note for not being in the description, each with its letter.
fn overruled(text: Str) -> List<Text> {
  review(transcribe(text)).filter_map(
    problem => problem.title.strip_suffix(" isn’t in the description").map(it => "{it}")
  )
}

test "a mark that a blend overrules gets a note" {
  expect name_and_problems("t̪͡ʃ")
    == ["voiceless postalveolar affricate", "note: dental mark on t isn’t in the description"]
  expect overruled("t̟͡ʃ") == ["advanced mark on t"]
  expect overruled("t̠͡θ") == ["retracted mark on t"]
  expect overruled("n̪͡d") == ["dental mark on n"]
  expect overruled("p̪͡ɸ") == ["dental mark on p"]
  expect overruled("ɡ͡ǃ̥") == ["voiceless mark on ǃ"]
  expect overruled("n̤͡t") == ["breathy-voiced mark on n"]
  expect overruled("n̥ʼ͡d") == ["voiceless mark on n", "ejective mark on n"]
  expect overruled("n̪̪͡d͡ʒ") == ["dental mark on n"]
}

test "a mark that a blend shows gets no note" {
  for text in ["t̠͡ʃ", "t̟͡θ", "t̪͡s", "p̪͡f", "n̪͡d̪", "n̥͡t", "n̠͡d͡ʒ", "t͡ɹ̝̊", "t̪͡p", "ŋ̊͡ǃ", "t͡sːː"] {
    expect name_and_problems(text)[1..].is_empty()
  }
}

test "an overruled mark's step says so, and its fix removes just that mark" {
  expect transcribe("t̪͡ʃt̪").sounds.map(sound => steps_of(sound)[1].detail) == [
    "Another letter of the tie decides this, so it isn’t in the description.",
    "The contact moves to the upper teeth.",
  ]
  expect fixed("t̪͡ʃt̪") == ["t͡ʃt̪"]
}

// Each of these may be in a name by its own label, or by one of the words that it leads to.
table shown_by(mark: Mark) -> Str {
  :raised    => "fricative affricate"
  :lowered   => "approximant"
  :retracted => "postalveolar uvular"
  :advanced  => "dental"
  else       => ""
}

test "any mark on either letter of any kind of blend is in its name, or has something to check" {
  set_time_limit(120s)
  blends = ["ts", "tʃ", "dð", "pɸ", "kχ", "tɬ", "kp", "ŋm", "ɡǃ", "kǃ", "ŋǃ", "nd", "nt", "mv"]
  for pair in blends.map(it => it.char_list()) {
    for mark in Mark.all.filter(it => not it.goes_before() and not it.spellings.is_empty()) {
      symbol = mark.spellings.first_chars(1)
      for text in ["{pair[0]}{symbol}\u{361}{pair[1]}", "{pair[0]}\u{361}{pair[1]}{symbol}"] {
        transcription = transcribe(text)
        name = transcription.sounds[0].name()
        is_shown =
          name.contains(mark.label) or shown_by(mark).words().any(word => name.contains(word))
        expect is_shown or review(transcription).any(problem => problem.title.contains(mark.label))
        expect steps_of(transcription.sounds[0]).count(step => step.detail.contains("decides this"))
          == overruled(text).size
      }
    }
  }
}

// What removing the unusual tie bar makes of the text.
fn untied(text: Str) -> List<Text> {
  transcription = transcribe(text)
  review(transcription)
    .filter(problem => problem.title.starts_with("unusual tie"))
    .flat_map(problem => problem.fixes.map(fix => apply(fix, transcription.characters())))
}

test "of several tie bars, the one that's pointed out is the one at fault" {
  expect untied("a͡k͡p") == ["ak͡p"]
  expect untied("k͡p͡a") == ["k͡pa"]
  expect untied("t̟͡s̠͡a") == ["t̟s̠͡a"]
  expect untied("a͡i͡t") == ["a͡it"]
  expect untied("n͡ʧ̞").is_empty()
}

// Counts the letters before each place where two known sounds are tied that neither blend nor make
// a diphthong.
fn odd_joins(sound: Sound) -> List<Int> {
  var joins = List<Int>(), letters_before = 0
  for at, segment in sound.segments {
    letters_before += segment.parts.size
    next = sound.phones.get(at + 1) else break
    is_known = segment.phone.articulation is not none and next.articulation is not none
    if is_known and (segment.phone.vowel() is none or next.vowel() is none) {
      joins.push(letters_before)
    }
  }

  joins
}

test "a tie is unusual just where its letters don't go together, and its fix parts them there" (
  sample: Sample,
) {
  text = spell(sample)
  joins = odd_joins(only_sound(text))
  expect name_and_problems(text).any(line => line.contains("unusual tie")) == not joins.is_empty()
  if not text.contains("ʧ") { expect untied(text).size == min(1, joins.size) }
  for parted in untied(text) {
    [first, _] = transcribe(parted).sounds else panic("the fix has to leave two sounds")
    expect joins.has(first.segments.sum(segment => segment.parts.size))
  }
}
