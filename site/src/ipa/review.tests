import unicode
import ../picking { one_of, text_from }
import ./changes { changes_between }
import ./helpers { fixed, names_in, problems_in }
import ./marks { Mark }
import ./problem { apply, mend_lookalikes }
import ./samples { Sample, spell }
import ./steps { steps_of }
import ./transcription { transcribe }

test "a sound transcription has nothing to point out" {
  expect problems_in("[ˈt͡ʃʰæ̃m.pi.ən] /ˌa͡ɪ̯ˈ(d)iːə˞/ ᵑɡ͡bá ç ɫ̩ ŋ͡ǃ t̪ʼ ma˨˩˦ | ‖ aːː").is_empty()
}

test "contradictions are found, with a fix for each side" {
  expect problems_in("s̥̬") == ["contradiction: s is marked both voiceless and voiced"]
  expect fixed("s̥̬a") == ["s̬a", "s̥a"]
  expect problems_in("ă:")
    == ["contradiction: a is marked both extra-short and long", "lookalike: colon"]
  expect problems_in("bʼ") == ["contradiction: b can’t be ejective"]
  expect problems_in("t̟͡s̠") == ["contradiction: unusual tie in t̟͡s̠"]
  expect fixed("ˈˌa") == ["ˌa", "ˈa"]
}

test "an ejective that couldn't be made is a contradiction" {
  expect problems_in("t̰ʼ") == ["contradiction: t is marked both creaky-voiced and ejective"]
  expect problems_in("t̰͡sʼ") == ["contradiction: s is marked both creaky-voiced and ejective"]
  expect problems_in("ɓ̥ʼ") == ["contradiction: ɓ can’t be ejective"]
  expect problems_in("hʼ ʔʼ")
    == ["contradiction: h can’t be ejective", "contradiction: ʔ can’t be ejective"]
  expect problems_in("kʼ sʼ t͡ɬʼ b̥ʼ k͡ǃʼ").is_empty()
}

test "one contradiction doesn't hide another" {
  expect problems_in("tˡʼ̚") == [
    "contradiction: t is marked both laterally released and unreleased",
    "contradiction: t is marked both ejective and unreleased",
  ]
  expect problems_in("bʰʼ") == [
    "contradiction: b is marked both aspirated and ejective",
    "contradiction: b can’t be ejective",
  ]
  expect problems_in("a͡t̟͡s̠") == ["contradiction: unusual tie in a͡t̟͡s̠"]
  expect problems_in("t̟͡s̠͡")
    == ["contradiction: unusual tie in t̟͡s̠͡", "misplaced: tie bar with no second letter"]
  expect fixed("t̟͡s̠͡") == ["t̟s̠͡"]
}

test "the same sure lookalike is listed once, and mended everywhere" {
  expect problems_in("a:bi:") == ["lookalike: colon"]
  expect fixed("ẽ:bi:") == ["ẽːbiː"]
}

test "each doubtful lookalike is mended by itself" {
  expect problems_in("k'at'a").size == 2
  expect fixed("k'at'a") == ["kʼat'a", "kˈat'a"]
  expect mend_lookalikes(transcribe("'k'a:k͈").characters()) == "ˈk'aːk͈"
}

test "mending the sure lookalikes leaves one that could mean something else" {
  for text in ["k͡ǃ'a", "d̥͡ʒ'a", "b̥'a", "‘pa’", "‘pa’!", "ı̃"] {
    expect mend_lookalikes(transcribe(text).characters()) == text
  }
}

test "a digit or a punctuation mark that's used as a letter is caught" {
  expect problems_in("f3˞") == ["lookalike: digit three"]
  expect fixed("bɹɪd͡3") == ["bɹɪd͡ɜ", "bɹɪd͡ʒ"]
  expect problems_in("!ʼa") == ["lookalike: exclamation mark"]
  expect fixed("|ʰa") == ["ǀʰa"]
  expect problems_in("|ǝ") == ["lookalike: vertical bar", "lookalike: turned e"]
}

test "marks in the wrong place are found" {
  expect problems_in("ts͡") == ["misplaced: tie bar with no second letter"]
  expect problems_in("ts͡a") == ["note: unusual tie in s͡a"]
  expect problems_in("a ː") == ["misplaced: ː has no letter"]
  expect problems_in("[aˈ] b") == ["misplaced: stress with no syllable"]
}

test "needless marks and old spellings get a note" {
  expect problems_in("ñ s̥ tʰʰ") == [
    "note: nasalized mark on n",
    "note: voiceless mark on s",
    "note: t is marked aspirated twice",
  ]
  expect fixed("ʧaʧ") == ["t͡ʃat͡ʃ"]
}

test "a mark that isn't known is reported, and no fix would remove it" {
  expect problems_in("k͈") == ["unknown: mark ◌͈ on k"]
  expect fixed("k͈").is_empty()
  expect fixed("Ta") == ["ta"]
  expect fixed("t\u{200B}a") == ["ta"]
}

const awkward =
  "tskbagɚʧQc3 ˈˌ.:'’,?!|()~°⁀˥ʰⁿʼː*\u{361}\u{325}\u{32C}\u{327}\u{31A}\u{348}\u{200B}".char_list()

test "mending the sure lookalikes doesn't change any description" (picks: List<u8>) {
  before = transcribe(text_from(awkward, picks))
  after = transcribe(mend_lookalikes(before.characters()))
  expect after.sounds.map(sound => sound.name()) == before.sounds.map(sound => sound.name())
}

test "a 3 with a mark is a letter both before and after the mark is mended" {
  for text in ["3\u{31A}~\u{327}", "3°", "3\u{348}"] {
    before = transcribe(text)
    after = transcribe(mend_lookalikes(before.characters()))
    expect before.sounds.size == 1
    expect after.sounds.map(sound => sound.name()) == before.sounds.map(sound => sound.name())
  }
}

test "mending a lookalike between two unknown marks leaves the sound as it was described" {
  before = transcribe("t\u{348}~\u{327}")
  after = transcribe(mend_lookalikes(before.characters()))
  expect after.sounds[0].name() == before.sounds[0].name()
  expect changes_between(before.sounds[0], after.sounds[0]).is_empty()
}

test "nothing is surely a stress mark unless a sound follows it" (picks: List<u8>) {
  pieces = transcribe(text_from(awkward, picks)).pieces
  for at, piece in pieces {
    character = piece.characters[0]
    if character.role == :stress and is_sure_lookalike(character) {
      expect pieces.get(at + 1)?.is_sound() == true
    }
  }
}

test "every lookalike is reported" (picks: List<u8>) {
  transcription = transcribe(text_from(awkward, picks))
  reported =
    review(transcription).filter(it => it.severity == :lookalike).flat_map(it => it.positions)
  suspects = transcription.characters().filter(it => it.suspicion is not none)
  expect reported.sorted() == suspects.map(character => character.at)
}

test "any fix that's offered changes the text" (picks: List<u8>, choice: u16) {
  transcription = transcribe(text_from(awkward, picks))
  fixes = review(transcription).flat_map(problem => problem.fixes)
  if fixes.is_empty() { return }
  expect transcribe(apply(one_of(fixes, choice), transcription.characters())) != transcription
}

test "a contradiction's fixes each take out one of its marks, and nothing else" (sample: Sample) {
  transcription = transcribe(spell(sample))
  characters = transcription.characters()
  for problem in review(transcription).filter(it => it.severity == :contradiction) {
    for fix in problem.fixes {
      [at] = fix.positions else panic("this fix changes several characters")
      expect characters[at].role is :mark | :prefix | :tie
      kept = characters.filter(it => it.at != at).map(it => "{it.typed}")
      expect apply(fix, characters) == unicode.nfc(kept.join(""))
    }
  }
}

test "a step says that its mark is left out only if there's something to check" (sample: Sample) {
  transcription = transcribe(spell(sample))
  titles = review(transcription).map(problem => problem.title)
  for step in steps_of(transcription.sounds[0]) {
    is_set_aside =
      titles.any(it => it.contains(step.title) and (it.contains("both") or it.contains("can’t be")))
    if step.detail.contains("left out") { expect is_set_aside }
  }
}

test "a pile of thousands of marks is read and explained without a long wait" {
  transcription = transcribe("t" + "ⁿ".repeat(4000))
  expect review(transcription).map(problem => problem.title)
    == ["t is marked nasally released twice"]
  expect steps_of(transcription.sounds[0]).size == 4001
}

test "two marks on a letter are flagged as contradictory exactly when one is left out" {
  marks = Mark.all.filter(mark => not mark.goes_before() and not mark.spellings.is_empty())
  for letter in ["d", "s", "a"] {
    for i, a in marks {
      for b in marks[..i] {
        transcription =
          transcribe("{letter}{a.spellings.first_chars(1)}{b.spellings.first_chars(1)}")
        is_flagged = review(transcription).any(problem => problem.severity == :contradiction)
        steps = steps_of(transcription.sounds[0])
        expect is_flagged == steps.any(step => step.detail.contains("left out"))
      }
    }
  }
}

test "the limits that README.md lists are read as it says" {
  expect problems_in("ɡ͡ǃʼ") == ["note: ejective mark on ǃ isn’t in the description"]
  expect transcribe("ɡ͡ǃʼ").sounds[0].name() == "voiced postalveolar click"
  expect problems_in("t͡ʃ̚ t̚͡ʃ") == ["contradiction: ʃ can’t be unreleased"]
  expect problems_in("dʰ͡ʒ̊ʼ") == ["contradiction: unusual tie in dʰ͡ʒ̊ʼ"]
  expect problems_in("d̥͡ʒ̤") == ["note: unusual tie in d̥͡ʒ̤"]
  expect problems_in("aⁿ̥t") == ["contradiction: a can’t be nasally released"]
  expect problems_in("[fiᵊl]") == ["contradiction: i can’t be schwa-released"]
  expect problems_in("[ɹ̈]") == ["contradiction: ɹ can’t be centralized"]
  expect problems_in("[t̚͡ʃʰ]") == ["contradiction: unusual tie in t̚͡ʃʰ"]
  expect names_in("[ᵑǃ]") == ["prenasalized voiceless postalveolar click"]
  expect transcribe("/beɪ3/").sounds.size == 3 and transcribe("[a7a]").sounds.size == 2
  for text in ["[ᵑǃ]", "/beɪ3/", "[a7a]", "/\"kæt/"] { expect problems_in(text).is_empty() }
}
