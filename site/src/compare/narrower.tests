import ../ipa/review { review }
import ../ipa/samples { Sample, SampleLetter, spell }
import ../ipa/transcription { transcribe }
import ./sounds { columns_of }

test "a sound matches its own bare letters just when the page finds no contradiction in it" (
  sample: Sample,
) {
  letters = spell(sample.map(letter => SampleLetter { ..letter, marks: [] }))
  is_flagged = review(transcribe(spell(sample))).any(it => it.severity == :contradiction)
  expect columns_of(letters, spell(sample), true).all(it => it.verdict is :same | :narrower)
    == not is_flagged
}
