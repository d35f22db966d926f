# Sound by Sound

A web page that explains a transcription in the International Phonetic Alphabet. It groups the text into sounds, and for each one shows what every mark adds, how the mouth makes it, where it is on the consonant or vowel chart, and which features change from its neighbor. It points out contradictory marks, and ordinary characters that only look right, such as a colon typed for the length sign.

Paste a transcription or choose an example. Move along it by clicking a tile, or with the left and right arrow keys. **Symbols** has the characters that a keyboard lacks, and every fix can be undone. The text is kept after the `#` of the address, so you can share it as a link. There's no server, and nothing is sent anywhere.

    stet run --watch    # serves it at http://127.0.0.1:8080
    stet test           # runs the tests, some of them in Chromium
    stet prove          # proves the claims
    stet release        # writes the site to site/dist

It's written in Stet, whose pages are experimental. It has only been tried in Chromium, and it uses whichever IPA font the device has.

## The rules that it keeps

| Rule | Proved, for any text | Only tested |
|-|-|-|
| Letters joined by a tie bar are one sound. | A sound never ends between a tie bar and the letter after it, even with marks between them. It has at most one more letter than it has tie bars. | Which characters are letters, and the name that tied letters get. |
| Stress marks never count as sounds. | No sound is ˈ or ˌ, or has one in it. | Reading an apostrophe or a comma as stress. |
| Precomposed and combining spellings are described alike. | Two texts with the same Unicode decomposition (NFD) have exactly the same reading. | That ɚ, ɝ, ɫ and ʧ, which Unicode doesn't decompose, are named as their longer spellings are. |
| An unknown mark stays visible, and in its sound. | Grouping keeps every character in order, a sound never ends just before a mark, and each of its characters gets a step in the explanation. | That every combining character in Unicode counts as a mark and is named in the description, and that the page draws it. |
| Contradictory marks aren't applied. | A mark counts as usable exactly when it suits its letter and none of the letter's other marks clashes with it. Voiceless and voiced, for one, never both do. | Most of the list of what clashes, that only usable marks reach the description, the flag that's shown, and marks on different letters of a tie. |
| Lookalikes are caught. | A character is only read as another if it's marked as suspect, and a colon is always read as ː. The swap behind **Fix lookalikes** changes only those marked as sure. | The list of lookalikes, the guesses, and that each suspect is listed on the page. |
| One voicing mark never changes the place or the manner of an affricate or a double articulation. | Nothing. | All of it, for each voicing mark on either letter of every such pair. The exception is a ring that lets an ejective mark apply, and so contradict a mark on the other letter, as in [dʰ͡ʒ̊ʼ]. |
| Every symbol in color on the consonant chart is a sound of the transcription, and pressing it goes to that sound. | Each slot that a sound is in is found, along with the first sound that's in it, and no other slot is. | Which slots a sound is in, that the chosen sound comes before the first, and the symbol's spelling, labels, press and fit. |
| The changes between neighbors are complete. | A feature is listed exactly when both sounds have it and its values differ. | The values themselves. |

It's also proved that the consonant chart has a row and a column for each slot that it's asked to show, and that the lanes' stretch includes both neighbors of the chosen sound. The tables of letters and marks, the wording, the drawings and everything else that's drawn are only tested. The mouth is a sketch: it shows place, openness, rounding, nasality and voicing, and not finer marks such as palatalization.

## Where the brief was silent

- Letters without a tie bar are separate sounds, so [tʃ] and [aɪ] are two each. A tie bar doesn't reach across a stress mark or a space, and is flagged there.
- If two tied letters would make an affricate or a double articulation without their voicing marks (voiceless, voiced, breathy or creaky), and only one of them has such a mark, it counts for the whole sound. So [d͡ʒ̊], [d̥͡ʒ] and [ʤ̊] are each a voiceless postalveolar affricate. Letters stay apart if their voicing differs with no mark, as in [d͡ʃ], or if they have opposite marks, as in [d̬͡ʒ̊].
- An ejective mark on such a pair goes by the whole sound's voicing. So [d̥͡ʒʼ] is an ejective, and [t̬͡sʼ] is an affricate with a contradiction, as [t͡s̬ʼ] is.
- When two marks contradict each other, neither is applied. Both stay in view, with a button to remove either.
- A lookalike is described as what it resembles, and flagged. If it could be two things, as in `k'a`, the page says what it guessed, and leaves it out of **Fix lookalikes**.
- A raised ʰ or ⁿ belongs to the next letter at the start of a word or syllable, and before a consonant when it can't be the last sound's release, as in [aʰt] and [aⁿd].
- Tone letters and tone numbers belong to the syllable, and aren't sounds. A letter that isn't in the IPA still counts as a sound.
- A slot in color on the consonant chart shows a sound of the transcription, spelled as on its tile, with its description as the tip and the spoken label. Of several sounds in one slot it shows the chosen one, or else the first, which pressing it goes to. A sound made in two places, such as [w], is in both columns.
- The chart's columns widen to fit those symbols. Where two in a cell don't fit side by side, the voiced one goes below, and if that's not enough the chart scrolls sideways.
- A fix leaves the whole text in composed form (NFC), which reads the same.

## The code

- site/src/ipa/ has the rules, with no state or views. Start at transcription.stet: text is decomposed, classified (characters), grouped (grouping), and described (parts, shared_voicing, phone, ties, naming). review.stet finds the problems.
- site/src/figures/ has the geometry of the charts, the mouth and the lanes.
- site/src/session.stet has the state, and site/src/views/ draws it.

The page uses Stet's look, icons, tabs, tooltips, toasts, list_keys, extra/undo and extra/data_table. It leaves these, which might have fitted:

- extra/data_table, for the consonant chart and the lanes. They're diagrams whose rows and columns have a fixed meaning, and can't be sorted.
- widgets/combobox, for finding a symbol. People pick symbols by eye and several in a row, so the search filters a grid of keys that stays open.
- widgets/shortcuts, since there are only the two arrow keys.
