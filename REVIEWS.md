# Reviews

## 2027-01-09, of 901916f

### What I tried

- About 160 hand-picked transcriptions and pairs: ties, raised letters, optional marks, lookalikes, tones, and odd spaces.
- 40,000 random pairs, with the switch on and off, looking for a panic or a fix that does nothing. In 15,000 of them I also looked for a **Fix lookalikes** that changes a description, or a contradiction that's set aside. In 16,000 pairs I added one mark to a marked reference, which should make them different just when it's contradictory.
- The built page in Chromium, at 390 and 1280 px: Undo, Redo, Back, reloads, double clicks, Symbols in both fields, links that are cut short or have `%`, `&` or `+`, and typing just as the address is saved.
- A passage of 385 sounds against its reference (0.1 s a key), 19,000 sounds alone (0.3 s), and piles of thousands of marks, ties and brackets.

That found one bug. No proved rule failed.

### Bug

1. **Searching Every sound for a common IPA letter lists sounds that don't have it.**
   - Input: paste `[ʃɪp ðə θɪŋ]`, and type `ʃ` in **Search the sounds**.
   - Right answer: row 1 alone, since no other row has a ʃ in any cell. Searching for `θ` or `ɪ` does give just their rows.
   - What it did: it listed ʃ, ɪ, p, θ, ɪ and ŋ, and **Copy the list** copied all six. `ŋ` and `ð` each list six rows too, and `ə` lists all eight. In `[pat]`, each of `ə`, `ɛ` and `ɔ` finds all three sounds, though none of them is in the word.

### For the owner to decide

Each of these follows README.md or a ticket, or isn't ruled out by them, but could mislead a student. The reference comes first.

1. **A wrong sound can be called the same.** /θɪn/ and [s̪ɪn] match in 3 of 3, with the switch off too, since both first sounds are a "voiceless dental fricative". So do /ðɪs/ and [z̪ɪs], and /z/ and [ɹ̝], where the page says "The same sound." Writing s̪ for θ is a mistake that a lab would want to see.
2. **A wrong tone counts as a match, and looks just like the right one.** With the switch on, /ma˥/ gives the same result against low [mà] as against high [má]: 2 of 2, 1 narrower, and the note "tone ˥ only in the reference".
3. **A lookalike at the end of a word can go unflagged.** In /beɪ3/ (beige) and /h3/ (her), the 3 is a tone number. The word loses a sound, and the page says "No lookalikes or contradictory marks". It says that too of a 7 for ʔ in [a7a], and of a " for stress in /"kæt/.
4. **The usual spelling of a nasal click is called voiceless.** [ᵑǃ] is a "prenasalized voiceless postalveolar click", with nothing to check, and is different from [ŋ͡ǃ], a "nasalized voiced" one.
5. **Opposite voicing marks across a tie bar are set aside.** With the switch on, [d̬͡ʒ̊] and [d̥͡ʒ̤] are each narrower than /d͡ʒ/, since they only get a note. The ticket says that contradictory marks are never set aside.
6. **The switch can make a same sound extra.** In /ata/ and [at̚ta], the plain t is the same as the reference's with the switch off. With it on, t̚ takes its place as narrower, and the plain t is extra. That follows the rule on equal totals.
7. **A careful transcription can get a false note on stress.** /ˈvlk/ and [ˈvl̩k] give "primary stress only in mine", though both have it. [ˈpjano] and [ˈpi̯ano] give two such notes.
8. **A right answer can count as a mistake with the switch on.** A tie bar that the dictionary leaves out does that, so /ˈaɪ/ and [ˈa͡ɪ] match in 0 of 2, and /tʃiːz/ and [t͡ʃiːz] in 2 of 4. So do README.md's two open questions. [d̥ʰʷ] is different even from /tʰ/, though [d̥ʰ] is the same.
9. **A mark after a bracketed letter goes to the next sound, with no flag.** [(t)ʰa] has a plain t and a "preaspirated" vowel.
10. **In a passage, the chosen column can be out of sight.** With "pa" 100 times in both fields, move to sound 151 along the tiles. Its column is chosen and explained, but the line-up's box doesn't scroll to it.

## 2027-01-09, of deda9a9

The code is as it was for the review above, so its findings stand and aren't repeated here.

### What I tried

All of it was on the built page, in Chromium.

- Text that only resembles a lookalike, such as variants joined by `~` and lists with commas, followed through **Fix lookalikes**. About 50 ties and marks from the literature, and 24 pairs with the switch on and off.
- The vowel chart with marked vowels, Symbols mixed with typing, its search, the browser's own undo keys, a dead key, and the arrow keys after each kind of press.
- Paging, sorting and copying **Every sound**. Reloads with control and invisible characters in both fields.
- Widths from 320 to 1280 px, a phone on its side, dark mode and forced colors.
- Pasting a list of 10,000 lines (4 s), and 100,000 characters of prose (10 s, and then 2 s a key).
- 3,000 random texts against the proved rules: every character is kept, no sound has a stress mark, both spellings read alike, an unknown mark is named, the consonant chart colors only the text's sounds, and a text matches itself.
- 400 random presses and links, and then Undo all the way back, which gave each of the 212 states in turn.

That found three bugs. No proved rule failed, and nothing panicked.

### Bugs

1. **Fix lookalikes turns a `~` between two pronunciations into a nasal vowel.**
   - Input: paste `[ˈkɑfi~ˈkɔfi]` (coffee), and press **Fix 1 lookalike**. `[ˈiːðə~ˈaɪðə]` does the same.
   - Right answer: the `~` is a guess at most, and the button leaves it alone. README.md says so of a lookalike that could be two things, and the page does that for `[kɑfi~kɔfi]`, which has no stress marks.
   - What it did: it gave `[ˈkɑfĩˈkɔfi]`, one word with a nasalized i, and then said "No lookalikes or contradictory marks". Undo brings the text back, if the student notices.
   - A comma after a tone goes the same way. The list `[ma˥,ma˧˥]` becomes `[ma˥ˌma˧˥]`, and `ma1,ma2` becomes `ma1ˌma2`, though the comma of `kæt,dɒɡ` is left as a guess.
2. **On the vowel chart, a marked vowel takes the place of its partner of the opposite rounding, and hides it.**
   - Input: paste `[ë ø]`, with the first sound chosen.
   - Right answer: both vowels can be seen in color, and pressing ø goes to sound 2. README.md says that the chart does that for each letter that the transcription uses.
   - What it did: ø can't be seen, and pressing where it belongs does nothing. The unrounded ë is drawn there, to the right of the dot, above a legend that says "the rounded vowel is on the right". `[ɛ̈ œ]`, `[ö ɤ]`, `[ɔ̈ ʌ]` and `[u̟ ɯ]` are as bad, and in `[ï y]`, `[ɪ̈ ʏ]` and `[e̠ ø]` the middle of the second vowel is covered.
3. **The keyboard's undo and redo can garble the field once the page has changed its text.**
   - Input: open `#ipa=pata`, select all in the field, and press Backspace. Choose the Czech example, type `k` at its end, and press Ctrl+Z twice.
   - Right answer: a text that the field has held before, such as `[ˈdvor̝aːk]`, or no change.
   - What it did: it gave `[ˈdvor̝aːk]pata`.
   - Likewise, type `si` in an empty field, press ŋ in Symbols, click at the end of the field, and type `k`. Ctrl+Z three times and Ctrl+Shift+Z three times give `siŋksisi`, in place of `siŋk`.

### For the owner to decide

The reference comes first in each pair.

1. **What's typed after a press in Symbols goes nowhere.** Type `si`, click ŋ, and type `k`, and the field has `siŋ`. A space then gives `siŋŋ`, and Backspace does nothing. The key keeps the focus, which suits picking several in a row, but a student has to click back in the field after each symbol.
2. **Some usual spellings are called contradictions, and the mark is left out of the description or the sound is split.** They include the off-glide of [fiᵊl], the doubly prenasalized stop of [aᵑᵐɡ͡ba], the length of [aːˑ], and the bunched [ɹ̈]. [t̚͡ʃ] is accepted as an affricate, but [t̚͡ʃʰ] is a contradiction, and a plosive tied to a fricative.
3. **Some differences of pitch get no note.** [˥ma] and [˩ma] match in 2 of 2 with none, since a tone that's written before its word isn't compared, and isn't flagged either. Nor is there a note for [máꜜmá] and [mámá], or for [↗jɛs] and [↘jɛs].
4. **Leaving out an optional vowel can give a false note.** /ma(i)˥/ and [ma˥] give "tone ˥ only in mine", and /ˈb(ə)liːv/ and [ˈbliːv] give "primary stress only in mine". Both texts have the sign.
5. **Two spellings of a dark l don't match.** /mɪɫk/ and [mɪlˠk] match in 3 of 4, even with the switch on.
6. **A `!` for downstep is taken for a click, and not as a guess.** **Fix lookalikes** makes `[á!má]` into `[áǃmá]`. The click ǁ and the break ‖ aren't flagged for each other, so `[a ǁ b]` has three sounds and `[‖a]` has one.
7. **The searches can mislead.** In **Every sound**, "rounded" finds the unrounded vowels too, so "front rounded" lists both sounds of [i y]. A combining tilde finds every row. In Symbols, "schwa" finds ᵊ and not ə, and "glottal stop" finds nothing. Nor does "length sign", which is the page's own name for ː.
