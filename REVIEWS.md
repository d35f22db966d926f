# Reviews

## 2027-01-09, of 901916f

### What I tried

- About 160 hand-picked transcriptions and pairs: ties, raised letters, optional marks, lookalikes, tones, and odd spaces.
- 40,000 random pairs, with the switch on and off, looking for a panic or a fix that does nothing. In 15,000 of them I also looked for a **Fix lookalikes** that changes a description, or a contradiction that's set aside. In 16,000 pairs I added one mark to a marked reference, which should make them different just when it's contradictory.
- The built page in Chromium, at 390 and 1280 px: Undo, Redo, Back, reloads, double clicks, Symbols in both fields, links that are cut short or have `%`, `&` or `+`, and typing just as the address is saved.
- A passage of 385 sounds against its reference (0.1 s a key), 19,000 sounds alone (0.3 s), and piles of thousands of marks, ties and brackets.

That found one bug. No proved rule failed.

### Bug

1. **Searching Every sound for a common IPA letter lists sounds that don't have it.**
   - Input: paste `[ʃɪp ðə θɪŋ]`, and type `ʃ` in **Search the sounds**.
   - Right answer: row 1 alone, since no other row has a ʃ in any cell. Searching for `θ` or `ɪ` does give just their rows.
   - What it did: it listed ʃ, ɪ, p, θ, ɪ and ŋ, and **Copy the list** copied all six. `ŋ` and `ð` each list six rows too, and `ə` lists all eight. In `[pat]`, each of `ə`, `ɛ` and `ɔ` finds all three sounds, though none of them is in the word.

### For the owner to decide

Each of these follows README.md or a ticket, or isn't ruled out by them, but could mislead a student. The reference comes first.

1. **A wrong sound can be called the same.** /θɪn/ and [s̪ɪn] match in 3 of 3, with the switch off too, since both first sounds are a "voiceless dental fricative". So do /ðɪs/ and [z̪ɪs], and /z/ and [ɹ̝], where the page says "The same sound." Writing s̪ for θ is a mistake that a lab would want to see.
2. **A wrong tone counts as a match, and looks just like the right one.** With the switch on, /ma˥/ gives the same result against low [mà] as against high [má]: 2 of 2, 1 narrower, and the note "tone ˥ only in the reference".
3. **A lookalike at the end of a word can go unflagged.** In /beɪ3/ (beige) and /h3/ (her), the 3 is a tone number. The word loses a sound, and the page says "No lookalikes or contradictory marks". It says that too of a 7 for ʔ in [a7a], and of a " for stress in /"kæt/.
4. **The usual spelling of a nasal click is called voiceless.** [ᵑǃ] is a "prenasalized voiceless postalveolar click", with nothing to check, and is different from [ŋ͡ǃ], a "nasalized voiced" one.
5. **Opposite voicing marks across a tie bar are set aside.** With the switch on, [d̬͡ʒ̊] and [d̥͡ʒ̤] are each narrower than /d͡ʒ/, since they only get a note. The ticket says that contradictory marks are never set aside.
6. **The switch can make a same sound extra.** In /ata/ and [at̚ta], the plain t is the same as the reference's with the switch off. With it on, t̚ takes its place as narrower, and the plain t is extra. That follows the rule on equal totals.
7. **A careful transcription can get a false note on stress.** /ˈvlk/ and [ˈvl̩k] give "primary stress only in mine", though both have it. [ˈpjano] and [ˈpi̯ano] give two such notes.
8. **A right answer can count as a mistake with the switch on.** A tie bar that the dictionary leaves out does that, so /ˈaɪ/ and [ˈa͡ɪ] match in 0 of 2, and /tʃiːz/ and [t͡ʃiːz] in 2 of 4. So do README.md's two open questions. [d̥ʰʷ] is different even from /tʰ/, though [d̥ʰ] is the same.
9. **A mark after a bracketed letter goes to the next sound, with no flag.** [(t)ʰa] has a plain t and a "preaspirated" vowel.
10. **In a passage, the chosen column can be out of sight.** With "pa" 100 times in both fields, move to sound 151 along the tiles. Its column is chosen and explained, but the line-up's box doesn't scroll to it.
