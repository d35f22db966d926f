# Sound by Sound

Sound by Sound is a web page for phonetics students. It cuts a transcription in the International Phonetic Alphabet into sounds, and for each one shows what every mark adds, how the mouth makes it, where it is on the consonant or vowel chart, and which features change from its neighbor. It points out contradictory marks, and *lookalikes*, which are ordinary characters that only look right. It also compares your transcription with a teacher's. There's no server, and nothing is sent anywhere.

## Running it

The page is written in Stet, whose pages are experimental. With Stet installed, run these commands in this folder.

    stet run --watch    # serves the page at http://127.0.0.1:8080
    stet test           # runs the tests, some of them in Chromium
    stet prove          # proves the claims
    stet release        # writes the site to site/dist

## What is proved, and what is only tested

A proved rule holds for any text. It's proved that no character is lost, that tied letters stay in one sound, that precomposed and combining spellings are read alike, and that nothing is read as another character without your being told. It's also proved that the changes between neighbors are complete, and that a comparison finds the cheapest line-up. [The rules](#the-rules) say exactly how far each proof goes.

The phonetics itself is only tested: which characters are letters, marks or lookalikes, what each means, and most of which marks contradict each other or don't suit a letter. So is all that you see and press, such as the charts, wording, fixes, searches, Undo and links. The proofs don't rule out a crash.

## Two examples

### Explaining a transcription

Empty the field with **Clear** (the ✕ button), and paste `[ˈt͡ʃʰi:z̥]`, which is "cheese" with a colon typed for the length sign. The page finds three sounds.

| Tile | Description |
|-|-|
| t͡ʃʰ | aspirated voiceless postalveolar affricate |
| i: | long close front unrounded vowel |
| z̥ | voiceless alveolar fricative |

Press the last tile. The page says of its ring, "The vocal folds stop vibrating." **What changes** lists voiced → voiceless, front → alveolar, vowel → fricative and long → normal. The colon is the one thing to check, and **Fix 1 lookalike** makes the text `[ˈt͡ʃʰiːz̥]`. Outside the field, the left and right arrow keys move along the tiles.

### Comparing two transcriptions

Press **Clear**, and paste `[ˈkʰæ̃mpɪn]`, which is "camping". Then press **Compare**, and paste `/ˈkæmpɪŋ/` as the reference.

| Reference | k | æ | m | p | ɪ | ŋ |
|-|-|-|-|-|-|-|
| Yours | kʰ | æ̃ | m | p | ɪ | n |
| | different | different | same | same | same | different |

It says "3 of 6 sounds match: 3 different, 0 missing, 0 extra", and pressing the last column shows velar → alveolar. Now turn on **Broad reference**, which lets your sounds have extra marks. The first two columns become narrower, and the page says "5 of 6 sounds match: 1 different, 0 missing, 0 extra" and "2 narrower".

## The rules

To *flag* something is to put it in the list of things to check. A *blend* is tied letters that are described as one consonant, such as [t͡ʃ]. Only a space or a line end ends a word.

### Letters and marks

**Proved:**

- Every character is kept, in order, and each character of a sound gets a step in the explanation.
- Spellings that Unicode counts as the same, such as ẽ in one character or two, are read alike.
- A mark stays with the sound before it, unless it's a raised one that goes to the next letter.
- Each unknown mark is in its sound's name, and is flagged. This leaves out a cedilla in a sound that has a c, since it may be part of ç.
- Each known mark in a sound is shown by the description, or else flagged. On a letter that isn't in a blend, it's shown unless it's contradictory.

**Only tested:**

- The proofs leave out what counts as showing a mark, and which of two tied letters it's on.
- ɚ, ɝ, ɫ and ʧ, which Unicode doesn't take apart, are described as their longer spellings are.
- A raised ʰ or ⁿ belongs to the next letter at the start of a word or syllable, and before a consonant when it can't be the last sound's release, as in [aʰt] and [aⁿd].
- A letter that isn't in the IPA still counts as a sound. Its name has its marks, but it has no place, manner, height or lips to compare.
- A name lists a letter's unknown marks by code point.

### Tie bars

**Proved:**

- A sound never ends between a tie bar and the letter after it, even with marks between them. Each letter after a sound's first needs a tie bar, so [tʃ] and [aɪ] are two sounds each.
- If only one letter of an affricate or a double articulation has voicing marks (voiceless, voiced, breathy or creaky), the two still blend with the same place and manner. The blend shows each of those marks that isn't contradictory. The exception is a ring that lets an ejective mark apply and contradict a mark on the other letter, as in [dʰ͡ʒ̊ʼ], whose letters stay apart and are flagged.

**Only tested:**

- [d͡ʒ̊], [d̥͡ʒ] and [ʤ̊] are each a voiceless postalveolar affricate. The proofs leave out such names, which letters make such a pair, that each sound goes through that rule, and a pair tied to a third letter.
- A tie bar doesn't reach across a stress mark or a space, and is flagged there.
- Letters stay apart, with just a note, if their voicing differs with no mark, as in [d͡ʃ], or by marks on both, as in [d̬͡ʒ̊] and [d̥͡ʒ̤].
- An ejective mark on such a pair goes by the whole sound's voicing. So [d̥͡ʒʼ] is an ejective, and [t̬͡sʼ] is an affricate with a contradiction, as [t͡s̬ʼ] is.
- One letter may decide a blend's place or voicing. A mark that this overrules is left out with a note, as in [t̪͡ʃ] and [n̥͡d]. A breathy, creaky or ejective mark is overruled along with its letter's voicing, as in [n̤͡t] and in [ɡ͡ǃʼ], which is a voiced click. A mark that the blend bears out, as in [t̠͡ʃ], gets no note.

### Stress and tone

**Proved:** No sound is ˈ or ˌ, or has one in it.

**Only tested:**

- An apostrophe or a comma may be read as stress.
- Tone letters and tone numbers belong to the syllable, and aren't sounds.
- A ˀ straight after a tone letter is part of that tone, unless a letter follows it at once. So [ma˧ˀ˥] has a glottalized rising tone, and [ma˥ˀta] a preglottalized t. The ˀ of [ma˧(ˀ)˥] or [ma2ˀ5] is out of place.

### Optional marks

**Proved:** Once round brackets that hold only marks are found, every other character is read just as it would be without them.

**Only tested:**

- Round brackets that hold only marks, known or not, make them optional, as in [bi(ː)n]. They change no sound's features or flags, nor the number of sounds. Any other brackets are signs.
- The marks go to their usual sound, whose tile keeps the brackets and whose name ends as in "(optionally long)". A mark that's unknown or left out of the description is only pointed to, as in "(optional mark ʳ)". Marks with no sound to go to are out of place.
- Such brackets may hold others, as in [k(ʷ(ʰ))]. Each bracket goes with its nearest mark, so [a(ːʰ)t] has the tiles `a(ː` and `ʰ)t`.
- A lookalike counts as a mark where it would be read as one, so the apostrophe is optional in `k(')a`, and is stress in `(')a`.

### Contradictions

**Proved:**

- A mark is applied only if it suits its letter, and no other mark there contradicts it. An ejective mark is never applied to an implosive or a glottal letter.
- No letter or blend is described with two marks that contradict each other, as both voiceless and breathy or creaky, or as a voiced ejective.
- These are flagged as contradictions: each pair of marks that contradict each other on a letter, a mark that doesn't suit its letter, and ˈ next to ˌ. So is a consonant whose marks contradict those of the IPA letter that's tied after it, as in [tʰ͡sʼ], leaving out marks that only move a letter on the chart. A sound with none of these is never said to have a contradiction.
- The worst things are listed first, which matters since the page shows 50 at a time.

**Only tested:**

- The proofs leave out where a mark moves its letter to on the chart, that the finished name says nothing more, and which tie bar is pointed out.
- Two contradictory marks on a letter stay in view, on a line of their own with a button to remove either. On two tied letters, each keeps its mark, and the tie is flagged.
- [t͡ʃ̚] is a contradiction, since an affricate's friction is its release. [t̚͡ʃ] is accepted.

### Lookalikes and fixes

**Proved:**

- Every lookalike that the page knows is flagged, apart from `,` `!` `~` `|` and `3`, which have uses of their own. Nothing is read as another character without being flagged, and a colon is always read as ː.
- **Fix lookalikes** swaps only those that the page is sure of. Anywhere between two sounds of a word, the page is never sure of a `~` or `,`, nor of a `!` unless that's found to have a mark or a tie bar.

**Only tested:**

- The proofs leave out when those five are flagged, and which other lookalikes are guesses.
- A lookalike is described as what it resembles. If it could be two things, as in `k'a`, `[ˈkɑfi~ˈkɔfi]`, `[ma˥,ma˧˥]` and `[á!má]`, the page says what it guessed, and only its own button mends it. An apostrophe is a guess after any sound that could be an ejective, or with no sound after it.
- A `3`, `!` or `|` that has a mark or a tie bar is taken for a lookalike, unless it's a 3 after another digit. Inside a word, the page is sure of a `!` only if that mark or tie bar is in its own sound, as in `[ŋ͡!a]` and `[aᵑ!a]`, but not `[a!ⁿda]`.
- At the edge of a word, a flagged `~`, `,` or `!` is mended with the rest. But a `~` or `,` may be a guess there too if it's just before a raised letter, `3`, `!` or `|`.
- A fix leaves the whole text composed (NFC), and takes away any brackets that it empties in a sound.

### Changes between neighbors

**Proved:** A feature is listed just when both sounds have it and differ in it. Its values are the words of their names, or a fixed word such as "plain". Nasality, airstream and a consonant's lips follow from the sound's letter, manner and marks. **Along the word** has the same values, and includes both neighbors of the chosen sound.

**Only tested:**

- Different things are given different words.
- The signs between two sounds are named beside the changes. Tab stops at those before the first sound and after the last, to show their names.

### The charts

**Proved:** A slot on the consonant chart is in color just when a consonant of the transcription has its voicing, place and manner. The first sound in that slot is found, and the chart has a row and a column for it.

**Only tested:**

- A slot in color shows its sound as the tile spells it, with the description as its tip and spoken label. Of several sounds in one slot it shows the chosen one, or else the first, which pressing it goes to. A sound made in two places, such as [w], is in both columns.
- The columns widen to fit. Where two symbols don't fit side by side, the voiced one goes below, and failing that the chart scrolls sideways. Whenever the choice or the text changes, it scrolls just enough to show the chosen sound, in the nearer of its places, and the page stays put.
- The vowel chart likewise shows a sound in color for each letter that the transcription uses, so [ɛ̃] is where ɛ would be. A diphthong is whole at both of its ends.
- The chosen vowel is drawn where its marks move it, at the end of a dashed line. If it would there cover any other letter, or another end of its diphthong, it stays put and an arrow shows the way. Lines go under the vowels in color, so each can be pressed.

### Searching Every sound

**Only tested:**

- A row is listed just when each word that you type is in its sound, precomposed or combining, or begins a word of its description, voicing, place or manner. In those four, capitals don't matter, and a word also begins after a hyphen or an opening bracket.
- No IPA letter stands for another, so c doesn't find ç, nor ə ɚ. No mark is ignored, so aː doesn't find ãː. But ã finds ã̰, since a mark above a letter and one below it may be typed in either order.
- **Copy the list** copies the rows that are listed, from every page.

### Lining up a comparison

The page shows the line-up that costs least, which isn't always what the writer meant. A column that's same, narrower or left out costs 0, and one that's missing from yours or extra in it costs 3. A different one costs 1 for each feature that **What changes** would list, and at least 1, plus 2 if only one of its sounds contains a vowel. Between equal totals, the first column where they part decides: a pair comes first, and then a reference sound alone. So in [atta] and [ata] it's the second t that's missing.

**Proved:**

- Nothing is compared if the reference has no sounds, or either text has over 500. Otherwise every sound of each is in exactly one column, whole and in order, and no column holds a stress mark.
- No other line-up costs less, or wins on equal totals, with **Broad reference** on or off.
- A text compared with itself has no difference and no note, whether precomposed or combining.

**Only tested:**

- The proofs leave out whether a sound contains a vowel, and the summary's counts.
- The reference is read as yours is, and has its own things to check. If a text is too long, the page says so, and still explains yours.
- A reference sound may be left out if it's the only sound in a pair of round brackets, whatever signs are with it. The summary then doesn't count it.
- A stress mark belongs to the first vowel or syllabic consonant after it in its word, and a tone to the last one before it. A pair that differs in stress, tone or both gets one note, which changes no cost and no count. Tone numbers are the same whether or not they're raised.
- Pressing a column says how it differs, and chooses your sound. The column also follows the chosen sound, and the arrow keys move along the columns while one has the focus. More than 40 columns scroll in a box.
- There's a gap before the first sound of each word of the reference, unless that's in the first column.

### When two sounds are the same

**Proved:** A pair is the same just when its descriptions and its contradictory marks agree, leaving aside the reference's optional marks that don't count. Any other pair has a difference to show.

**Only tested:**

- It doesn't matter what a description calls optional, nor which letter a contradictory mark is on. An unknown mark makes a difference, but a mark that's only overruled, as in [t̪͡ʃ], doesn't. Where no feature explains a difference, or a letter is unknown, the page gives both descriptions.
- An optional mark in the reference counts only against a sound that has it too, in any spelling, or built in as in ɚ and [n͡d]. So [iː(ː)] matches both [iː] and [iːː]. But [d(̥)] doesn't match your [t], which has no ring, though [d̥] does.
- If the reference's tied letters don't blend, as in a diphthong, and your sound has as many, that mark has to be on the same letter.
- Your optional marks count as your others do.

### Broad reference

**Proved:**

- With the switch off, no column is narrower. With it on, a pair that isn't the same is narrower just when it would be the same without the marks of yours that were found to be extra. It then costs 0, and no other cost changes.
- Only a known mark that isn't contradictory on its letter is ever found to be extra.
- Two sounds that are the same with the switch off are the same with it on, if they're still paired. In /ata/ and [at̚ta], your plain t is the same with it off, and extra with it on.

**Only tested:**

- The switch is off when a comparison opens, and changes nothing outside the comparison. Narrower columns are matches, and are counted beside the summary. Other pairs are explained as with the switch off, and notes go by your sounds as written.
- Your extra marks are all the known ones on your sound that the reference's sound doesn't have, even as optional ones. They may be optional, or built into a letter as in ɫ and ɚ, but ç is a letter of its own. In a diphthong they go vowel by vowel. A mark repeated on a letter is extra once the reference's have run out, so [iːː] is narrower than /iː/.
- Those marks are all set aside together. So [d̥ʰ], which leaves [d], is different from /t/, though [d̥] is the same and [tʰ] is narrower.
- A letter is never set aside. So [n͡d] is different from /d/, though [ⁿd] is narrower and is described alike.
- Nor is an unknown mark, optional or not, so your sound never matches one without it. [t͈] is different from /t/, and [t͈ʰ] is narrower than /t͈/.
- Nor are marks that are flagged as a contradiction, as in [ĭː], [bʼ] and [tʰ͡sʼ].

### Editing, Undo and links

**Only tested:**

- **Symbols** has the characters that a keyboard lacks, and types into the field last used. The examples and **Clear** change only yours.
- **Undo** covers both fields, every fix, the switch, and opening and closing the comparison. A run of typing is one step, until it erases or pastes over something that it added.
- Outside the two search boxes, Ctrl+Z and ⌘Z are **Undo**, and Ctrl+Shift+Z, Ctrl+Y and ⌘⇧Z are **Redo**. With nothing to undo or redo they change nothing. In a search box the keys undo only that box's typing, and may do nothing if you've typed in a field since.
- A field only gets back a text that it has held, and never one from the browser's own history. Undo in the browser's menus is **Undo**, when it's offered, and their Redo does nothing in a field.
- The texts are kept after the `#` of the address, so you can share them as a link. A comparison's is `#ref=…&ipa=…`, with `&broad=1` after it while the switch is on. One that begins `#ipa=` is all yours, whatever follows, and opens with no comparison.
- A link, Back or Forward shows what a fresh visit to that address would, and can be undone. A link's CR and CRLF line ends become LF.

## Limits

### In reading a transcription

- [fiᵊl], [ɹ̈] and [t̚͡ʃʰ] are called contradictions, and the " of /"kæt/ isn't flagged.
- A digit typed for a letter may be read as a tone, and then isn't flagged, as in /beɪ3/ and [a7a].
- [ᵑǃ] is called voiceless, and so is different from [ŋ͡ǃ], which is voiced.
- A raised letter takes no marks of its own. In [aⁿ̥t] both the ⁿ and its ring go to the vowel, and that's flagged.
- The mouth is a sketch. It shows place, openness, rounding, nasality and voicing, and not finer marks such as palatalization.

### In a comparison

- Different sounds can have one description, so [θ] and [s̪] are called the same.
- [t͡ʃ] doesn't match /tʃ/, nor [lˠ] /ɫ/, even with **Broad reference** on.
- A tone before its word, a downstep and intonation aren't compared. /ˈvlk/ and [ˈvl̩k] get a note on stress.
- A non-syllabic vowel takes stress and tone, so [ˈi̯a] and [ˈja] get two notes.
- A tone mark on a vowel isn't checked against tone letters. So against a broad /ma˥/, [mà] and [má] are both narrower, with the same note.
- A long line-up's box doesn't scroll to the chosen column.
- Comparing 500 sounds adds about 15 ms to a key press, drawing them up to 100 ms, and **Broad reference** 10 to 30 ms. If every sound has many marks it can take over a second, or about 3 with the switch on.

### In the browser

- After a press in **Symbols**, typing goes nowhere until you go back to the field. Its search goes by descriptions, so "glottal stop" finds nothing.
- A reload within 300 ms of an edit may lose that edit.
- The page has only been tried in Chromium, and it uses whichever IPA font the device has.

## The code

Everything is in site/src.

- ipa/ has the rules of reading, with no state or views. Start at transcription.stet: text is decomposed, classified (characters, brackets, suspicion), grouped (grouping), and described (parts, shared_voicing, phone, ties, naming, optional). review.stet finds the problems. reporting, feature_values, containing and shared_voicing_proof only serve the proofs.
- compare/ has the comparison's rules. Start at comparison.stet: pairs are priced (likeness, optional_marks, and for a broad reference extra_marks and narrower), lined up (line_up), and given their notes (prosody). sound_marks lists a sound's marks, variants caches it with some left off, and line_up_proof has lemmas.
- figures/ has the geometry of the charts, the mouth and the lanes.
- session.stet has the state, and app.stet and views/ draw it. analysis.stet works out what's shown of each field, and address.stet reads and writes the address.

A module's tests are in the .tests file of the same name. undo.tests has those of Undo, readme.tests the two examples above, and compare/model.tests a slow model of the line-up. The tests share picking.tests, helpers.tests, ipa/helpers.tests, ipa/samples.tests and compare/columns.tests. Scrolling the consonant chart needs Chromium, so page tests with many runs use `NoScrolling` from helpers.tests.

The page uses Stet's look, icons, tabs, tooltips, toasts, list_keys, extra/undo and extra/data_table. It leaves these, which might have fitted:

- extra/data_table, for the consonant chart, the lanes and the line-up, which are diagrams and can't be sorted.
- Its search box, which confuses IPA letters and ignores marks. ipa/sound_search.stet filters the table.
- extra/diff_view, which can't pair sounds by their features.
- widgets/combobox, since people pick symbols by eye and several in a row.
- widgets/shortcuts, since it leaves Ctrl+Z to a text field, and the only other keys are the two arrows.
