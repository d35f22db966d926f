# Sound by Sound

A web page that explains a transcription in the International Phonetic Alphabet. It groups the text into sounds, and for each one shows what every mark adds, how the mouth makes it, where it is on the consonant or vowel chart, and which features change from its neighbor. It points out contradictory marks, and ordinary characters that only look right, such as a colon typed for the length sign.

Paste a transcription or choose an example. Move along it by clicking a tile, or with the left and right arrow keys. **Symbols** has the characters that a keyboard lacks, and every fix can be undone. The text is kept after the `#` of the address, so you can share it as a link. There's no server, and nothing is sent anywhere. **Compare** lines your transcription up with a teacher's or a dictionary's, and its **Broad reference** switch lets your narrow one match.

    stet run --watch    # serves it at http://127.0.0.1:8080
    stet test           # runs the tests, some of them in Chromium
    stet prove          # proves the claims
    stet release        # writes the site to site/dist

It's written in Stet, whose pages are experimental. It has only been tried in Chromium, and it uses whichever IPA font the device has.

## The rules that it keeps

The proofs hold for any text, but all of them leave out these things, which are only tested:

- **The phonetics itself.** That's which characters are letters, marks or lookalikes, what each one means, and most of which marks contradict each other or don't suit a letter.
- **What you see and press.** The proofs cover what the page works out, and not the tiles, charts, tables, wording, fixes, searches, Undo or the address. They don't rule out a crash either.

Below, a *blend* is tied letters that are described as one consonant, such as [t͡ʃ]. To *flag* something is to put it in the list of things to check.

### Reading a transcription

| Rule | Proved | Only tested |
|-|-|-|
| Letters joined by a tie bar are one sound. | A sound never ends between a tie bar and the letter after it, even with marks between them. Each letter after a sound's first needs a tie bar. | The name that tied letters get. |
| Stress marks and tones never count as sounds. | No sound is ˈ or ˌ, or has one in it. | Reading an apostrophe or a comma as stress, and all about tones. |
| Round brackets around marks, as in [bi(ː)n], change no sound's features, nor the number of sounds. | Once such brackets are found, every other character is read just as it would be without them. | Finding them, that the sounds and their flags then come out the same, and which marks are called optional. |
| Precomposed and combining spellings are described alike. | Two spellings that Unicode counts as the same, such as ẽ in one character or in two, are read exactly alike. | That ɚ, ɝ, ɫ and ʧ, which Unicode doesn't take apart, are described as their longer spellings are. |
| An unknown mark stays visible, and in its sound. | Every character is kept, in order. A mark stays with the sound before it, unless it's a raised one that goes to the next letter, as in [aʰt]. Each character of a sound gets a step in the explanation. Each unknown mark is in the sound's name, and is flagged. | A cedilla in a sound that has a c, since it may be part of ç. |
| A known mark is never lost in silence. | Each one in a sound is shown by the description, or else flagged. On a letter that isn't in a blend, it's shown unless it's contradictory. | What counts as showing it, such as a dental place for the dental mark, and which of two tied letters it's on. |
| Contradictory marks on one letter aren't applied. | A mark is applied only if it suits its letter, and none of that letter's other marks contradicts it. No letter or blend is described with two marks that contradict each other, as both voiceless and breathy or creaky, or as a voiced ejective. An ejective mark is never applied to an implosive or a glottal letter. | Where a mark moves its letter to on the chart, and that the finished name says nothing more. |
| Contradictions are flagged. | These are flagged as contradictions: two marks that contradict each other on a letter, a mark that doesn't suit its letter, and ˈ next to ˌ. So is a consonant whose marks contradict those of the IPA letter that's tied after it, as in [tʰ͡sʼ]. That last rule leaves out marks that only move a letter on the chart, so [d̬͡ʒ̊] gets just notes. A sound with none of these is never said to have a contradiction. | Which tie bar is pointed out. |
| Lookalikes are caught. | Every lookalike that the page knows is flagged, apart from `,` `!` `~` `\|` and `3`, which have uses of their own. Nothing is read as another character without being flagged, and a colon is always read as ː. **Fix lookalikes** swaps only those that the page is sure of. Inside a word it's never sure of a `~` or `,`, nor of a `!` unless that's found to have a mark or a tie bar. | When those five are flagged, finding the mark or tie bar of a `!`, which other lookalikes the page is sure of, and its guesses at the rest. |
| One voicing mark never changes the place or the manner of an affricate or a double articulation. | If only one of its two letters has voicing marks, they still blend with the same place and manner. The blend shows each of those marks that isn't contradictory. The exception is a ring that lets an ejective mark apply, where that contradicts a mark on the other letter, as in [dʰ͡ʒ̊ʼ]. | Which letters make such a pair, that the page puts each sound through this rule, and a pair that's tied to a third letter. |
| Every symbol in color on the consonant chart is a sound of the transcription, and pressing it goes to that sound. | A spot on the chart is picked out just when a consonant of the transcription has its voicing, place and manner. The first sound in that spot is found, and the chart has a row and a column for it. | That the chosen sound is shown in place of the first. |
| The changes between neighbors are complete, and agree with their descriptions. | A feature is listed just when both sounds have it and differ in it. Its values are the words of their names, or a fixed word such as "plain". Nasality, airstream and a consonant's lips follow from the sound's letter, manner and marks. **Along the word** has the same values, and includes both neighbors of the chosen sound. | That different things are given different words. |
| The worst things to check come first. | The list is in that order, which matters since the page shows 50 at a time. | |

### Comparing two transcriptions

| Rule | Proved | Only tested |
|-|-|-|
| Every sound of each text is in exactly one column, whole and in order. | This holds for a reference of 1 to 500 sounds and a text of yours of up to 500. Other sizes aren't compared. A column never holds a stress mark. | |
| No other line-up costs less. | This holds for the costs and the rule on equal totals under Limits, with **Broad reference** on or off. | Which sounds may be left out, whether a sound contains a vowel, and the summary's counts. |
| Two sounds are the same if they're described alike. | A pair is called the same just when its descriptions and its contradictory marks agree, leaving aside the reference's optional marks that don't count. Any other pair has a difference to show. Different sounds can have one description, so [s̪] is called the same as [θ]. | Which optional marks count, and taking the others off. That an unknown mark makes a difference. |
| **Broad reference** lets a pair match if it would be the same without your extra marks. | With the switch off, no column is narrower. With it on, a pair that isn't the same is narrower just when it would be the same without the marks that were found to be extra. It then costs 0, and no other cost changes. Only a known mark that isn't contradictory on its letter is ever found to be extra. | Finding the extra marks, and taking them off. That a sound of yours with an unknown mark never matches one without it, with the switch on or off. That marks which contradict each other across a tie bar stay, and that the switch changes nothing outside the comparison. |
| Two sounds that are the same with the switch off are the same with it on. | This holds whenever the two are in one column. But the switch can change which sounds are paired. In /ata/ and [at̚ta], your plain t is the same with it off, and extra with it on. | |
| A text compared with itself has no difference and no note. | Every column is the same and has no note, even if one spelling is precomposed and the other combining. | Which sound a stress mark or a tone belongs to, and every note between two texts that differ. |

The mouth is a sketch: it shows place, openness, rounding, nasality and voicing, and not finer marks such as palatalization.

## Limits

- [ɡ͡ǃʼ] is a voiced click, with a note that its ejective mark isn't in the description. Nothing is described as both voiced and ejective.
- [ᵑǃ] is called voiceless, and so is different from [ŋ͡ǃ], which is voiced.
- A digit typed for a letter may be read as a tone, and then isn't flagged, as in /beɪ3/ and [a7a].
- [t͡ʃ̚] is a contradiction, since an affricate's friction is its release. [t̚͡ʃ] is accepted.
- In [dʰ͡ʒ̊ʼ] the rule on opposite marks wins over the rule on one voicing mark, so the letters stay apart and are flagged as a contradiction. [d̥͡ʒ̤] gets only a note, as [d͡ʃ] does.
- A raised letter takes no marks of its own. In [aⁿ̥t] both the ⁿ and its ring go to the vowel, and that's flagged.
- The ˀ of [ma˧(ˀ)˥] is out of place, since it isn't straight after a tone letter and has no sound to go to. So is the ˀ of [ma2ˀ5], since a ˀ doesn't join a tone number.
- A non-syllabic vowel takes stress and tone as any vowel does. So the stress of [ˈi̯a] is on i̯, and comparing it with [ˈja] gives two notes.
- A reference's [d(̥)] doesn't match your [t], though [d̥] does. An optional mark only counts against a sound that has it too, and t has no ring.
- Your [d̥ʰ] is different from a broad /t/, though [d̥] is the same and [tʰ] is narrower. The ring is set aside along with the ʰ, which leaves [d].
- Your [n͡d] is different from a broad /d/, though [ⁿd] is narrower and is described alike. Only marks are set aside, and n is a letter.
- A tone mark on a vowel isn't checked against tone letters. So [mà] and [má] are both narrower than a broad /ma˥/, with the same note.
- A comparison shows the line-up that costs least, which isn't always what the writer meant. A same, narrower or left-out column costs 0, and a missing or extra one 3. A different one costs 1 for each feature that **What changes** would list, and at least 1, plus 2 if only one of its sounds contains a vowel. Between equal totals, the first column where they part decides: a pair comes first, and then a reference sound alone. So in [atta] and [ata] it's the second t that's missing.
- Each text of a comparison may have 500 sounds. Beyond that the page says that it's too long to compare, and explains yours as usual. Comparing two passages of that size adds about 15 ms to a key press, and drawing the columns up to 100 ms more. It can take over a second if every sound of the reference has many optional marks. **Broad reference** adds about 10 ms against a broad passage, and 30 ms against a narrow one. With it on, a key takes about 3 seconds if each sound of yours has a dozen marks, and each of the reference its own choice of about six.
- Undo in the browser's own menus does what **Undo** does, when the browser offers it. Their Redo does nothing in a field, so use the button or the keys.
- A reload within 300 ms of an edit may lose that edit.
- After a press in **Symbols**, typing goes nowhere until you go back to the field. Its search goes by descriptions, so "glottal stop" finds nothing.
- [t͡ʃ] doesn't match /tʃ/, nor [lˠ] /ɫ/, even with **Broad reference** on.
- A tone before its word, a downstep and intonation aren't compared. /ˈvlk/ and [ˈvl̩k] get a note on stress.
- [fiᵊl], [ɹ̈] and [t̚͡ʃʰ] are called contradictions, and the " of /"kæt/ isn't flagged.
- A long line-up's box doesn't scroll to the chosen column.

## Comparing with a reference

- **Compare** opens the Reference field, which is read by the same rules as yours, and has its own things to check. Symbols types into the field last used. Examples and Clear change only yours. Undo covers both fields, the switch, and opening and closing the comparison. While the reference has no sounds, nothing is compared.
- The address of a comparison is `#ref=…&ipa=…`, with `&broad=1` after it while the switch is on. One that begins `#ipa=` is all yours, whatever follows, and opens with no comparison.
- Each column is same, narrower, different, missing from yours, extra in yours, or left out. Pressing one says how it differs and chooses your sound. The column also follows the chosen sound, and the arrow keys move along the columns while one has the focus. More than 40 columns scroll in a box.
- There's a gap between two columns wherever the second has the first sound of a word of the reference. That includes its first word, if extra sounds of yours come before it.
- Two sounds are the same if their descriptions agree, apart from what's called optional, and they have the same contradictory marks, on whichever of their letters. A mark that's only overruled, as in [t̪͡ʃ], makes no difference. Where no feature explains a difference, or a letter is unknown, the page gives both descriptions.
- An optional mark in the reference counts only against a sound that has that mark too, in any spelling, or built in as in ɚ and [n͡d]. If the reference's tied letters don't blend, as in a diphthong, and your sound has as many, it has to be on the same letter. [iː(ː)] matches both [iː] and [iːː]. An optional mark of yours counts as any other of yours does.
- The switch **Broad reference** is off when a comparison opens. With it on, a pair that would be different is narrower if it would be the same with your extra marks set aside. It then counts as a match, and the number of such columns is beside the summary. Every other pair is priced and explained as with the switch off. Notes on stress and tone go by your sounds as you wrote them.
- Your extra marks are all the known ones on your sound that the reference's sound doesn't have, even as optional ones. They may be optional, or built into a letter as in ɫ and ɚ, but ç is a letter of its own. In a diphthong they go vowel by vowel, as optional marks do. A mark that you repeat on a letter is extra once the reference's have run out, so [iːː] is narrower than /iː/.
- An unknown mark of yours is never set aside, optional or not, since the page can't tell that it's a mere detail. So [t͈] is different from /t/, and [t͈ʰ] is narrower than /t͈/.
- Marks that the page flags as a contradiction are never set aside, whether they clash on a letter as in [ĭː], don't suit it as in [bʼ], or clash across a tie bar as in [tʰ͡sʼ].
- A reference sound may be left out if it's the only sound in a pair of round brackets, whatever signs are in there with it. It then isn't counted in the summary.
- A stress mark belongs to the first vowel or syllabic consonant after it in its word, and a tone to the last one before it. Only a space or a line end ends a word. A pair that differs in stress, tone or both gets one note, which changes no cost and no count. Tone numbers are the same whether or not they're raised.

## Where the brief was silent

- Letters without a tie bar are separate sounds, so [tʃ] and [aɪ] are two each. A tie bar doesn't reach across a stress mark or a space, and is flagged there.
- If two tied letters would make an affricate or a double articulation without their voicing marks (voiceless, voiced, breathy or creaky), and only one of them has such a mark, it counts for the whole sound. So [d͡ʒ̊], [d̥͡ʒ] and [ʤ̊] are each a voiceless postalveolar affricate. Letters stay apart if their voicing differs with no mark, as in [d͡ʃ], or if they have opposite marks, as in [d̬͡ʒ̊].
- An ejective mark on such a pair goes by the whole sound's voicing. So [d̥͡ʒʼ] is an ejective, and [t̬͡sʼ] is an affricate with a contradiction, as [t͡s̬ʼ] is.
- When two marks on a letter contradict each other, neither is applied. Both stay in view, with a button to remove either. Each such pair has a line of its own. If they're on two tied letters, each letter keeps its mark, and the tie is flagged.
- When tied letters blend into one consonant, one of them may decide its place or its voicing. A mark that this overrules gets a note, and isn't in the description. So [t̪͡ʃ] is a voiceless postalveolar affricate with a note on its dental mark, and [n̥͡d] has one on its ring. A breathy, creaky or ejective mark is overruled along with its letter's voicing, as in [n̤͡t]. A mark that the blend bears out, as in [t̠͡ʃ], gets no note.
- A lookalike is described as what it resembles, and flagged. If it could be two things, as in `k'a`, the page says what it guessed, and leaves it out of **Fix lookalikes**. That includes an apostrophe after any sound that could be an ejective, or with no sound after it.
- A flagged `~`, `,` or `!` is only a guess when there's a sound somewhere before it and somewhere after it in its word, as in `[ˈkɑfi~ˈkɔfi]`, `[ma˥,ma˧˥]` and `[á!má]`. Only a space or a line end ends a word. The exception is a `!` with a mark or a tie bar in its own sound, as in `[ŋ͡!a]` and `[aᵑ!a]`, but not `[a!ⁿda]`. A guess is still read as what it resembles, and flagged, with its own button.
- At the edge of a word those three are mended with the rest. But a `~` or `,` may be a guess there too if it's just before a raised letter, `3`, `!` or `|`, which may or may not begin a sound.
- A `3`, `!` or `|` that has a mark or a tie bar is taken for a lookalike, unless it's a 3 after another digit.
- A raised ʰ or ⁿ belongs to the next letter at the start of a word or syllable, and before a consonant when it can't be the last sound's release, as in [aʰt] and [aⁿd].
- Round brackets that hold nothing but marks, known or not, make those marks optional. They go to the sound that they'd go to without the brackets, whose tile keeps the brackets and whose name ends as in "(optionally long)". A mark that's unknown or left out of the description is only pointed to, as in "(optional mark ʳ)". Marks with no sound to go to are out of place.
- Such brackets may hold others, as in [k(ʷ(ʰ))]. Each bracket goes with its nearest mark, so [a(ːʰ)t] has the tiles `a(ː` and `ʰ)t`. A lookalike counts as a mark where it would be read as one, so the apostrophe is optional in `k(')a`, and is stress in `(')a`. Any other brackets are signs.
- A ˀ straight after a tone letter is part of that tone, unless a letter follows it at once. So [ma˧ˀ˥] has a glottalized rising tone, and [ma˥ˀta] a preglottalized t.
- Tone letters and tone numbers belong to the syllable, and aren't sounds. A letter that isn't in the IPA still counts as a sound. Its name has its marks, but it has no place, manner, height or lips to compare.
- A name lists a letter's unknown marks in the order of their code points.
- A slot in color on the consonant chart shows a sound of the transcription, spelled as on its tile, with its description as the tip and the spoken label. Of several sounds in one slot it shows the chosen one, or else the first, which pressing it goes to. A sound made in two places, such as [w], is in both columns.
- The vowel chart does the same for each letter that the transcription uses, so [ɛ̃] is in color where ɛ would be. A diphthong is whole at both of its ends.
- The chosen vowel is drawn where its marks move it, at the end of a dashed line. If it would there cover another letter, in color or not, or another end of its diphthong, it stays on its own letter and an arrow beside it shows the way. Lines go under the vowels in color, so each can be read and pressed.
- The consonant chart's columns widen to fit those symbols. Where two in a cell don't fit side by side, the voiced one goes below, and if that's not enough the chart scrolls sideways. Whenever the choice or the text changes, it scrolls as far as it takes to show the chosen sound, in the nearer of its places, and the page stays put.
- Searching **Every sound** lists a row just when each word that you type is in its sound, precomposed or combining, or begins a word of its description, voicing, place or manner. In those four, capitals don't matter, and a word also begins after a hyphen or an opening bracket. **Copy the list** copies the rows that are listed, from every page.
- In that search no IPA letter stands for another, so c doesn't find ç, nor ə ɚ. No mark is ignored, so aː doesn't find ãː. But ã finds ã̰, since a mark above a letter and one below it may be typed in either order.
- A link, Back or Forward shows what a fresh visit to that address would, and can be undone. A link's CR and CRLF line ends become LF, as they do in the field.
- Everywhere but in the two search boxes, Ctrl+Z and ⌘Z do just what **Undo** does, and Ctrl+Shift+Z, Ctrl+Y and ⌘⇧Z just what **Redo** does. With nothing to undo or redo they change nothing. The browser's own history never changes a field, so a field only gets back a text that it has held. In a search box the keys undo only that box's typing, and may do nothing if you've typed in a field since.
- A run of typing is one step of Undo, until it erases or pastes over something that it added.
- Tab stops at the signs before the first sound and after the last, to show their names. The others are named beside the changes.
- A fix leaves the whole text in composed form (NFC), which reads the same. It takes away any brackets that it empties in a sound.

## The code

- site/src/ipa/ has the rules, with no state or views. Start at transcription.stet: text is decomposed, classified (brackets, characters), grouped (grouping), and described (parts, shared_voicing, phone, ties, naming, optional). review.stet finds the problems. reporting.stet and feature_values.stet define what the claims ask of the problems and the changes, and containing.stet and shared_voicing_proof.stet have lemmas. None of those four is built into the page.
- site/src/compare/ has the comparison's rules. Start at comparison.stet: pairs are priced (optional_marks, likeness, and for a broad reference extra_marks and narrower), lined up (line_up), and given their notes (prosody). line_up_proof.stet has lemmas, and model.tests a slow model that tries every line-up.
- site/src/figures/ has the geometry of the charts, the mouth and the lanes.
- site/src/session.stet has the state, and site/src/views/ draws it. Scrolling the consonant chart needs Chromium, so page tests with many runs use `NoScrolling` from helpers.tests.

The page uses Stet's look, icons, tabs, tooltips, toasts, list_keys, extra/undo and extra/data_table. It leaves these, which might have fitted:

- extra/data_table, for the consonant chart, the lanes and the line-up. They're diagrams whose rows and columns have a fixed meaning, and can't be sorted.
- extra/data_table's search box, for **Every sound**. It takes one IPA letter for another and ignores marks, so the table is filtered by ipa/sound_search.stet.
- extra/diff_view, for the comparison. It compares lines and words of text, and can't pair sounds by their features.
- widgets/combobox, for finding a symbol. People pick symbols by eye and several in a row, so the search filters a grid of keys that stays open.
- widgets/shortcuts, since it leaves Ctrl+Z to a text field, and the only other keys are the two arrows.
