// One sound: its name, and what each of its characters adds.
import ../ipa/glyphs { glyph }
import ../ipa/steps { Step, steps_of }
import ../ipa/transcription { Sound }

pub view SoundCard(sound: Sound) {
  live steps = steps_of(sound)

  <section class="panel sound {sound.kind().name}" aria-labelledby="sound-name">
    <header>
      <span class="symbol ipa">{sound.spelling()}</span>
      <h2 id="sound-name">{sound.name()}</h2>
    </header>
    <h3 class="eyebrow">"How it’s written"</h3>
    <ol class="steps">
      for i, step in @steps key i {
        <StepRow step={step} name_before={@steps.get(i - 1)?.name else ""}/>
      }
    </ol>
  </section>
}

view StepRow(step: Step, name_before: Str) {
  <li>
    <span class="character ipa">{glyph(step.character.typed)}</span>
    <div>
      <p>
        <b class="step-title">{step.title}</b> " " <span class="step-detail">{step.detail}</span>
      </p>
      if step.name != name_before and not step.name.is_empty() {
        <NameSoFar name={step.name} before={name_before}/>
      }
    </div>
  </li>
}

// The words that a step has brought into the name stand out.
view NameSoFar(name: Str, before: Str) {
  live old_words = before.replace(",", "").words().list().map(word => "{word}")

  <p class="so-far">
    for i, word in name.words().list() key i {
      if i > 0 { " " }
      if before.is_empty() or @old_words.has(word.trim_suffix(",")) {
        {word}
      } else {
        <mark>{word}</mark>
      }
    }
  </p>
}
