// The field that a transcription is pasted into.
import ../session

pub view Editor() {
  <section class="editor">
    <textarea
      id="transcription"
      class="ipa"
      rows="1"
      aria-label="Transcription"
      placeholder="Paste a transcription"
      spellcheck="false"
      autocapitalize="off"
      autocomplete="off"
      value={session.text}
      on.input={session.type_text(value)}
    ></textarea>
  </section>
}
