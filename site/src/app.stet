import site
import widgets/toasts
import widgets/tooltips
import ./ipa/transcription { Sound }
import ./session
import ./views/change_bar { ChangeBar }
import ./views/chart_scrolling { BrowserScrolling, ChartScrolling }
import ./views/comparison_panel { ComparisonPanel }
import ./views/consonant_chart { ConsonantChart }
import ./views/editor { Editor, undo_by_key }
import ./views/lane_table { LaneTable }
import ./views/mouth { Mouth }
import ./views/problem_list { ProblemList }
import ./views/sound_card { SoundCard }
import ./views/sound_table { SoundTable }
import ./views/strip { Strip, move_by_key }
import ./views/vowel_chart { VowelChart }

with ChartScrolling = BrowserScrolling {}

const config = site.Config { base: "./" }

view Page() {
  <main
    on.keydown={
      move_by_key(event)

      // The two fields listen for themselves, which leaves the search boxes their own undo.
      if not event.in_text_field { undo_by_key(event) }
    }
  >
    <header class="masthead">
      <h1>"Sound by Sound"</h1>
      <p>
        "Paste a transcription in the International Phonetic Alphabet, and see what every mark does."
      </p>
    </header>
    <Editor/>
    <Strip/>
    <ProblemList source={session.mine}/>
    if session.is_comparing {
      <ProblemList source={session.reference}/>
      <ComparisonPanel/>
    }
    <ChangeBar/>
    if session.sound is some(sound) {
      <div class="panels" id="explanation">
        <SoundCard sound={sound}/>
        <Mouth sound={sound}/>
        <Chart sound={sound}/>
      </div>
      <LaneTable/>
      <SoundTable/>
    } else {
      <p class="empty">"There are no sounds here yet. Paste a transcription, or try an example."</p>
    }
    <tooltips.Tooltips/>
    <toasts.ToastList/>
  </main>
}

view Chart(sound: Sound) {
  match sound.kind() {
    :consonant => <ConsonantChart sound={sound}/>
    :vowel => <VowelChart sound={sound}/>
    :unknown => <p class="panel empty">
      "A letter that isn’t in the IPA has no place on its charts."
    </p>
  }
}
