import site
import widgets/tooltips
import ./session
import ./views/change_bar { ChangeBar }
import ./views/consonant_chart { ConsonantChart }
import ./views/editor { Editor }
import ./views/problem_list { ProblemList }
import ./views/sound_card { SoundCard }
import ./views/strip { Strip, move_by_key }

const config = site.Config { base: "./" }

view Page() {
  <main on.keydown={move_by_key(event)}>
    <header class="masthead">
      <h1>"Sound by Sound"</h1>
      <p>
        "Paste a transcription in the International Phonetic Alphabet, and see what every mark does."
      </p>
    </header>
    <Editor/>
    <Strip/>
    <ProblemList/>
    <ChangeBar/>
    if session.sound is some(sound) {
      <div class="panels">
        <SoundCard sound={sound}/>
        if sound.phones.any(phone => phone.consonant() is not none) {
          <ConsonantChart sound={sound}/>
        }
      </div>
    } else {
      <p class="empty">"There are no sounds here yet. Paste a transcription, or try an example."</p>
    }
    <tooltips.Tooltips/>
  </main>
}
