// The transcription, cut into a tile for each sound.
import icons { Icon }
import widgets/list_keys
import ../ipa/tiles { Tile, words_of }
import ../session

pub view Strip() {
  live words = words_of(session.mine.transcription)

  <section class="strip" aria-label="Sounds">
    <div class="words" id="words">
      for i, word in @words key i {
        <div class="word">
          for j, tile in word key j { <TileView tile={tile}/> }
        </div>
      }
    </div>
    if session.count > 0 { <Stepper/> }
  </section>
}

view TileView(tile: Tile) {
  match tile {
    :sound(index) => <SoundTile index={index}/>
    :sign(text, label, at) => <span
      class="sign ipa"
      class.flagged={session.flagged.has(at)}
      role="img"
      aria-label={label}
      data-tip={label}
      tabindex={if not is_between_sounds(at) { 0 }}
    >
      {text}
    </span>
    :stray(text) => <span class="stray ipa" data-tip="a mark with no letter">{text}</span>
  }
}

// A sign there is named beside the changes. Any other is only named by its tip, so Tab stops at it.
fn is_between_sounds(at: Size) -> Bool {
  0 < session.mine.transcription.sounds_before(at) < session.count
}

view SoundTile(index: Int) {
  live is_current = index == session.position

  sound = session.sounds.get(index) else return

  <button
    id="sound-{index}"
    class="plain tile ipa {sound.kind().name}"
    class.flagged={sound.piece.characters.any(character => session.flagged.has(character.at))}
    aria-label="Sound {index + 1}: {sound.name()}"
    aria-current={if @is_current { "true" }}
    tabindex={if @is_current { 0 } else { -1 }}
    on.click={session.select(index)}
  >
    {sound.spelling()}
  </button>
}

view Stepper() {
  <div class="stepper">
    <button
      class="icon"
      aria-label="Previous sound"
      disabled={session.position == 0}
      on.click={move(:previous)}
    >
      <Icon name={icons.chevron_left}/>
    </button>
    <span class="counter" role="status">"Sound {session.position + 1} of {session.count}"</span>
    <button
      class="icon"
      aria-label="Next sound"
      disabled={session.position == session.count - 1}
      on.click={move(:next)}
    >
      <Icon name={icons.chevron_right}/>
    </button>
  </div>
}

fn move(to: list_keys.Move) {
  if session.count == 0 { return }
  index = list_keys.item_after(to, session.position, session.count, :stop, _ => true) else return
  session.select(index)
}

// The left and right arrows move along the word from anywhere but a text field.
pub fn move_by_key(event: KeyEvent) {
  if event.in_text_field or event.alt or event.ctrl or event.meta { return }
  if event.key is not "ArrowLeft" | "ArrowRight" { return }
  event.prevent_default()
  move(if event.key == "ArrowLeft" { :previous } else { :next })
  Window.focus("sound-{session.position}")
}
