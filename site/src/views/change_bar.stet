// The features that change on the way into the chosen sound, or out of it if it's the first.
import ../ipa/changes { changes_between }
import ../ipa/tiles { signs_between }
import ../ipa/transcription { Sound }
import ../session
import ./change_list { ChangeList }

pub view ChangeBar() {
  live later = max(session.position, 1)

  first = session.sounds.get(@later - 1) else return
  second = session.sounds.get(@later) else return

  <NeighborChanges
    first={first}
    second={second}
    signs={signs_between(session.mine.transcription, first, second)}
  />
}

view NeighborChanges(first: Sound, second: Sound, signs: [Text]) {
  live changes = changes_between(first, second)

  <section class="panel changes" aria-label="What changes">
    <div class="pair">
      <span class="eyebrow">"What changes"</span>
      <h2 class="ipa">
        <span class={first.kind().name}>{first.spelling()}</span>
        " → "
        <span class={second.kind().name}>{second.spelling()}</span>
      </h2>
      if not signs.is_empty() { <small class="across">"across: {signs.join(", ")}"</small> }
    </div>
    <ChangeList differences={@changes.map(change => change.labeled())}/>
    if (first.phones + second.phones).any(phone => phone.articulation is none) {
      <p class="muted">"An unknown letter can only be compared by its marks."</p>
    } else if @changes.is_empty() {
      <p class="muted">"No feature changes."</p>
    }
  </section>
}
