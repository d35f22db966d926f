// The consonant chart, with the chosen sound in its place.
import ../figures/consonant_grid { Slot, grid_for, is_impossible, slots_of, slots_used }
import ../ipa/articulation { Voicing }
import ../ipa/transcription { Sound }
import ../session
import ./chart_scrolling { ChartScrolling }

pub view ConsonantChart(sound: Sound) {
  live used = slots_used(session.sounds)
  live grid = grid_for(@used.keys())
  live chosen = slots_of(sound)

  task follow_choice {
    restart on session.position, session.mine.text

    await next_draw()
    ChartScrolling.show_chosen()
  }

  <section class="panel chart consonant">
    <h2 class="eyebrow" id="consonant-chart">"On the consonant chart"</h2>
    <div class="scroller" id="consonant-scroller">
      <table aria-labelledby="consonant-chart">
        <thead>
          <tr>
            <td class="corner"></td>
            for place in @grid.columns {
              <th scope="col" class.lit={@chosen.any(slot => slot.place == place)}>
                <span>{place.label}</span>
              </th>
            }
          </tr>
        </thead>
        <tbody>
          for manner in @grid.rows {
            is_lit = @chosen.any(slot => slot.manner == manner)
            <tr>
              <th scope="row" class.lit={is_lit}>{manner.label}</th>
              for place in @grid.columns {
                <td class.lit={is_lit or @chosen.any(slot => slot.place == place)}>
                  <div class="halves">
                    for voicing in Voicing.all {
                      slot = Slot { manner, place, voicing }
                      <SlotView
                        slot={slot}
                        shown={if @chosen.has(slot) { session.position } else { @used.get(slot) }}
                      />
                    }
                  </div>
                </td>
              }
            </tr>
          }
        </tbody>
      </table>
    </div>
    <p class="legend">
      "Voiceless sounds are on the left of each cell, and voiced on the right, or below if the two don’t fit. Those in color are in your transcription."
    </p>
  </section>
}

// `shown` is the index of the sound that has the slot. Only an unused slot shows the chart's
// letter.
view SlotView(slot: Slot, shown: Int?) {
  <span
    class="slot ipa"
    class.taken={shown is not none}
    class.impossible={is_impossible(slot.manner, slot.place, slot.voicing)}
  >
    if shown is some(index) {
      <SoundSymbol index={index}/>
    } else if slot.letter() is some(letter) {
      <span data-tip={slot.name()}>"{letter}"</span>
    }
  </span>
}

view SoundSymbol(index: Int) {
  sound = session.sounds.get(index) else return
  name = sound.name()

  if index == session.position {
    <b class="here" role="img" aria-label={name} data-tip={name}>{sound.spelling()}</b>
  } else {
    <button
      class="plain used"
      tabindex="-1"
      aria-label="Go to {name}"
      data-tip={name}
      on.click={session.select(index)}
    >
      {sound.spelling()}
    </button>
  }
}
