// The consonant chart, with the chosen sound in its place.
import ../figures/consonant_grid { Slot, grid_for, is_impossible, slots_of, slots_used }
import ../ipa/articulation { Voicing }
import ../ipa/transcription { Sound }
import ../session

pub view ConsonantChart(sound: Sound) {
  live used = slots_used(session.transcription.sounds)
  live grid = grid_for(@used.keys())
  live chosen = slots_of(sound)

  <section class="panel chart consonant">
    <h2 class="eyebrow" id="consonant-chart">"On the consonant chart"</h2>
    <table aria-labelledby="consonant-chart">
      <thead>
        <tr>
          <td class="corner"></td>
          for place in @grid.columns {
            <th scope="col" class.lit={@chosen.any(slot => slot.place == place)}>
              <span>{place.label}</span>
            </th>
          }
        </tr>
      </thead>
      <tbody>
        for manner in @grid.rows {
          is_lit = @chosen.any(slot => slot.manner == manner)
          <tr>
            <th scope="row" class.lit={is_lit}>{manner.label}</th>
            for place in @grid.columns {
              <td class.lit={is_lit or @chosen.any(slot => slot.place == place)}>
                for voicing in Voicing.all {
                  slot = Slot { manner, place, voicing }
                  <SlotView
                    slot={slot}
                    first_use={@used.get(slot)}
                    chosen={if @chosen.has(slot) { sound.spelling() } else { none }}
                  />
                }
              </td>
            }
          </tr>
        }
      </tbody>
    </table>
    <p class="legend">
      "Voiceless sounds are on the left of each cell, and voiced on the right. Those in color are in your transcription."
    </p>
  </section>
}

view SlotView(slot: Slot, first_use: Int?, chosen: Text?) {
  live letter = slot.letter().map(symbol => "{symbol}")

  <span class="slot ipa" class.impossible={is_impossible(slot.manner, slot.place, slot.voicing)}>
    if chosen is some(spelling) {
      <b class="here" data-tip={slot.name()}>{spelling}</b>
    } else if first_use is some(index) {
      <button
        class="plain used"
        tabindex="-1"
        aria-label="Go to {slot.name()}"
        data-tip={slot.name()}
        on.click={session.select(index)}
      >
        {@letter else "•"}
      </button>
    } else if @letter is some(letter) {
      <span data-tip={slot.name()}>{letter}</span>
    }
  </span>
}
