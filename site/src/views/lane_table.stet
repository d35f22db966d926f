// Every feature along the word at once. A bar runs on for as long as its feature holds.
import ../figures/lanes { Entry, lanes_of, stretch_around }
import ../session

pub view LaneTable() {
  if session.count < 2 { return }

  sounds = session.sounds
  stretch = stretch_around(session.position, session.count)

  <section class="panel lanes {sounds[session.position].kind().name}">
    <h2 class="eyebrow" id="lanes">
      "Along the word"
      if stretch.to - stretch.from < session.count {
        ": sounds {stretch.from + 1} to {stretch.to} of {session.count}"
      }
    </h2>
    <table aria-labelledby="lanes">
      <thead>
        <tr>
          <td class="corner"></td>
          for index in stretch.from..stretch.to {
            <th
              scope="col"
              class={sounds[index].kind().name}
              data-distance={steps_from_chosen(index)}
            >
              <button
                class="plain ipa"
                tabindex="-1"
                aria-current={if index == session.position { "true" }}
                on.click={session.select(index)}
              >
                {sounds[index].spelling()}
              </button>
            </th>
          }
        </tr>
      </thead>
      <tbody>
        for lane in lanes_of(sounds, stretch) {
          <tr>
            <th scope="row">{lane.feature.label}</th>
            for i, entry in lane.entries key i { <Cell entry={entry} index={stretch.from + i}/> }
          </tr>
        }
      </tbody>
    </table>
    <p class="legend">
      "A new bar begins wherever a feature changes. The changes on either side of the chosen sound are yellow."
    </p>
  </section>
}

// A narrow screen only has room for the sounds that are nearest to the chosen one.
fn steps_from_chosen(index: Int) -> Int { min(3, (index - session.position).abs()) }

view Cell(entry: Entry, index: Int) {
  live is_beside = index == session.position or index == session.position + 1

  <td data-distance={steps_from_chosen(index)} class.current={index == session.position}>
    match entry {
      :absent => <span class="sr-only">"doesn’t apply"</span>
      :opens(value) => <span class="bar">{value}</span>
      :changes(value) => <span class="bar change" class.near={@is_beside}>{value}</span>
      :holds(value) => <span class="bar held">{value}</span>
    }
  </td>
}
