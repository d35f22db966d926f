// The vowel chart, with the chosen sound in its place.
import ../figures/vowel_space { Point, letter_point, plain_spot }
import ../ipa/articulation { Backness, Height, Vowel }
import ../ipa/letters { letters }
import ../ipa/phone { Phone }
import ../ipa/transcription { Sound }
import ../session

const rows = [Height.close, Height.close_mid, Height.open_mid, Height.open]
const columns = [Backness.front, Backness.central, Backness.back]

pub view VowelChart(sound: Sound) {
  live stops = sound.phones.filter_map(phone => letter_point(try phone.vowel(), phone.marks))

  <section class="panel chart vowel">
    <h2 class="eyebrow">"On the vowel chart"</h2>
    <svg viewBox="0 0 540 362" role="img" aria-label="Vowel chart, showing the {sound.name()}">
      <Frame/>
      for letter in letters key letter.symbol {
        if letter.articulation is :vowel(vowel) { <Letter symbol={letter.symbol} vowel={vowel}/> }
      }
      for i in 1..@stops.size {
        <Line class="glide" from={@stops[i - 1]} to={@stops[i]}/>
      }
      for i, phone in sound.phones key i { <Marker phone={phone} is_first={i == 0}/> }
    </svg>
    <p class="legend">
      "The chart maps the tongue’s highest point, with the lips to the left. In each pair, the rounded vowel is on the right."
    </p>
  </section>
}

view Frame() {
  for height in rows {
    start = plain_spot(height, :front).on_chart()
    <Line from={start} to={plain_spot(height, :back).on_chart()}/>
    <text class="axis" x="2" y={start.y}>{height.label}</text>
  }
  for backness in columns {
    top = plain_spot(:close, backness).on_chart()
    <Line from={top} to={plain_spot(:open, backness).on_chart()}/>
    <text class="axis" text-anchor="middle" x={top.x} y="16">{backness.label}</text>
    for height in rows {
      dot = plain_spot(height, backness).on_chart()
      <circle class="dot" cx={dot.x} cy={dot.y} r="3"/>
    }
  }
}

view Line(from: Point, to: Point, ...line) {<line x1={from.x} y1={from.y} x2={to.x} y2={to.y} .../>}

view Letter(symbol: Char, vowel: Vowel) {
  live point = letter_point(vowel, [])
  live first_use = session.transcription.sounds.find_where(
    sound => sound.phones.any(phone => phone.letter == symbol)
  )

  // Clicking a letter is only a shortcut for the mouse. The keyboard goes by the tiles.
  <g
    class="letter ipa"
    role="presentation"
    class.used={@first_use is not none}
    data-tip="{vowel.height.label} {vowel.backness.label} {vowel.rounding.name}"
    on.click={if @first_use is some(index) { session.select(index) }}
  >
    <circle cx={@point.x} cy={@point.y} r="14"/>
    <text x={@point.x} y={@point.y}>"{symbol}"</text>
  </g>
}

// A dashed line leads from where the letter is to where its marks have moved it.
view Marker(phone: Phone, is_first: Bool) {
  vowel = phone.vowel() else return
  home = letter_point(vowel, [])
  point = letter_point(vowel, phone.marks)

  if home != point { <Line class="shift" from={home} to={point}/> }
  <g class="marker ipa" class.later={not is_first}>
    <circle cx={point.x} cy={point.y} r="18"/>
    <text x={point.x} y={point.y}>"{phone.letter}"</text>
  </g>
}
