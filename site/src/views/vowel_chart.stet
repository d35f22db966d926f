// The vowel chart, with the chosen sound in its place.
import unicode
import ../figures/vowel_space { Point, letter_point, plain_spot }
import ../ipa/articulation { Backness, Height, Vowel }
import ../ipa/letters { letters }
import ../ipa/phone { Phone }
import ../ipa/transcription { Sound }
import ../session

const rows = [Height.close, Height.close_mid, Height.open_mid, Height.open]
const columns = [Backness.front, Backness.central, Backness.back]

pub view VowelChart(sound: Sound) {
  live stops = sound.phones.filter_map(phone => letter_point(try phone.vowel(), phone.marks))

  <section class="panel chart vowel">
    <h2 class="eyebrow">"On the vowel chart"</h2>
    <svg viewBox="0 0 540 362" role="img" aria-label="Vowel chart, showing the {sound.name()}">
      <Frame/>
      for letter in letters key letter.symbol {
        if letter.articulation is :vowel(vowel) {
          <Letter symbol={letter.symbol} vowel={vowel} chosen={sound}/>
        }
      }
      for i in 1..@stops.size {
        <Line class="glide" from={@stops[i - 1]} to={@stops[i]}/>
      }
      for i, phone in sound.phones key i {
        <Marker sound={sound} phone={phone} is_first={i == 0}/>
      }
    </svg>
    <p class="legend">
      "The chart maps the tongue’s highest point, with the lips to the left. In each pair, the rounded vowel is on the right. Those in color are in your transcription."
    </p>
  </section>
}

view Frame() {
  for height in rows {
    start = plain_spot(height, :front).on_chart()
    <Line from={start} to={plain_spot(height, :back).on_chart()}/>
    <text class="axis" x="2" y={start.y}>{height.label}</text>
  }
  for backness in columns {
    top = plain_spot(:close, backness).on_chart()
    <Line from={top} to={plain_spot(:open, backness).on_chart()}/>
    <text class="axis" text-anchor="middle" x={top.x} y="16">{backness.label}</text>
    for height in rows {
      dot = plain_spot(height, backness).on_chart()
      <circle class="dot" cx={dot.x} cy={dot.y} r="3"/>
    }
  }
}

view Line(from: Point, to: Point, ...line) {<line x1={from.x} y1={from.y} x2={to.x} y2={to.y} .../>}

// A letter that the transcription uses gives way to the first sound that has it. If the chosen
// sound has it, that one's marker stands for it.
view Letter(symbol: Char, vowel: Vowel, chosen: Sound) {
  live point = letter_point(vowel, [])
  live first_use = session.transcription.sounds.find_where(sound => has_letter(sound, symbol))

  if @first_use is some(index) and not has_letter(chosen, symbol) {
    sound = session.transcription.sounds[index]

    // Clicking it is only a shortcut for the mouse. The keyboard goes by the tiles.
    <g
      class="letter ipa used"
      role="presentation"
      data-tip={sound.name()}
      on.click={session.select(index)}
    >
      <Disc text={sound.spelling()} at={@point} radius={14}/>
    </g>
  } else {
    <g
      class="letter ipa"
      data-tip="{vowel.height.label} {vowel.backness.label} {vowel.rounding.name}"
    >
      <Disc text="{symbol}" at={@point} radius={14}/>
    </g>
  }
}

fn has_letter(sound: Sound, symbol: Char) -> Bool {
  sound.phones.any(phone => phone.letter == symbol)
}

// A dashed line leads from where the letter is to where its marks have moved it.
view Marker(sound: Sound, phone: Phone, is_first: Bool) {
  vowel = phone.vowel() else return
  home = letter_point(vowel, [])
  point = letter_point(vowel, phone.marks)

  if home != point { <Line class="shift" from={home} to={point}/> }
  <g class="marker ipa" class.later={not is_first} data-tip={sound.name()}>
    <Disc text={sound.spelling()} at={point} radius={18}/>
  </g>
}

// The nearest letters are 40 apart, so a disc grows no wider, and a long spelling is squeezed to
// fit.
view Disc(text: Str, at: Point, radius: Int) {
  width = text.char_list().count(symbol => unicode.mark_category(symbol) is none)

  <circle cx={at.x} cy={at.y} r={if width > 1 { 20 } else { radius }}/>
  <text x={at.x} y={at.y} textLength={if width > 2 { 34 }} lengthAdjust="spacingAndGlyphs">
    {text}
  </text>
}
