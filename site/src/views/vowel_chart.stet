// The vowel chart, with the chosen sound in its place.
import unicode
import ../figures/vowel_markers { Disc, place_markers }
import ../figures/vowel_space { Point, letter_point, plain_spot }
import ../ipa/articulation { Backness, Height, Vowel }
import ../ipa/letters { letters }
import ../ipa/phone { Phone }
import ../ipa/transcription { Sound }
import ../session

const rows = [Height.close, Height.close_mid, Height.open_mid, Height.open]
const columns = [Backness.front, Backness.central, Backness.back]

pub view VowelChart(sound: Sound) {
  live shown = letters_shown(session.sounds, sound)
  live markers = place_markers(
    sound.phones,
    radius_for(sound.spelling(), 18.0),
    @shown.map(letter => letter.disc),
  )

  <section class="panel chart vowel">
    <h2 class="eyebrow">"On the vowel chart"</h2>
    <svg viewBox="0 0 540 362" role="img" aria-label="Vowel chart, showing the {sound.name()}">
      <Frame/>
      for letter in @shown {
        if letter.sound_index is none { <PlainLetter letter={letter}/> }
      }
      // The lines go under the vowels in color. A dashed one leads from a letter to where its marks
      // have moved it.
      for i, marker in @markers key i {
        at = marker.disc.center
        if i > 0 {
          <Line class="glide" from={@markers[i - 1].disc.center} to={at}/>
        }
        if at != marker.home { <Line class="shift" from={marker.home} to={at}/> }
        if marker.arrow is some(arrow) {
          <polyline class="arrow" points={arrow.points().map(it => "{it.x},{it.y}").join(" ")}/>
        }
      }
      for letter in @shown {
        if letter.sound_index is some(index) { <UsedLetter letter={letter} index={index}/> }
      }
      for i, marker in @markers key i {
        <g class="marker ipa" class.later={i > 0} data-tip={sound.name()}>
          <Symbol text={sound.spelling()} disc={marker.disc}/>
        </g>
      }
    </svg>
    <p class="legend">
      "The chart maps the tongue’s highest point, with the lips to the left. In each pair, the rounded vowel is on the right. Those in color are in your transcription."
      if @markers.any(marker => marker.arrow is not none) {
        " An arrow shows which way the marks move the vowel beside it."
      }
    </p>
  </section>
}

view Frame() {
  for height in rows {
    start = plain_spot(height, :front).on_chart()
    <Line from={start} to={plain_spot(height, :back).on_chart()}/>
    <text class="axis" x="2" y={start.y}>{height.label}</text>
  }
  for backness in columns {
    top = plain_spot(:close, backness).on_chart()
    <Line from={top} to={plain_spot(:open, backness).on_chart()}/>
    <text class="axis" text-anchor="middle" x={top.x} y="16">{backness.label}</text>
    for height in rows {
      dot = plain_spot(height, backness).on_chart()
      <circle class="dot" cx={dot.x} cy={dot.y} r="3"/>
    }
  }
}

view Line(from: Point, to: Point, ...line) {<line x1={from.x} y1={from.y} x2={to.x} y2={to.y} .../>}

// A letter of the chart. If a sound is shown in its place, `sound_index` says which.
data ChartLetter { key symbol: Char, vowel: Vowel, sound_index: Size?, text: Text, disc: Disc }

// A letter that the transcription uses gives way to the first sound that has it. If the chosen
// sound has it, that one's marker stands for it.
fn letters_shown(sounds: [Sound], chosen: Sound) -> List<ChartLetter> {
  letters.filter_map(letter => {
    :vowel(vowel) = letter.articulation else return none
    symbol = letter.symbol
    sound_index = if has_letter(chosen, symbol) {
      none
    } else {
      sounds.find_where(it => has_letter(it, symbol))
    }

    text = sound_index.map(index => sounds[index].spelling()) else "{symbol}"
    disc = Disc { center: letter_point(vowel, []), radius: radius_for(text, 14.0) }
    ChartLetter { symbol, vowel, sound_index, text, disc }
  })
}

fn has_letter(sound: Sound, symbol: Char) -> Bool {
  sound.phones.any(phone => phone.letter == symbol)
}

view PlainLetter(letter: ChartLetter) {
  vowel = letter.vowel

  <g
    class="letter ipa"
    data-tip="{vowel.height.label} {vowel.backness.label} {vowel.rounding.name}"
  >
    <Symbol text={letter.text} disc={letter.disc}/>
  </g>
}

view UsedLetter(letter: ChartLetter, index: Size) {
  sound = session.sounds[index]

  // Clicking it is only a shortcut for the mouse. The keyboard goes by the tiles.
  <g
    class="letter ipa used"
    role="presentation"
    data-tip={sound.name()}
    on.click={session.select(index)}
  >
    <Symbol text={letter.text} disc={letter.disc}/>
  </g>
}

// The nearest letters are 40 apart, so a disc grows no wider, and a long spelling is squeezed to
// fit.
fn radius_for(text: Str, usual: F64) -> F64 {
  if width_of(text) > 1 { 20.0 } else { usual }
}

fn width_of(text: Str) -> Size {
  text.char_list().count(symbol => unicode.mark_category(symbol) is none)
}

view Symbol(text: Str, disc: Disc) {
  at = disc.center

  <circle cx={at.x} cy={at.y} r={disc.radius}/>
  <text x={at.x} y={at.y} textLength={if width_of(text) > 2 { 34 }} lengthAdjust="spacingAndGlyphs">
    {text}
  </text>
}
