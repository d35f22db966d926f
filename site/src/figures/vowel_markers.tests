import ../ipa/letters { letters }
import ../ipa/transcription { transcribe }

const vowels = letters.filter(letter => letter.articulation is :vowel(_))

fn letter_discs(radius: F64) -> List<Disc> {
  vowels.filter_map(letter => {
    :vowel(vowel) = letter.articulation else return none
    Disc { center: letter_point(vowel, []), radius }
  })
}

fn phones_in(text: Str) -> List<Phone> { transcribe(text).sounds[0].phones }

test "any vowel with any marks is clear of the other letters, and shows which way it's moved" {
  (radius, discs) = (each(18.0, 20.0), letter_discs(each(14.0, 20.0)))
  marks =
    each("", "\u{31D}", "\u{31E}") + each("", "\u{31F}", "\u{320}") + each("", "\u{308}", "\u{33D}")
  for letter in vowels {
    text = "{letter.symbol}{marks}"
    phones = phones_in(text)
    wanted = letter_point(phones[0].vowel() else panic("it's a vowel"), phones[0].marks)
    marker = place_markers(phones, radius, discs)[0]
    others = discs.filter(disc => disc.center != marker.home)
    expect others.size == 27 and room_at(marker.disc.center, others) >= radius
    if marker.arrow is some(arrow) {
      // Going the arrow's whole length from home leads straight toward where the marks put it.
      (tail, tip) = (arrow.points()[0], arrow.points()[1])
      scale = distance(marker.home, wanted) / distance(tail, tip)
      reached = Point {
        x: marker.home.x + (tip.x - tail.x) * scale,
        y: marker.home.y + (tip.y - tail.y) * scale,
      }

      expect marker.disc.center == marker.home and distance(reached, wanted) < 0.001
      expect (text, min(0.0, arrow.room(others + [marker.disc]))) == (text, 0.0)
    } else {
      expect marker.disc.center == wanted
    }
  }
}

test "the vowels of a diphthong aren't moved onto each other" {
  [first, second] =
    place_markers(phones_in("ɯ̞͡ɤ̝"), 20.0, letter_discs(14.0)) else panic("it has two")
  expect distance(first.disc.center, second.disc.center) >= 40.0
  expect first.disc.center != first.home and second.arrow is not none
}
