// The rows, columns and slots of the consonant chart.
import ../ipa/articulation { Consonant, Manner, Place, Voicing }
import ../ipa/letters { symbol_for }
import ../ipa/transcription { Sound }

// Each cell has two slots, with the voiceless sound on the left.
pub data Slot { manner: Manner, place: Place, voicing: Voicing }

// A sound that's made in two places, such as [w], has a slot in each.
pub fn slots_of(sound: Sound) -> List<Slot> {
  claim every slot: Slot {
    result.has(slot) == any phone in sound.phones {
      phone.consonant() is some(it)
        and it.manner == slot.manner
        and it.voicing == slot.voicing
        and it.is_made_at(slot.place)
    }
  }

  sound.phones
    .filter_map(phone => phone.consonant())
    .flat_map(consonant => consonant.places()
      .map(place => Slot { manner: consonant.manner, place, voicing: consonant.voicing }))
}

// Gives the first sound that's in each slot.
pub fn slots_used(sounds: [Sound]) -> Map<Slot, Size> {
  // A slot leads to a sound that's really in it, and no earlier sound is.
  claim every slot, index in result {
    index < sounds.size
      and slots_of(sounds[index]).has(slot)
      and every earlier in 0..index { not slots_of(sounds[earlier]).has(slot) }
  }

  // No sound is left off the chart.
  claim every sound in sounds {
    every slot in slots_of(sound) { result.has(slot) }
  }

  var used = Map<Slot, Size>()
  for index, sound in sounds {
    slots = slots_of(sound)
    for at, slot in slots {
      invariant every earlier in 0..index {
        every other in slots_of(sounds[earlier]) { used.has(other) }
      }

      invariant every other in slots[..at] { used.has(other) }

      if not used.has(slot) { used[slot] = index }
    }
  }

  used
}

pub data Grid { rows: List<Manner>, columns: List<Place> }

// The IPA's own chart, with whatever further rows and columns these slots need.
pub fn grid_for(slots: [Slot]) -> Grid {
  claim every slot in slots {
    result.rows.has(slot.manner) and result.columns.has(slot.place)
  }

  Grid {
    rows: Manner.all.filter(row => is_usual_row(row) or slots.any(slot => slot.manner == row)),
    columns: Place.all.filter(
      column => is_usual_column(column) or slots.any(slot => slot.place == column)
    ),
  }
}

fn is_usual_row(manner: Manner) -> Bool {
  manner is not :lateral_flap | :affricate | :lateral_affricate | :implosive | :click
    | :lateral_click
}

fn is_usual_column(place: Place) -> Bool {
  place is not :linguolabial | :alveolopalatal | :epiglottal
}

pub fn Slot.letter(self) -> Char? {
  symbol_for(:consonant(Consonant { voicing: @voicing, place: @place, manner: @manner }))
}

pub fn Slot.name(self) -> Text { "{@voicing.name} {@place.label} {@manner.label}" }

// The IPA's chart shades the articulations that it judges impossible.
pub table is_impossible(manner: Manner, place: Place, voicing: Voicing) -> Bool {
  :plosive       | :pharyngeal or :glottal                | :voiced => true
  :nasal         | :pharyngeal or :epiglottal or :glottal | _       => true
  :trill or :tap | :velar or :glottal                     | _       => true
  :approximant   | :glottal                               | _       => true
  :lateral_fricative or :lateral_approximant | :bilabial or :labiodental or :pharyngeal or :epiglottal or :glottal | _ => true
  _              | _                                      | _       => false
}
