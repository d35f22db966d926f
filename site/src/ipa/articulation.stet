// The terms in which the IPA describes a consonant or a vowel.

// Places run from the lips to the throat, as on the chart.
pub table Place  | label: Str        | gesture: Str {
  bilabial       | "bilabial"        | "The lips come together"
  labiodental    | "labiodental"     | "The lower lip goes to the upper teeth"
  linguolabial   | "linguolabial"    | "The tip of the tongue goes to the upper lip"
  dental         | "dental"          | "The tip of the tongue goes to the upper teeth"
  alveolar       | "alveolar"        | "The tip of the tongue goes to the ridge behind the teeth"
  postalveolar   | "postalveolar"    | "The blade of the tongue goes just behind the tooth ridge"
  retroflex      | "retroflex"       | "The tip of the tongue curls back behind the tooth ridge"
  alveolopalatal | "alveolo-palatal" | "The blade and body of the tongue rise behind the tooth ridge"
  palatal        | "palatal"         | "The body of the tongue rises to the hard palate"
  velar          | "velar"           | "The back of the tongue rises to the soft palate"
  uvular         | "uvular"          | "The back of the tongue goes to the uvula"
  pharyngeal     | "pharyngeal"      | "The root of the tongue pulls back into the throat"
  epiglottal     | "epiglottal"      | "The throat tightens at the epiglottis"
  glottal        | "glottal"         | "The vocal folds do the work"
}

pub table Manner      | label: Str            | airflow: Str {
  plosive             | "plosive"             | "the air is stopped, then let go"
  nasal               | "nasal"               | "the air leaves through the nose"
  trill               | "trill"               | "the air sets up a run of quick beats"
  tap                 | "tap"                 | "the air is cut off for one quick beat"
  lateral_flap        | "lateral flap"        | "the air passes at the sides during one quick beat"
  affricate           | "affricate"           | "the air is stopped, then let go with a hiss"
  lateral_affricate   | "lateral affricate"   | "the air is stopped, then hisses out at the sides"
  fricative           | "fricative"           | "the air hisses through a narrow gap"
  lateral_fricative   | "lateral fricative"   | "the air hisses past the sides of the tongue"
  approximant         | "approximant"         | "the air flows through without a hiss"
  lateral_approximant | "lateral approximant" | "the air flows round the sides of the tongue"
  implosive           | "implosive"           | "the larynx drops, so that air is drawn in"
  click               | "click"               | "a pocket of suction is let go with a pop"
  lateral_click       | "lateral click"       | "a pocket of suction is let go at the side"
}

pub table Height | label: Str   | gesture: Str {
  close          | "close"      | "high"
  near_close     | "near-close" | "fairly high"
  close_mid      | "close-mid"  | "a little above halfway up"
  mid            | "mid"        | "halfway up"
  open_mid       | "open-mid"   | "a little below halfway up"
  near_open      | "near-open"  | "fairly low"
  open           | "open"       | "low"
}

pub table Backness | label: Str   | gesture: Str {
  front            | "front"      | "at the front"
  near_front       | "near-front" | "toward the front"
  central          | "central"    | "in the center"
  near_back        | "near-back"  | "toward the back"
  back             | "back"       | "at the back"
}

pub type Voicing = voiceless | voiced

pub data Consonant {
  voicing: Voicing,
  place: Place,
  manner: Manner,
  // A sound such as [w] is made in two places at once. This is the one that's further back.
  second_place: Place? = none,
}

pub type Rounding = unrounded | rounded

pub data Vowel {
  height: Height,
  backness: Backness,
  rounding: Rounding,
  voicing: Voicing = :voiced,
}

pub type Articulation = consonant(Consonant) | vowel(Vowel)

pub fn Articulation.voicing(self) -> Voicing {
  match self {
    :consonant(consonant) => consonant.voicing
    :vowel(vowel) => vowel.voicing
  }
}

pub fn Consonant.places(self) -> List<Place> {
  if @second_place is some(second) { [@place, second] } else { [@place] }
}

pub fn Consonant.is_made_at(self, place: Place) -> Bool {
  @place == place or @second_place == place
}

// Whether the mouth is shut for a moment, so that there's a closure to release.
pub fn Manner.has_closure(self) -> Bool {
  self is :plosive | :nasal | :affricate | :lateral_affricate | :implosive | :click | :lateral_click
}

// Whether the lungs' air builds up pressure behind the narrowing, as an ejective needs.
pub fn Manner.is_obstruent(self) -> Bool {
  self is :plosive | :affricate | :lateral_affricate | :fricative | :lateral_fricative
}
