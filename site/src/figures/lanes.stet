// A lane for each feature, which runs along a stretch of the transcription.
import ../ipa/changes { change_in, value_of }
import ../ipa/features { Feature }
import ../ipa/transcription { Sound }

pub data Stretch { from: Size, to: Size }

const page_size = 8

// A long transcription is shown a page at a time, with one more sound at either end.
pub fn stretch_around(position: Size, count: Size) -> Stretch {
  require position < count
  claim result.from <= position < result.to <= count and result.to - result.from <= 10

  // Both of the chosen sound's neighbors are always there to compare it with.
  claim (position == 0 or result.from < position)
    and (position + 1 == count or position + 1 < result.to)

  from = max(0, min(position / page_size * page_size - 1, count - page_size - 2))
  Stretch { from, to: min(count, from + page_size + 2) }
}

// How a sound's value follows from the one before it. The first has nothing to follow.
pub type Entry = absent | opens(Text) | holds(Text) | changes(Text)

pub data Lane { key feature: Feature, entries: List<Entry> }

// Voicing, place and manner always have a lane, and the other features only if there's more to them
// than one value.
pub fn lanes_of(sounds: [Sound], stretch: Stretch) -> List<Lane> {
  var lanes = List<Lane>()
  for feature in Feature.all {
    values = sounds[stretch.from..stretch.to].map(sound => value_of(sound, feature))
    if feature is not :voicing | :place | :manner and values.all(value => value == values[0]) {
      continue
    }

    entries = List.filled_by(values.size, i => entry(feature, sounds, stretch.from + i))
    lanes.push(Lane { feature, entries })
  }

  lanes
}

fn entry(feature: Feature, sounds: [Sound], at: Int) -> Entry {
  require 0 <= at < sounds.size

  // A bar has its own sound's value, and begins just where that differs from the one before.
  spec own = value_of(sounds[at], feature)
  spec before = if at > 0 { value_of(sounds[at - 1], feature) } else { none }
  claim match result {
    :absent => own is none
    :opens(value) => own == value and before is none
    :holds(value) => own == value and before == value
    :changes(value) => own == value and before is not none and before != value
  }

  value = value_of(sounds[at], feature) else return :absent
  previous = sounds.get(at - 1) else return :opens(value)
  if change_in(feature, previous, sounds[at]) is not none { return :changes(value) }
  if value_of(previous, feature) is none { :opens(value) } else { :holds(value) }
}
