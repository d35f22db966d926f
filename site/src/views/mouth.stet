// A side view of the mouth as it makes the chosen sound, and the features that describe it.
import ../figures/outlines
import ../figures/pose { Pose, pose_of }
import ../ipa/changes { value_of }
import ../ipa/features { Feature }
import ../ipa/transcription { Sound }

const described_by = [Feature.voicing, Feature.place, Feature.manner, Feature.height, Feature.lips]

pub view Mouth(sound: Sound) {
  live poses = sound.phones.filter_map(pose_of)

  <section class="panel mouth {sound.kind().name}">
    <h2 class="eyebrow">"In the mouth"</h2>
    if @poses.first() is some(pose) {
      <Head
        pose={pose}
        end={if @poses.size > 1 { @poses.last() } else { none }}
        label={sound.name()}
      />
    } else {
      <p class="empty">"There’s no telling how this one is made."</p>
    }
    <dl class="facts">
      for feature in described_by {
        value = value_of(sound, feature) else continue
        <div><dt>{feature.label}</dt><dd>{value}</dd></div>
      }
    </dl>
  </section>
}

// `end` is where the tongue finishes, in a sound that moves.
view Head(pose: Pose, end: Pose?, label: Str) {
  <svg viewBox="0 14 284 304" role="img" aria-label="A side view of the mouth for the {label}">
    <path class="flesh" d={outlines.skull}/>
    <path class="flesh jaw" d={outlines.jaw(pose)}/>
    <path class="flesh" d={outlines.epiglottis}/>
    <path class="tongue" d={outlines.tongue(pose)}/>
    if end is some(later) { <path class="tongue later" d={outlines.tongue(later)}/> }
    <path class="flesh palate" d={outlines.palate(pose)}/>
    <path class="flesh soft-palate" d={outlines.soft_palate(pose)}/>
    <path class="teeth" d={outlines.upper_teeth}/>
    <path class="teeth" d={outlines.lower_teeth(pose)}/>
    if pose.is_nasal {
      <path class="air" d={outlines.nasal_airway}/>
      <text x="150" y="34">"air through the nose"</text>
    }
    <VocalFolds is_voiced={pose.is_voiced}/>
    for i, point in pose.narrowings key i {
      <circle class="narrowing" cx={point.x} cy={point.y} r="14"/>
    }
  </svg>
}

view VocalFolds(is_voiced: Bool) {
  if is_voiced {
    <path class="folds vibrating" d="M205 292 l4 -6 l5 12 l5 -12 l5 12 l5 -12 l5 12 l5 -12 l5 6"/>
  } else {
    <path class="folds" d="M205 292 h8 M244 292 h-8"/>
  }
  <text class="folds-label" x="78" y="306">
    if is_voiced { "vocal folds vibrate" } else { "vocal folds are still" }
  </text>
  <path class="leader" d="M138 302 L198 293"/>
}
