test "each pair of opposite marks clashes" {
  opposites: List<(Mark, Mark)> = [
    (:voiceless, :voiced), (:voiceless, :creaky), (:breathy, :creaky), (:long, :extra_short),
    (:long, :half_long), (:syllabic, :non_syllabic), (:more_rounded, :less_rounded),
    (:raised, :lowered), (:advanced, :retracted), (:advanced_root, :retracted_root),
    (:apical, :laminal), (:dental, :linguolabial), (:aspirated, :unaspirated),
    (:nasal_release, :lateral_release), (:unreleased, :nasal_release), (:ejective, :aspirated),
    (:high_tone, :low_tone),
  ]
  for (a, b) in opposites { expect clash(a, b) is not none }
}

test "marks that real languages combine don't clash" {
  partners: List<(Mark, Mark)> = [
    (:labialized, :ejective), (:palatalized, :aspirated), (:apical, :dental), (:apical, :voiced),
    (:raised, :voiceless), (:nasalized, :long), (:creaky, :low_tone), (:prenasalized, :aspirated),
    (:syllabic, :voiceless),
  ]
  for (a, b) in partners { expect clash(a, b) is none }
}
