// The ways in which one sound can differ from another.

pub table Feature | label: Str {
  voicing         | "Voicing"
  place           | "Place"
  manner          | "Manner"
  height          | "Height"
  lips            | "Lips"
  nasality        | "Nasality"
  airstream       | "Airstream"
  release         | "Onset, release"
  length          | "Length"
  tone            | "Tone"
  other           | "Other"
}
