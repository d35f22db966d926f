// The two texts that a person can type.

pub table Field | id: Literal     | label: Str      | placeholder: Str {
  mine          | "transcription" | "Transcription" | "Paste a transcription"
  reference     | "reference"     | "Reference"     | "Paste a reference to compare with"
}

// There's only a reference while the comparison is open. `is_broad` is the switch Broad reference.
pub data Texts { mine: Text, reference: Text? = none, is_broad: Bool = false }
  where reference is not none or not is_broad

pub fn Texts.text_in(self, field: Field) -> Text {
  match field {
    :mine => @mine
    :reference => @reference else ""
  }
}

pub fn Texts.having(self, field: Field, text: Str) -> Texts {
  match field {
    :mine => Texts { ..self, mine: text }
    :reference => Texts { ..self, reference: text }
  }
}
