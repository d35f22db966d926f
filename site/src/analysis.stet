// What the page works out from the text of one field.
import ./ipa/review { review }
import ./ipa/transcription { transcribe }
import ./texts { Field }

pub helper analysis(of_field: Field, typed: Text) {
  pub live field = of_field
  pub live text = typed
  pub live transcription = transcribe(@text)
  pub live problems = review(@transcription)
}
