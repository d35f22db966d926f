// Transcriptions to try, each of which shows something that the others don't.

pub data Example { key label: Text, gloss: Text, text: Text }

fn example(label: Str, gloss: Str, text: Str) -> Example { Example { label, gloss, text } }

pub const examples: List<Example> = [
  example("English", "“champion”", "[ˈt͡ʃʰæ̃m.pi.ən]"),
  example("With mistakes", "“green tea”, typed in a hurry", "['gɹi:n ˈt̚ʰi:]"),
  example("French", "un bon vin blanc, “a good white wine”", "[œ̃ bɔ̃ vɛ̃ blɑ̃]"),
  example("German", "Pfirsich, “peach”", "[ˈp͡fɪʁzɪç]"),
  example("Czech", "Dvořák, the composer", "[ˈdvor̝aːk]"),
  example("Icelandic", "Eyjafjallajökull, the volcano", "[ˈe͡iːjaˌfjatl̥aˌjœːkʏtl̥]"),
  example("Georgian", "ts’q’ali, “water”", "[t͡sʼqʼali]"),
  example("Mandarin", "nǐ hǎo, “hello”", "[ni˧˥ xɑ͡ʊ˨˩˦]"),
  example("Yoruba", "àgbàdo, “maize”", "[àɡ͡bàdō]"),
  example("Korean", "ssal, “rice”, with a mark from outside the chart", "[s͈aɭ]"),
]
