// Lemmas about what a text contains once it's joined to others.

pub proof fn concatenation_contains(left: [u8], right: [u8], term: [u8]) {
  claim if left.contains(term) or right.contains(term) { (left + right).contains(term) }
}

pub proof fn joined_list_contains(texts: [[u8]], separator: [u8], term: [u8]) {
  claim if texts.any(text => text == term or text.contains(term)) {
    texts.join(separator).contains(term)
  }

  prove appears_at(term, term, 0)

  if texts.size > 1 {
    joined_list_contains(texts[..texts.size - 1], separator, term)
  }
}
