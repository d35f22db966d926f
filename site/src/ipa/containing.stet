// Lemmas about what a text contains once it's joined to others.

pub proof fn joining_keeps(left: [u8], right: [u8], term: [u8]) {
  claim if left.contains(term) or right.contains(term) { (left + right).contains(term) }

  prove every at in 0..=left.size {
    if appears_at(left, term, at) { appears_at(left + right, term, at) }
  }

  prove every at in 0..=right.size {
    if appears_at(right, term, at) { appears_at(left + right, term, left.size + at) }
  }
}

pub proof fn join_keeps(texts: [[u8]], separator: [u8], term: [u8]) {
  claim if texts.any(text => text == term or text.contains(term)) {
    texts.join(separator).contains(term)
  }

  prove appears_at(term, term, 0)

  if texts.size > 1 {
    (others, last) = (texts[..texts.size - 1], texts[texts.size - 1])
    join_keeps(others, separator, term)
    joining_keeps(others.join(separator), separator, term)
    joining_keeps(others.join(separator) + separator, last, term)
  }
}
