// An affricate or a double articulation has one voicing, so a mark for it is usually written once.
import ./conflicts { clash, misfit }
import ./marks { Mark }
import ./parts { Marking, Part }
import ./phone { Phone, phone_of }
import ./ties {
  blend, differs_in_voicing_at_most, have_clashing_marks, make_affricate_or_double,
  voicing_keeps_the_blend,
}

part shared_voicing_proof

// Where only one letter of such a pair has a voicing mark, makes it count for the other too.
pub fn share_voicing(edit parts: [Part]) {
  proved require every part in parts { part.shared.is_empty() }

  // Every mark is kept, none is added, and only a voicing mark can move to another letter.
  claim every at in 0..parts.size { only_voicing_differs(parts[at], (old parts)[at]) }
  claim every marking: Marking { is_in(parts, marking) == is_in(old parts, marking) }

  // A mark that's shared was usable where it was typed, and contradicts nothing where it arrives.
  claim every at in 0..parts.size {
    (at > 0 and only_shares_from(parts[at], (old parts)[at - 1]))
      or (at + 1 < parts.size and only_shares_from(parts[at], (old parts)[at + 1]))
      or parts[at].shared.is_empty()
  }

  // Each pair shares, unless its first letter is in a pair already, and other letters are left
  // alone.
  claim every at in 1..parts.size {
    if ends_pair(old parts, at) and not ends_pair(old parts, at - 1) {
      (parts[at - 1], parts[at]) == shared_in_pair((old parts)[at - 1], (old parts)[at])
    }
  }

  claim every at in 0..parts.size {
    ends_pair(old parts, at) or ends_pair(old parts, at + 1) or parts[at] == (old parts)[at]
  }

  var at = 1
  while at < parts.size {
    invariant at >= 1 and every i in at - 1..parts.size { parts[i] == (old parts)[i] }
    invariant at == 1
      or at > parts.size
      or not ends_pair(old parts, at - 1)
      or ends_pair(old parts, at - 2)

    if not is_pair(parts[at - 1], parts[at]) {
      at += 1
      continue
    }

    (first, second) = shared_in_pair(parts[at - 1], parts[at])
    spec before = parts
    parts[at - 1] = first
    parts[at] = second
    proof keeps_markings(before, parts, at)

    // A letter is in one pair at most.
    at += 2
  }
}

// Voicing marks on one letter of a pair count for the whole sound, and leave its place and its
// manner alone.
pub proof fn one_letter_voices_the_pair(first: Part, second: Part) {
  require first.shared.is_empty() and second.shared.is_empty() and is_pair(first, second)
  require has_voicing_mark(first) != has_voicing_mark(second)
  claim if shared_in_pair(first, second) returns pair
      and blend(phone_without_voicing(first), phone_without_voicing(second)) returns plain
      and blend(phone_of(pair.0), phone_of(pair.1)) returns marked {
    is_split_by_ejective(pair.0, pair.1)
      or (marked is some(whole)
        and plain is some(before)
        and differs_in_voicing_at_most(whole, before)
        and every mark: Mark {
          if counts_for_both(mark, first, second) { whole.shows(mark) }
        })
  }

  if shared_in_pair(first, second) returns pair {
    pair_is_voiced_alike(first, second, pair.0, pair.1)
    stays_one_sound(without_voicing(first), without_voicing(second), pair.0, pair.1)
  }
}

// Whether it's a voicing mark that's usable where it was typed, and that neither letter
// contradicts.
spec fn counts_for_both(mark: Mark, first: Part, second: Part) -> Bool {
  is_voicing(mark)
    and (first.can_use(mark) or second.can_use(mark))
    and not contradicts(mark, first)
    and not contradicts(mark, second)
}

// In [dʰ͡ʒ̊ʼ] the ring lets the ejective mark apply, which then contradicts a mark on the other
// letter.
spec fn is_split_by_ejective(first: Part, second: Part) -> Bool {
  first.can_use(:voiceless)
    and ((first.can_use(:ejective) and contradicts(:ejective, second))
      or (second.can_use(:ejective) and contradicts(:ejective, first)))
}

spec fn ends_pair(parts: [Part], at: Int) -> Bool {
  1 <= at < parts.size and is_pair(parts[at - 1], parts[at])
}

spec fn only_voicing_differs(a: Part, b: Part) -> Bool {
  a.letter == b.letter
    and a.unknown == b.unknown
    and every marking in a.markings { is_voicing(marking.mark) or b.markings.has(marking) }
    and every marking in b.markings { is_voicing(marking.mark) or a.markings.has(marking) }
}

pub spec fn is_in(parts: [Part], marking: Marking) -> Bool {
  parts.any(part => part.markings.has(marking))
}

spec fn only_shares_from(part: Part, neighbor: Part) -> Bool {
  every mark in part.shared {
    is_voicing(mark) and neighbor.can_use(mark) and not contradicts(mark, part)
  }
}

fn is_pair(first: Part, second: Part) -> Bool {
  make_affricate_or_double(phone_without_voicing(first), phone_without_voicing(second))
}

fn is_voicing(mark: Mark) -> Bool { mark.feature == :voicing }
fn has_voicing_mark(part: Part) -> Bool { part.markings.any(it => is_voicing(it.mark)) }

fn contradicts(mark: Mark, part: Part) -> Bool {
  part.markings.any(own => clash(mark, own.mark) is not none)
}

// What the letter would stand for without its voicing marks.
fn phone_without_voicing(part: Part) -> Phone { phone_of(without_voicing(part)) }

fn without_voicing(part: Part) -> Part {
  Part { ..part, markings: part.markings.filter(it => not is_voicing(it.mark)) }
}

fn shared_in_pair(first: Part, second: Part) -> (Part, Part) {
  match (has_voicing_mark(first), has_voicing_mark(second)) {
    (true, false) => share(first, second)
    (false, true) => {
      (marked, other) = share(second, first)
      (other, marked)
    }
    else => (first, second)
  }
}

fn share(marked: Part, other: Part) -> (Part, Part) {
  claim only_voicing_differs(result.0, marked) and only_voicing_differs(result.1, other)
  claim every marking: Marking {
    (result.0.markings.has(marking) or result.1.markings.has(marking))
      == (marked.markings.has(marking) or other.markings.has(marking))
  }

  claim result.0.shared == marked.shared and only_shares_from(result.1, marked)
  claim if marked.shared.is_empty() and other.shared.is_empty() {
    is_shared(marked, other, result.0, result.1)
  }

  marks = marked.usable_marks().filter(is_voicing)

  // In [t̬͡sʼ] the mark joins the one that it contradicts, so both are flagged and left out.
  moving = marks.filter(mark => contradicts(mark, other))
  prove every mark: Mark {
    marks.has(mark) == (is_voicing(mark) and marked.can_use(mark))
  }

  prove every mark: Mark {
    moving.has(mark) == (marks.has(mark) and contradicts(mark, other))
  }

  prove every mark in marks { marked.has(mark) }
  (
    Part { ..marked, markings: marked.markings.filter(it => not moving.has(it.mark)) },
    Part {
      ..other,
      markings: marked.markings.filter(it => moving.has(it.mark)) + other.markings,
      shared: marks.filter(mark => not moving.has(mark)),
    },
  )
}
