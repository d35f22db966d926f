// The lemmas behind the claims of shared_voicing.stet.
part of shared_voicing

proof fn keeps_markings(before: [Part], after: [Part], at: Int) {
  require 1 <= at < before.size == after.size
  require every i in 0..before.size { i == at - 1 or i == at or after[i] == before[i] }
  require every marking: Marking {
    (after[at - 1].markings.has(marking) or after[at].markings.has(marking))
      == (before[at - 1].markings.has(marking) or before[at].markings.has(marking))
  }

  claim every marking: Marking { is_in(after, marking) == is_in(before, marking) }
}

// Whether `marked` is the letter `plain`, with voicing marks added or not.
spec fn adds_voicing(plain: Part, marked: Part) -> Bool {
  plain.letter == marked.letter and every mark: Mark {
    plain.has(mark) == (marked.has(mark) and not is_voicing(mark))
  }
}

spec fn are_voiced_alike(a: Part, b: Part) -> Bool {
  (every mark: Mark {
    if is_voicing(mark) { a.can_use(mark) == b.can_use(mark) }
  }) and (every mark in a.shared + b.shared { is_voicing(mark) })
}

spec fn is_unopposed(part: Part, mark: Mark) -> Bool {
  part.has(mark) and every other: Mark { not part.has(other) or clash(mark, other) is none }
}

proof fn usable_means(part: Part, mark: Mark) {
  claim part.can_use(mark)
    == (is_unopposed(part, mark) and misfit(mark, part.articulation(), part.marks()) is none)
  claim if is_voicing(mark) { part.can_use(mark) == is_unopposed(part, mark) }
}

// What `share` does to the marks that each letter has.
spec fn is_shared(marked: Part, other: Part, a: Part, b: Part) -> Bool {
  a.letter == marked.letter and b.letter == other.letter and every mark: Mark {
    is_offered = is_voicing(mark) and marked.can_use(mark)
    a.has(mark) == (marked.has(mark) and not (is_offered and contradicts(mark, other)))
      and b.has(mark) == (other.has(mark) or is_offered)
  }
}

proof fn pair_is_voiced_alike(first: Part, second: Part, a: Part, b: Part) {
  require first.shared.is_empty() and second.shared.is_empty()
  require has_voicing_mark(first) != has_voicing_mark(second)
  require shared_in_pair(first, second) returns _
  require shared_in_pair(first, second) == (a, b)
  claim adds_voicing(without_voicing(first), a) and adds_voicing(without_voicing(second), b)
  claim are_voiced_alike(a, b)
  claim every mark: Mark {
    if counts_for_both(mark, first, second) { a.can_use(mark) }
  }

  if has_voicing_mark(first) {
    sharing_voices_alike(first, second, a, b)
  } else {
    sharing_voices_alike(second, first, b, a)
  }
}

proof fn sharing_voices_alike(marked: Part, other: Part, a: Part, b: Part) {
  require marked.shared.is_empty() and other.shared.is_empty() and not has_voicing_mark(other)
  require share(marked, other) returns _
  require share(marked, other) == (a, b)
  claim adds_voicing(without_voicing(marked), a) and adds_voicing(without_voicing(other), b)
  claim are_voiced_alike(a, b)
  claim every mark: Mark {
    if counts_for_both(mark, marked, other) { a.can_use(mark) }
  }

  prove is_shared(marked, other, a, b)

  removing_voicing(other)
  prove every mark: Mark {
    if is_voicing(mark) {
      a.can_use(mark) == b.can_use(mark)
        and a.can_use(mark) == (marked.can_use(mark) and not contradicts(mark, other))
        and not other.can_use(mark)
    }
  } by {
    sharing_one_mark(marked, other, a, b, mark)
  }
}

proof fn removing_voicing(part: Part) {
  require part.shared.is_empty()
  claim adds_voicing(without_voicing(part), part)
}

proof fn sharing_one_mark(marked: Part, other: Part, a: Part, b: Part, mark: Mark) {
  require is_shared(marked, other, a, b) and is_voicing(mark)
  require other.shared.is_empty() and not has_voicing_mark(other)
  claim a.can_use(mark) == (marked.can_use(mark) and not contradicts(mark, other))
  claim b.can_use(mark) == (marked.can_use(mark) and not contradicts(mark, other))
  claim not other.can_use(mark)

  usable_means(marked, mark)
  usable_means(other, mark)
  usable_means(a, mark)
  usable_means(b, mark)
  prove every own: Mark {
    if is_voicing(own) { marked.can_use(own) == is_unopposed(marked, own) }
  } by {
    usable_means(marked, own)
  }

  prove not other.has(mark)
  prove contradicts(mark, other)
    == any own: Mark { other.has(own) and clash(mark, own) is not none }
  prove every own: Mark { (clash(own, mark) is none) == (clash(mark, own) is none) }
  prove if marked.has(mark) {
    every own: Mark {
      if marked.has(own) and clash(mark, own) is not none { a.has(own) }
    }
  }
}

proof fn voicing_leaves_other_marks(plain: Part, marked: Part) {
  require adds_voicing(plain, marked)
  claim every mark: Mark {
    if not is_voicing(mark) and mark != :ejective { marked.can_use(mark) == plain.can_use(mark) }
  }

  claim if marked.can_use(:ejective) { plain.can_use(:ejective) or marked.can_use(:voiceless) }
  claim every mark: Mark {
    if is_voicing(mark) { not plain.can_use(mark) }
  }

  prove every mark: Mark {
    if not is_voicing(mark) and mark != :ejective { marked.can_use(mark) == plain.can_use(mark) }
  } by {
    voicing_leaves_one_mark(plain, marked, mark)
  }

  voicing_leaves_one_mark(plain, marked, :ejective)
}

proof fn voicing_leaves_one_mark(plain: Part, marked: Part, mark: Mark) {
  require adds_voicing(plain, marked) and not is_voicing(mark)
  claim if mark != :ejective { marked.can_use(mark) == plain.can_use(mark) }
  claim if marked.can_use(mark) { plain.can_use(mark) or marked.can_use(:voiceless) }

  usable_means(plain, mark)
  usable_means(marked, mark)
}

proof fn voicing_leaves_the_rest(plain: Part, marked: Part) {
  require adds_voicing(plain, marked) and phone_of(plain).consonant() is not none
  claim differs_in_voicing_at_most(phone_of(marked), phone_of(plain))
  claim every mark in phone_of(marked).marks {
    is_voicing(mark)
      or phone_of(plain).marks.has(mark)
      or (mark == :ejective and marked.can_use(:voiceless))
  }

  voicing_leaves_other_marks(plain, marked)
}

proof fn stays_one_sound(first: Part, second: Part, a: Part, b: Part) {
  require adds_voicing(first, a) and adds_voicing(second, b) and are_voiced_alike(a, b)
  require make_affricate_or_double(phone_of(first), phone_of(second))
  claim if blend(phone_of(first), phone_of(second)) returns plain
      and blend(phone_of(a), phone_of(b)) returns marked {
    is_split_by_ejective(a, b)
      or (marked is some(whole)
        and plain is some(before)
        and differs_in_voicing_at_most(whole, before)
        and every mark: Mark {
          if is_voicing(mark) and a.can_use(mark) { whole.shows(mark) }
        })
  }

  voicing_leaves_the_rest(first, a)
  voicing_leaves_the_rest(second, b)
  voicing_leaves_other_marks(first, a)
  voicing_leaves_other_marks(second, b)
  prove phone_of(a).consonant()?.voicing == phone_of(b).consonant()?.voicing
  prove every x in phone_of(a).marks {
    every y in phone_of(b).marks { is_split_by_ejective(a, b) or clash(x, y) is none }
  } by {
    no_new_clash(first, second, a, b, x)
  }

  prove is_split_by_ejective(a, b) or not have_clashing_marks(phone_of(a), phone_of(b))
  voicing_keeps_the_blend(phone_of(first), phone_of(second), phone_of(a), phone_of(b))
  prove every mark: Mark {
    if is_voicing(mark) and a.can_use(mark) { phone_of(b).shows(mark) }
  }
}

proof fn no_new_clash(first: Part, second: Part, a: Part, b: Part, x: Mark) {
  require adds_voicing(first, a) and adds_voicing(second, b) and are_voiced_alike(a, b)
  require make_affricate_or_double(phone_of(first), phone_of(second))
  require phone_of(a).marks.has(x)
  claim every y in phone_of(b).marks { is_split_by_ejective(a, b) or clash(x, y) is none }

  voicing_leaves_the_rest(first, a)
  voicing_leaves_the_rest(second, b)
  prove every y in phone_of(b).marks { is_split_by_ejective(a, b) or clash(x, y) is none } by {
    prove a.can_use(x) and b.can_use(y)
    usable_means(a, x)
    usable_means(b, y)
    prove (clash(x, y) is none) == (clash(y, x) is none)
    prove if phone_of(first).marks.has(x) and phone_of(second).marks.has(y) { clash(x, y) is none }
    prove if not is_voicing(x) { a.markings.any(it => it.mark == x) }
    prove if not is_voicing(y) { b.markings.any(it => it.mark == y) }
  }
}
