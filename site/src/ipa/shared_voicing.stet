// An affricate or a double articulation has one voicing, so a mark for it is usually written once.
import ./conflicts { clash, usable_marks }
import ./marks { Mark }
import ./parts { Part }
import ./phone { Phone, phone_of }
import ./ties { make_affricate_or_double }

// Where only one letter of such a pair has a voicing mark, makes it count for the other too.
pub fn share_voicing(edit parts: [Part]) {
  var at = 1
  while at < parts.size {
    if not make_affricate_or_double(unmarked(parts[at - 1]), unmarked(parts[at])) {
      at += 1
      continue
    }

    match (has_voicing_mark(parts[at - 1]), has_voicing_mark(parts[at])) {
      (true, false) => share(edit parts[at - 1], edit parts[at])
      (false, true) => share(edit parts[at], edit parts[at - 1])
      else => {}
    }

    // A letter is in one pair at most.
    at += 2
  }
}

fn is_voicing(mark: Mark) -> Bool { mark.feature == :voicing }
fn has_voicing_mark(part: Part) -> Bool { part.marks().any(is_voicing) }

// What the letter would stand for without its voicing marks.
fn unmarked(part: Part) -> Phone {
  phone_of(Part { ..part, markings: part.markings.filter(it => not is_voicing(it.mark)) })
}

fn share(edit marked: Part, edit other: Part) {
  for mark in usable_marks(marked.articulation(), marked.marks()).filter(is_voicing) {
    if other.marks().all(own => clash(mark, own) is none) {
      other.shared.push(mark)
    } else {
      // In [t̬͡sʼ] the mark joins the one that it contradicts, so both are flagged and left out.
      other.markings = marked.markings.filter(it => it.mark == mark) + other.markings
      marked.markings.retain(it => it.mark != mark)
    }
  }
}
