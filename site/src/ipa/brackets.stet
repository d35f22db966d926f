// Finds the round brackets that make marks optional, as in [bi(ː)n].
import ./characters { Character, read_around_brackets, role_of }
import ./lookalikes { lookalike_of }

// A character of the text, and whether it's a bracket of a pair that holds nothing but marks.
pub type Scanned { pub readonly typed: Char, pub readonly holds_marks: Bool }
  claim if @holds_marks { @typed is '(' | ')' }

pub fn find_brackets(symbols: [Char]) -> List<Scanned> {
  claim result.map(it => it.typed) == symbols

  possible = scan(symbols, at => symbols[at] is '(' | ')' or resembles_mark(symbols[at]))
  if not possible.any(it => it.holds_marks) { return possible }

  // An apostrophe or a tilde is only a mark in some places, so the text is read without those pairs
  // to find out. A guess can turn on whether the next pair stays, so guesses are settled last.
  first = read_around_brackets(possible)
  second = read_around_brackets(scan(symbols, at => may_be_mark(first[at])))
  scan(symbols, at => is_mark_or_its_bracket(second[at]))
}

// Finds the pairs that aren't empty, and whose every position fits. A pair may hold other pairs.
fn scan(symbols: [Char], fits: fn(Size) -> Bool) -> List<Scanned> {
  claim result.map(it => it.typed) == symbols

  var scanned = symbols.map(typed => Scanned { typed, holds_marks: false }), open = List<Size>()
  for at, typed in symbols {
    if open.is_empty() and typed != '(' { continue }
    if not fits(at) or (typed == ')' and symbols[at - 1] == '(') {
      open.clear()
    } else if typed == '(' {
      open.push(at)
    } else if typed == ')' and open.pop() is some(start) {
      scanned[start] = Scanned { typed: '(', holds_marks: true }
      scanned[at] = Scanned { typed, holds_marks: true }
    }
  }

  scanned
}

fn resembles_mark(typed: Char) -> Bool {
  lookalike = lookalike_of(typed) else return role_of(typed) == :mark
  lookalike.resembles.chars.any(symbol => role_of(symbol) == :mark)
}

fn is_mark_or_its_bracket(character: Character) -> Bool {
  character.role.leads() or character.role.trails()
}

fn may_be_mark(character: Character) -> Bool {
  is_mark_or_its_bracket(character)
    or (character.suspicion is some(it) and it.options.any(symbol => role_of(symbol) == :mark))
}
