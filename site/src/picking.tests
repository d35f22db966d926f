// Turns a test's generated numbers into choices from a list.

pub fn index_in<T>(items: [T], pick: Int) -> Int { pick % items.size }

pub fn one_of<T: Copy>(items: [T], pick: Int) -> T { items[index_in(items, pick)] }

// Joins one of the fragments for each pick.
pub fn text_from<T: Copy + Shown>(fragments: [T], picks: [u8]) -> Text {
  picks.map(pick => "{one_of(fragments, pick)}").join("")
}
