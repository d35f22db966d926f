// Keeps the texts after the # of the address, so a reload or a link brings them back, and no host
// is ever sent them.
import router
import url
import ./examples { examples }
import ./texts { Texts }

// The prefix tells an emptied field from a first visit, which shows the first example.
pub fn linked_texts() -> Texts {
  fragment = raw_fragment()

  // All that follows #ipa= is mine, even a &, so a comparison's address begins with the reference.
  if fragment.starts_with("ref=") {
    (reference, mine) = (url.find_param(fragment, "ref"), url.find_param(fragment, "ipa"))
    return Texts {
      mine: as_in_field(mine else ""),
      reference: reference.map(it => as_in_field(it)),
      is_broad: url.find_param(fragment, "broad") == "1",
    }
  }

  linked = router.fragment().strip_prefix("ipa=") else return Texts { mine: examples[0].text }
  Texts { mine: as_in_field(linked) }
}

// It isn't decoded yet, so a & in a text can be told from the one between the two.
pub fn raw_fragment() -> Text { router.url.cut('#').1 else "" }

// A field changes line ends in this way, and its caret counts in the changed text.
fn as_in_field(linked: Str) -> Text { linked.replace("\r\n", "\n").replace("\r", "\n") }

// Browsers limit how often the address may change, so this waits for a pause in the typing.
pub fn save_after_pause(texts: Texts) {
  await sleep(300ms)
  if texts == linked_texts() { return }
  match texts.reference {
    some(reference) if texts.is_broad => router.replace("#ref={reference}&ipa={texts.mine}&broad=1")
    some(reference) => router.replace("#ref={reference}&ipa={texts.mine}")
    none => router.replace("#ipa={texts.mine}")
  }
}
