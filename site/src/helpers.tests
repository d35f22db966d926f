import test_tabs { BrowserTab }

// Typing leaves the page on the last sound, and a paste starts it at the first.
pub fn paste_over(tab: BrowserTab, text: Str) {
  tab.type("Transcription", "")
  tab.paste("Transcription", text)
}
