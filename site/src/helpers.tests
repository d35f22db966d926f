// What the tests of the page share.
import test_tabs { BrowserTab, css }
import ./views/chart_scrolling { ChartScrolling }

// Typing leaves the page on the last sound, and a paste starts it at the first.
pub fn paste_over(tab: BrowserTab, text: Str) {
  tab.type("Transcription", "")
  tab.paste("Transcription", text)
}

// Gives the reference, and then my text.
pub fn both(tab: BrowserTab) -> (Text, Text) {
  (tab.value("Reference"), tab.value("Transcription"))
}

// Whether the switch is on or off as given, and the comparison's summary begins with this count.
pub fn is_broad_with(tab: BrowserTab, is_on: Bool, matching: Str) -> Bool {
  tab.is_checked("Broad reference") == is_on and tab.texts(css(".summary"))[0].starts_with(matching)
}

// This lets a test that shows the consonant chart stay in the simulated browser.
pub data NoScrolling {}

pub NoScrolling is ChartScrolling {
  fn show_chosen(self) {}
}
