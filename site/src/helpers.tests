import test_tabs { BrowserTab }
import ./views/chart_scrolling { ChartScrolling }

// Typing leaves the page on the last sound, and a paste starts it at the first.
pub fn paste_over(tab: BrowserTab, text: Str) {
  tab.type("Transcription", "")
  tab.paste("Transcription", text)
}

// This lets a test that shows the consonant chart stay in the simulated browser.
pub data NoScrolling {}

pub NoScrolling is ChartScrolling {
  fn show_chosen(self) {}
}
