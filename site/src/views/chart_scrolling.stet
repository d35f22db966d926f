// Scrolls the consonant chart sideways to its chosen sound.
import browser

// The room, in pixels, that scrolling leaves beside the chosen symbol.
const margin = 4.0

// Measuring needs a real browser, so a test with many runs puts a fake in its place.
pub port ChartScrolling {
  show_chosen()
}

pub data BrowserScrolling {}

pub BrowserScrolling is ChartScrolling {
  fn show_chosen(self) { scroll_to_chosen(document.element("div#consonant-scroller")) }
}

// Asking the browser to scroll the symbol into view would move the page too.
fn scroll_to_chosen(scroller: Element) {
  // The rows' headings stay put, and hide whatever scrolls under them.
  left = scroller.element("td").get_bounding_client_rect().right + margin
  right = scroller.get_bounding_client_rect().right - margin
  shifts = scroller.query_selector_all("b").map(symbol => {
    box = symbol.get_bounding_client_rect()
    min(box.left - left, max(0.0, box.right - right))
  })

  // A sound that's made in two places is shown in the nearer.
  if shifts.min_by(it => it.abs()) is some(shift) { scroller.scroll_left += shift }
}
