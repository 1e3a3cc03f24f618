// Finds and measures the parts of the page for sight.stet. The compiler can't check these names
// against the views, so each place that gives one has a comment that points here.
import browser

// From views/message.stet. The place stays under the bench while the message is pinned.
pub fn message() -> Element? { document.get_element_by_id("message") }
pub fn message_place() -> Element? { document.get_element_by_id("message-place") }
pub const pinned_message = "[data-pinned]"

// From views/strip.stet. An edge on the bench, which answers as soon as it's touched.
pub const strip = ".strip"

// What answers a click. The board's open edges are from views/board.stet.
pub const clickable = "button, .open-edge"

// From views/bench.stet. The open edge is in the upper half, and the held one in the lower.
const bench_half = ".upper, .lower"

pub fn facing_edges() -> List<Element> {
  document.query_selector_all(".upper .strip, .lower .strip").list()
}

// A stretch of the screen, measured from its top.
pub data Band { top: F64, bottom: F64 }

pub fn screen_height() -> F64 { F64(window.inner_height) }

// From the top of the first element to the bottom of the last, of those that are still on the page.
pub fn band_of(elements: [Element]) -> Band? {
  bands = elements.filter(element => element.is_connected).map(band_at_rest)
  Band { top: (try bands.first()).top, bottom: (try bands.last()).bottom }
}

// This is none unless some of the band is on the screen.
pub fn band_on_screen(elements: [Element]) -> Band? {
  band = try band_of(elements)
  if band.bottom > 0.0 and band.top < screen_height() { band } else { none }
}

// A try slides the bench's halves together, and they slide back as its verdict comes. That's left
// out, or it would be taken for a shift to make up for.
fn band_at_rest(element: Element) -> Band {
  box = element.get_bounding_client_rect()
  slide = slide_of(element) else 0.0
  Band { top: box.top - slide, bottom: box.bottom - slide }
}

// How far down views/bench.css has slid the element. A browser gives its `translate` as "0px 26px".
fn slide_of(element: Element) -> F64? {
  half = try element.closest(bench_half)
  (_, down) = window.get_computed_style(half).get_property_value("translate").cut(' ')
  down?.strip_suffix("px")?.to_float()
}
