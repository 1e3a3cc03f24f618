// Keeps each new message in sight, without moving or hiding what the player is using. If the
// message can't be seen in its place under the bench, it's pinned to the screen's top or bottom.
import browser

// The page is measured only through this port, so most tests can do without a real browser.
pub port Sight {
  // Call this as the message's line appears. It lasts as long as that does.
  follow_player()

  // Call this along with a new message, before that's drawn.
  keep_message()
}

pub data BrowserSight {}

pub BrowserSight is Sight {
  fn follow_player(self) { listen() }
  fn keep_message(self) { place_message() }
}

pub type Side = top | bottom

// `room` is how many pixels of the screen the message may take.
pub data Pin { side: Side, room: F64 }

pub var pin: Pin? = none

// The message's place keeps at least this height, so that nothing moves when the message is pinned.
pub var place_height: F64? = none

// The button or edge that was used last. The bench's keys use both of its edges.
var in_use: List<Element> = []

// How far the page was scrolled when the message came.
var scrolled = 0.0

// A stretch of the screen, measured from its top.
data Band { top: F64, bottom: F64 }

action place_message() {
  restart if running

  (used, was) = (@in_use, band_on_screen(@in_use))
  last_height = document.get_element_by_id("message-place")?.get_bounding_client_rect().height
  put_back()
  await next_draw()
  message = document.get_element_by_id("message") else return
  height = message.get_bounding_client_rect().height

  // Near either end of the page, scrolling may not make up for a message of another height.
  room_in_place = if scroll_back(used, was) { height } else { last_height else height }
  @place_height = room_in_place
  if height > room_in_place { @pin = pin_clear_of(was) }
  await next_draw()
  scroll_back(used, was)
  @scrolled = window.scroll_y
  box = message.get_bounding_client_rect()
  if box.top < 0.0 or box.bottom > screen_height() or @pin is not none {
    @pin = pin_clear_of(band_on_screen(@in_use))

    // The browser remembers how far the last pinned message was scrolled.
    await next_draw()
    message.scroll_top = 0
  }
}

fn put_back() {
  @pin = none
  @place_height = none
}

// The side with more room. If nothing on the screen is in use, that's its lower half.
fn pin_clear_of(used: Band?) -> Pin {
  band = used else return Pin { side: :bottom, room: screen_height() / 2.0 }
  below = screen_height() - band.bottom
  if band.top > below {
    Pin { side: :top, room: band.top }
  } else {
    Pin { side: :bottom, room: below }
  }
}

// Scrolls the elements back to where they were, and returns false if the page can't go that far.
fn scroll_back(elements: [Element], was: Band?) -> ignorable Bool {
  top = was?.top else return true
  if drift(elements, top).abs() >= 0.5 { window.scroll_by(0, drift(elements, top)) }
  drift(elements, top).abs() < 1.0
}

fn drift(elements: [Element], top: F64) -> F64 { (band_of(elements)?.top else top) - top }

fn band_of(elements: [Element]) -> Band? {
  bands = elements.filter(element => element.is_connected).map(band_at_rest)
  Band { top: (try bands.first()).top, bottom: (try bands.last()).bottom }
}

// A try slides the bench's halves together, and they slide back as its verdict comes.
fn band_at_rest(element: Element) -> Band {
  box = element.get_bounding_client_rect()
  slide = slide_of(element) else 0.0
  Band { top: box.top - slide, bottom: box.bottom - slide }
}

fn slide_of(element: Element) -> F64? {
  half = try element.closest(".upper, .lower")
  (_, down) = window.get_computed_style(half).get_property_value("translate").cut(' ')
  down?.strip_suffix("px")?.to_float()
}

fn band_on_screen(elements: [Element]) -> Band? {
  band = try band_of(elements)
  if band.bottom > 0.0 and band.top < screen_height() { band } else { none }
}

fn screen_height() -> F64 { F64(window.inner_height) }

// These listen ahead of the page's own handlers, which make the messages.
fn listen() {
  document.on_pointerdown(event => use(target_of(event, ".strip")), capture: true)
  document.on_click(event => note_click(event), capture: true)
  document.on_keydown(event => note_key(event), capture: true)
  document.on_focusin(event => note_focus(event))
  document.on_scroll(_ => note_scroll())
  document.on_scrollend(_ => glide.stop())
  window.on_resize(_ => if @pin is none { put_back() } else { place_message() })
}

fn target_of(event: Event, selector: Str) -> Element? {
  event.target?.as<Element>()?.closest(selector)
}

fn use(element: Element?) {
  if element is some(control) { @in_use = [control] }
}

// A tap puts the message back, unless it has selected some of it, such as Share's link.
fn note_click(event: Event) {
  use(target_of(event, "button, .open-edge"))
  is_selecting = document.get_selection()?.is_collapsed == false
  if target_of(event, "[data-pinned]") is not none and not is_selecting { put_back() }
}

fn note_key(event: Event) {
  @in_use = document.query_selector_all(".upper .strip, .lower .strip").list()
  use(target_of(event, "button"))
}

// Tab mustn't lead to a button that's hidden.
fn note_focus(event: Event) {
  button = target_of(event, "button") else return
  use(button)
  if @pin is none { return }
  message = document.get_element_by_id("message")?.get_bounding_client_rect() else return
  box = button.get_bounding_client_rect()
  if box.top < message.bottom and message.top < box.bottom { put_back() }
}

// The player's next scroll puts the message back. One that was under way when it came doesn't.
fn note_scroll() {
  if window.scroll_y == @scrolled { return }
  if glide.running { @scrolled = window.scroll_y } else if @pin is not none { put_back() }
  glide()
}

// This runs while the page is scrolling. Not every browser says when that ends.
action glide() {
  restart if running

  await sleep(500ms)
}
