// Keeps each new message in sight, without moving or hiding what the player is using. If the
// message can't be seen in its place under the bench, it's pinned to the screen's top or bottom.
import browser
import ./landmarks { Band, band_of, band_on_screen, screen_height }

// The page is measured only through this port, so most tests can do without a real browser.
pub port Sight {
  // Call this as the message's line appears. It lasts as long as that does.
  follow_player()

  // Call this along with a new message, before that's drawn.
  keep_message()
}

pub data BrowserSight {}

pub BrowserSight is Sight {
  fn follow_player(self) { listen() }
  fn keep_message(self) { place_message() }
}

pub type Side = top | bottom

// `room` is how many pixels of the screen the message may take.
pub data Pin { side: Side, room: F64 }

pub var pin: Pin? = none

// The message's place keeps at least this height, so that nothing moves when the message is pinned.
pub var place_height: F64? = none

// The button or edge that was used last. The bench's keys use both of its edges.
var in_use: List<Element> = []

// How far the page was scrolled when the message came, or by a scroll that was under way then.
var scrolled = 0.0

// Each step measures what the one before it changed, so there's a draw between them.
action place_message() {
  restart if running

  // First, note where things are while the last message still shows. Then let the new one be drawn
  // in its place, at its own height.
  (used, was) = (@in_use, band_on_screen(@in_use))
  last_height = landmarks.message_place()?.get_bounding_client_rect().height
  put_back()
  await next_draw()

  // Second, settle the height of that place, so that what's in use can stay where it was.
  message = landmarks.message() else return
  height = message.get_bounding_client_rect().height

  // Near either end of the page, scrolling may not make up for a message of another height. The
  // place then keeps its last height, and a message that would stretch it is pinned out of it.
  room_in_place = if scroll_back(used, was) { height } else { last_height else height }
  @place_height = room_in_place
  if height > room_in_place { @pin = pin_clear_of(was) }
  await next_draw()

  // Third, now that the page has its final height, scroll for the last time, and pin the message if
  // it's out of sight. A pin from the second step is chosen again, by where things have ended up.
  scroll_back(used, was)
  @scrolled = window.scroll_y
  if @pin is none and is_all_on_screen(message) { return }
  @pin = pin_clear_of(band_on_screen(@in_use))
  await next_draw()

  // Last, show its beginning. The browser remembers how far the last pinned message was scrolled.
  message.scroll_top = 0
}

fn is_all_on_screen(element: Element) -> Bool {
  box = element.get_bounding_client_rect()
  box.top >= 0.0 and box.bottom <= screen_height()
}

fn put_back() {
  @pin = none
  @place_height = none
}

// The side with more room. If nothing on the screen is in use, that's its lower half.
fn pin_clear_of(used: Band?) -> Pin {
  band = used else return Pin { side: :bottom, room: screen_height() / 2.0 }
  below = screen_height() - band.bottom
  if band.top > below {
    Pin { side: :top, room: band.top }
  } else {
    Pin { side: :bottom, room: below }
  }
}

// Scrolls the elements back to where they were, and returns false if the page can't go that far.
fn scroll_back(elements: [Element], was: Band?) -> ignorable Bool {
  top = was?.top else return true
  if drift(elements, top).abs() >= 0.5 { window.scroll_by(0, drift(elements, top)) }
  drift(elements, top).abs() < 1.0
}

// How far the elements have moved down from `top`.
fn drift(elements: [Element], top: F64) -> F64 { (band_of(elements)?.top else top) - top }

// These listen ahead of the page's own handlers, which make the messages.
fn listen() {
  document.on_pointerdown(event => use(target_of(event, landmarks.strip)), capture: true)
  document.on_click(event => note_click(event), capture: true)
  document.on_keydown(event => note_key(event), capture: true)
  document.on_focusin(event => note_focus(event))
  document.on_scroll(_ => note_scroll())
  document.on_scrollend(_ => scroll_timer.stop())
  window.on_resize(_ => if @pin is none { put_back() } else { place_message() })
}

fn target_of(event: Event, selector: Str) -> Element? {
  event.target?.as<Element>()?.closest(selector)
}

fn use(element: Element?) {
  if element is some(control) { @in_use = [control] }
}

// A tap puts the message back, unless it has selected some of it, such as Share's link.
fn note_click(event: Event) {
  use(target_of(event, landmarks.clickable))
  is_selecting = document.get_selection()?.is_collapsed == false
  if target_of(event, landmarks.pinned_message) is not none and not is_selecting { put_back() }
}

fn note_key(event: Event) {
  @in_use = landmarks.facing_edges()
  use(target_of(event, "button"))
}

// Tab mustn't lead to a button that's hidden.
fn note_focus(event: Event) {
  button = target_of(event, "button") else return
  use(button)
  if @pin is none { return }
  message = landmarks.message()?.get_bounding_client_rect() else return
  box = button.get_bounding_client_rect()
  if box.top < message.bottom and message.top < box.bottom { put_back() }
}

// The player's next scroll puts the message back. One that was under way when it came doesn't.
fn note_scroll() {
  if window.scroll_y == @scrolled { return }
  was_under_way = scroll_timer.running
  if was_under_way { @scrolled = window.scroll_y } else if @pin is not none { put_back() }
  scroll_timer()
}

// A scroll counts as under way while this is running, since not every browser says when one ends.
action scroll_timer() {
  restart if running

  await sleep(500ms)
}
